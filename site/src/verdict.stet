// Whether a passage is usable on a day, and if it isn't, why.
import icons { Icon }
import time { Date }
import ../../share/permission { Obstacle }
import ../../share/wording

pub view Verdict(
  obstacles: [Obstacle],
  day: Date,
  if_so: Str = "Usable",
  if_not: Str = "Not usable",
) {
  <div class="verdict">
    if obstacles.is_empty() {
      <strong class="yes"><Icon name={icons.circle_check}/>{if_so}</strong>
    } else {
      <strong class="danger"><Icon name={icons.circle_slash}/>{if_not}</strong>
      for obstacle in obstacles {
        <small class="hint">{wording.explain(obstacle, day)}</small>
      }
    }
  </div>
}
