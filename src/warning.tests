// Draws what can happen to a teacher and their lessons, in any order. Whatever it is, they have to
// have been mailed about each lesson that's three days off or less and has a passage to replace.
import time { Date }
import server/scenarios { Checkpoint, checkpoint, kill, start, wait }
import ../share/permission { date }
import ./account { signed_in }
import ./lessons { changing, plan_for, planned }
import ./main { play }
import ./permissions { allow }
import ./people
import ./support/clock { days_off, moment_on }
import ./support/inbox { days_mailed }
import ./support/samples { Term, term }

with scenarios

type DaysOff = Int where 0 <= it <= 5
type Hours = Int where 1 <= it <= 30

// Corn is usable while Ada permits it, and Cane never is.
type Story = corn | cane

// A move or a swap is of the newest lesson.
type Step =
  | plan(DaysOff, Story)
  | move(DaysOff)
  | swap(Story)
  | permit_through(DaysOff)
  | close_or_reopen
  | demote_or_promote
  | pass(Hours)
  | outage(Hours)

type Steps = List<Step> where it.size <= 10

// Tom's first `too_early` mails don't count as a warning of this lesson.
data Class { id: Text, day: Date, story: Story, too_early: Int }

type School {
  it: Term,
  since: Checkpoint,
  classes: List<Class> = [],
  corn_until: Date = date("2027-12-31"),
  is_closed: Bool = false,
  is_demoted: Bool = false,
}

fn School.mails(self) -> List<List<Text>> { days_mailed("tom", @since) }

fn School.id_of(self, story: Story) -> Text {
  if story is :corn { @it.corn } else { @it.cane }
}

fn School.change_newest(edit self, day: Date?, story: Story?) {
  was = copy (@classes.last() else return)
  now = Class { ..was, day: day else was.day, story: story else was.story }
  if was.day < days_off(0) or now == was { return }
  _ = @it.admin.send(changing(@it.admin, now.id, plan_for("{now.day}", [@id_of(now.story)])))
  @classes[@classes.size - 1] = Class { ..now, too_early: @mails().size }
}

fn School.apply(edit self, step: Step) {
  match step {
    :plan(days, story) => if not (@is_closed or @is_demoted) {
      id = planned(signed_in("Tom"), "{days_off(days)}", [@id_of(story)])
      @classes.push(Class { id, day: days_off(days), story, too_early: @mails().size })
    }
    :move(days) => @change_newest(days_off(days), none)
    :swap(story) => @change_newest(none, story)
    :permit_through(days) => {
      @corn_until = days_off(days)
      allow(@it.ada, @it.corn, "{@corn_until}")
    }
    :close_or_reopen => {
      @is_closed = not @is_closed
      @it.admin.send(Server.people.set_disabled(@it.tom_id, @is_closed))
    }
    :demote_or_promote => {
      @is_demoted = not @is_demoted
      @it.admin.send(
        Server.people.set_role(@it.tom_id, if @is_demoted { :speaker } else { :teacher })
      )
    }
    :pass(hours) => wait(1h * hours)
    :outage(hours) => {
      kill()
      wait(1h * hours)
      start([])
    }
  }
}

fn School.expect_warnings(edit self) {
  (mails, corn_until, can_act) = (@mails(), @corn_until, not (@is_closed or @is_demoted))
  for edit class in @classes {
    if class.day > days_off(3) or (class.story is :corn and class.day <= corn_until) {
      class.too_early = mails.size
      continue
    }

    is_due = Clock.now() >= moment_on(class.day.plus_days(-3) else never, 9h + 5m)
    if is_due and can_act and class.day >= days_off(0) {
      expect mails[class.too_early..].any(days => days.has("March {class.day.day}, 2027"))
    }
  }
}

fn check(steps: [Step]) {
  play(() => {
    var school = School { it: term(), since: checkpoint() }
    for step in steps {
      school.apply(step)
      wait(5m)
      school.expect_warnings()
    }
  })
}

test "a teacher is warned of every lesson that has a passage to replace" (steps: Steps) {
  set_time_limit(5m)
  check(steps)
}

// Generated steps seldom let a lesson's last call go by, so this tries each way to miss one.
test "they're warned whatever stood in the way of the last call" {
  set_time_limit(5m)
  (before, after) = each(
    (Step.close_or_reopen, Step.close_or_reopen),
    (:demote_or_promote, :demote_or_promote),
    (:swap(:corn), :swap(:cane)),
    (:move(5), :move(3)),
    (:outage(22), :plan(3, :cane)),
    (:outage(30), :pass(1)),
  )
  check([:plan(3, :cane), before, :pass(each(1, 7)), after, :pass(24)])
}
