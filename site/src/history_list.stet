// A passage's history, or as much of it as this person may see.
import locale
import ../../src/history { Entry }
import ./answers { terms_text }

pub view HistoryList(entries: [Entry]) {
  <section class="stack">
    <h2>"History"</h2>
    <ol class="history">
      for i, entry in entries key i {
        <li>
          <time class="muted" datetime="{entry.day}">{locale.date(entry.day)}</time>
          <div>
            <span>{describe(entry)}</span>
            if entry.event is :answered(:granted(terms)) and not terms.note.is_blank() {
              <p class="wish written">"“{terms.note}”"</p>
            }
          </div>
        </li>
      }
    </ol>
  </section>
}

fn describe(entry: Entry) -> Text {
  speaker = entry.speaker
  author = entry.author else speaker
  match entry.event {
    :listed => "{author} noted that {speaker} is heard in it."
    :taken_off => "{author} took {speaker} off it."
    :retitled(old_title) => "{author} changed the title from “{old_title}”."
    :described(old_about) if old_about.is_blank() => "{author} added a description."
    :described(old_about) => "{author} changed the description from “{old_about}”."
    :moved => "{author} changed where the recording is kept."
    :answered(:granted(terms)) => "{speaker} permitted it {terms_text(terms)}."
    :answered(:not_me) => "{speaker} said that it isn't their voice."
    :answered(_) if entry.author is none => "{speaker} said no to its use."
    :answered(_) if entry.had_permission => "{author} withdrew permission on {speaker}'s behalf."
    :answered(_) => "{author} wrote down a no on {speaker}'s behalf."
  }
}
