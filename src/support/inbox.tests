// The mail that someone has been sent since a checkpoint. `name` begins their address, as in "tom".
import server/scenarios { Checkpoint, last_as_reply }

pub fn mail_count(name: Str, since: Checkpoint) -> Int {
  since.outgoing_calls("MAIL {name}@example.com").size
}

pub fn last_mail(name: Str, since: Checkpoint) -> Text {
  last_as_reply(since.outgoing_calls("MAIL {name}@example.com")).body
}

// The days that each of a teacher's mails lists.
pub fn days_mailed(name: Str, since: Checkpoint) -> List<List<Text>> {
  since.outgoing_calls("MAIL {name}@example.com").map(mail => {
    mail.body.lines().filter_map(line => line.strip_prefix("- ").map(day => Text(day)))
  })
}
