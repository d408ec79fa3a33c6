// The mail that brings people to the register. It names no speaker and no passage, since a mailbox
// may be shared.
import error
import smtp
import server/backend
import server/jobs
import server/mail
import server/saved_state { Tx }
import ../share/wording { long_date }
import ./mail_settings
import ./roles
import ./state { State, database }
import ./today { local_zone, today }

// A job holds only the id of the person to mail. What to tell them is read as it's sent.
data TeacherAlerts {}
TeacherAlerts is jobs.Queue { name = "teacher alerts" }

data SpeakerReminders {}
SpeakerReminders is jobs.Queue { name = "speaker reminders" }

pub fn add_jobs(edit router: backend.Router) {
  router.background(() => jobs.when_due(database, db => db.new_no_times(), pass_on_no))
  router.background(() => jobs.when_due(database, db => db.alert_times(), queue_alert))
  router.background(() => TeacherAlerts {}.run_calls(database, :one_peer, job => alert(job.value)))
  router.background(
    () => jobs.daily(
      database,
      "morning mail",
      local_zone,
      queue_morning_mail,
      hour: state.morning_hour,
    )
  )
  router.background(
    () => SpeakerReminders {}.run_calls(database, :one_peer, job => remind(job.value))
  )
}

fn pass_on_no(edit db: State, edit tx: Tx, passage_id: Str) { db.pass_on_no(tx, passage_id) }

fn queue_alert(edit db: State, edit tx: Tx, teacher_id: Str) {
  db.clear_alert(teacher_id)
  TeacherAlerts {}.add(edit tx, teacher_id, teacher_id)
}

fn queue_morning_mail(edit db: State, edit tx: Tx) {
  day = today(tx.now)
  for id in db.take_last_calls(day) { TeacherAlerts {}.add(edit tx, id, id) }
  speaker_ids = db.take_reminders(day, id => tx.members.get(id)?.disabled == true)
  for id in speaker_ids { SpeakerReminders {}.add(edit tx, id, id) }
}

fn remind(speaker_id: Str) fails error.Error {
  state.Outstanding { unanswered, ending } =
    database.state().outstanding(speaker_id, today(Clock.now()))
  if unanswered + ending == 0 { return }
  var text = "Osiyo,\n\n"
  if unanswered > 0 {
    text += "- Recordings of you that are waiting for your answer: {unanswered}\n"
  }

  if ending > 0 {
    text += "- Permissions of yours that end within {state.reminder_days} days: {ending}\n"
  }

  link: Href = "{mail_settings.site_url()}/my-words"
  text += "\nIt's your choice. If you do nothing, no permission is given or renewed.\n{link}\n"
  send(speaker_id, "Your recorded words", text)
}

fn alert(teacher_id: Str) fails error.Error {
  days = database.state().days_needing_changes(teacher_id, today(Clock.now()))
  if days.is_empty() or not roles.teaches(database.members().get(teacher_id)?.role else 0) {
    return
  }

  link: Href = "{mail_settings.site_url()}/lessons?show=affected"
  list = days.map(day => "- {long_date(day)}").join("\n")
  text = "Your lessons on these days list a passage that isn't permitted then:\n\n{list}\n\nPlease replace it before class.\n{link}\n"
  send(teacher_id, "A passage needs replacing", text)
}

// If this fails, its job is tried again later.
fn send(user_id: Str, subject: Str, text: Str) fails error.Error {
  member = database.members().get(user_id) else return
  if member.disabled { return }
  mailer = mail_settings.mailer()
  address =
    smtp.Address.parse_international(member.name) else fail jobs.give_up(error.other("bad address"))
  message = smtp.Mail {
    sender: smtp.Mailbox { name: "Speakers' Register", address: mailer.sender },
    to: [smtp.Mailbox { name: "", address }],
    subject,
    text,
  }

  with mail.Transport = mailer.relay { jobs.require_sent(mail.try_send("", message)) }
}
