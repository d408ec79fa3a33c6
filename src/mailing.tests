import server/scenarios { Checkpoint, checkpoint, kill, last_as_reply, start, wait }
import ./account { signed_in }
import ./lessons { planned }
import ./main { play }
import ./passages { change_passage, details }
import ./people { invited }
import ./permissions { allow }
import ./screens/sample { Program, program }

with scenarios

fn mail_count(name: Str, since: Checkpoint) -> Int {
  since.outgoing_calls("MAIL {name}@example.com").size
}

fn last_mail(name: Str, since: Checkpoint) -> Text {
  last_as_reply(since.outgoing_calls("MAIL {name}@example.com")).body
}

test "withdrawals bring one mail to each teacher whom they affect, even after a crash" {
  play(() => {
    (Program { ada, tom, corn, beans, fire }, (una, _)) = (program(), invited("Una", :teacher))
    _ = planned(tom, "2027-04-01", [corn, beans])
    _ = planned(tom, "2027-05-03", [beans])
    _ = planned(tom, "2027-12-01", [fire])
    _ = planned(una, "2027-12-02", [fire])
    since = checkpoint()
    for id in [corn, beans] { ada.send(Server.permissions.withdraw(id)) }
    kill()
    start([])
    wait(5m)
    expect mail_count("tom", since) == 1 and mail_count("una", since) == 0
    expect last_mail("tom", since).lines().filter(it => it.starts_with("- "))
      == ["- April 1, 2027", "- May 3, 2027"]
    expect not last_mail("tom", since).contains("Ada")
  })
}

test "a teacher is mailed if a permission is shortened or a speaker is added, but not for a renewal" {
  play(() => {
    (Program { ada, tom, corn, beans, .. }, admin) = (program(), signed_in("admin"))
    (_, wil_id) = invited("Wil")
    _ = planned(tom, "2027-04-01", [corn, beans])
    since = checkpoint()
    allow(ada, corn, "2028-01-01")
    wait(5m)
    expect mail_count("tom", since) == 0

    allow(ada, corn, "2027-03-31")
    wait(5m)
    expect mail_count("tom", since) == 1

    speaker_ids = admin.send(Server.passages.one(beans)).passage.details.speaker_ids
    change_passage(admin, beans, details("Beans", speaker_ids + [wil_id]))
    wait(5m)
    expect mail_count("tom", since) == 2
  })
}
