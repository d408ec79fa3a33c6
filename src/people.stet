// What coordinators do to other people's accounts, including each other's. Nobody can change their
// own, so a coordinator is always left.
//
// Nothing here sets a password or an address, since whoever can do that can sign in as anyone, and
// grant permission in their name. People choose their own passwords, by a link that's mailed to
// them.
import calls
import fields
import server/backend { After, Request, Staff, Tx, User }
import server/http
import server/jobs { Queue }
import server/members
import server/password_reset
import server/saved_state
import ./account { UserName }
import ./account_mail
import ./roles
import ./roles { Role }
import ./short_of_room { Fallback, whole_or_by_passage }
import ./state { database, State }

// If the role went to whoever joined first, a stranger could take over a new server. If no
// coordinator can sign in, a new ADMIN_EMAIL adds another, who can then disable the old ones.
pub fn add_first_coordinator() {
  members.add_admin_from_env_with(
    "ADMIN_EMAIL",
    "ADMIN_PASSWORD",
    database,
    Role.coordinator.rank(),
    (draft, coordinator) => { draft.state.names.insert(coordinator.id, "Coordinator") },
  )
}

pub data Person {
  key id: Text,
  name: Text,
  email: Text,
  role: Role,
  is_invited: Bool,
  is_disabled: Bool,
  may_change: Bool,
}

pub Person is fields.Fields

export query list(staff: Staff) -> List<Person> {
  database.members().list().items.map(member => Person {
    id: member.id,
    name: database.state().name_of(member.id),
    email: member.name,
    role: roles.with_rank(member.role),
    is_invited: member.invited,
    is_disabled: member.disabled,
    may_change: member.id != staff.id,
  })
}

// Adds a member, and mails them a link.
// Checking the mail settings needs a port, which a transaction can't use. So this returns `After`,
// and Invitation's `save` is the transaction.
export mutation invite(_: Staff, name: UserName, email: Text, role: Role) -> After<Invitation, ()> {
  account_mail.check_can_send()
  After(Invitation { name, email, role })
}

data Invitation { name: UserName, email: Text, role: Role }

Invitation is backend.Change {
  fn save(self, staff: Staff, edit db: State, edit tx: Tx) {
    member = password_reset.invite(edit tx, @email, members.as_staff(staff), database)

    // That gives the same account again if its address has an invitation waiting.
    if db.names.get(member.id) is some(name) {
      fail calls.invalid(
        "{name} has already been invited at that address. Each person needs one of their own. To invite {name} again, choose “Send a new link”.",
        field: "email",
      )
    }

    members.set_role(edit tx, member.id, @role.rank(), members.as_staff(staff), database)
    db.names.insert(member.id, @name)
  }
}

// Mails a new link to someone who hasn't accepted, which ends their old one.
export mutation invite_again(_: Staff, id: Text) -> After<NewLink, ()> {
  account_mail.check_can_send()
  After(NewLink { id })
}

data NewLink { id: Text }

NewLink is backend.Change {
  fn save(self, staff: Staff, edit _db: State, edit tx: Tx) {
    member = tx.members.get(@id) else fail calls.not_found("That invitation has been canceled.")
    if not member.invited {
      fail calls.invalid("They've already accepted their invitation.")
    }

    if member.disabled {
      fail calls.invalid("Their account is closed. Reopen it first.")
    }

    _ = password_reset.invite(edit tx, member.name, members.as_staff(staff), database)
  }
}

// Removes someone who hasn't accepted, which ends their link and frees their address.
export mutation cancel_invitation(staff: Staff, edit db: State, edit tx: Tx, id: Text) {
  if db.is_speaker(id) {
    fail calls.invalid("They're listed as heard in a passage. Take them off it first.")
  }

  members.withdraw_invitation(edit tx, id, members.as_staff(staff), database)
  db.retire_name(id)
}

export mutation set_role(staff: Staff, edit db: State, edit tx: Tx, id: Text, role: Role) {
  taught = roles.teaches(tx.members.get(id)?.role else 0)
  members.set_role(edit tx, id, role.rank(), members.as_staff(staff), database)
  if roles.teaches(role.rank()) and not taught { db.alert_returning_teacher(tx, id) }
}

// For someone who has left, or was invited at the wrong address. They're signed out and can't sign
// in, and their rows stay. Their permissions are withdrawn, since they could no longer do that
// themselves.
export mutation set_disabled(staff: Staff, request: Request, id: Text, is_disabled: Bool) {
  safe to repeat

  // It never reports success after only some of the passages.
  claim if succeeds {
    saved_state.Database.write returned _ or save_disabled returned _
  }

  // The account is closed last, so that it's never closed with a permission standing. Closing one's
  // own is refused there, and mustn't have withdrawn anything by then.
  var fallback = Fallback { user: User.of_staff(staff), no: :account_closed, speaker_id: id }
  if not is_disabled or id == staff.id { fallback.chosen = some([]) }
  whole_or_by_passage(
    fallback,
    whole: () => {
      _ = database.write(request, staff, (db, tx) => {
        save_disabled(staff, edit db, edit tx, id, is_disabled)
        http.empty(204)
      })
    },
    finish: _ => {
      database.change(staff, (db, tx) => save_disabled(staff, edit db, edit tx, id, is_disabled))
    },
  )
}

fn save_disabled(staff: Staff, edit db: State, edit tx: Tx, id: Str, is_disabled: Bool) {
  claim if succeeds and is_disabled {
    every passage_id: Text { not db.has_permission(passage_id, id) }
  }

  claim if succeeds and is_disabled {
    every passage_id: Text { db.has_outdated(old db, passage_id, id) }
  }

  if is_disabled {
    members.disable(edit tx, id, members.as_staff(staff), database)

    // That ends the links that were mailed. One that's still waiting would go out on reopening.
    members.ResetMails {}.remove_for(edit tx, id)
    db.withdraw_all(edit tx, :account_closed, id)
  } else {
    was_closed = tx.members.get(id)?.disabled == true
    members.enable(edit tx, id, members.as_staff(staff), database)
    if was_closed { db.alert_returning_teacher(tx, id) }
  }
}
