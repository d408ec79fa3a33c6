// The coordinator's list of accounts. For anyone else the query is refused.
import icons { Icon }
import router
import extra/data_table
import widgets/dialog
import widgets/menus
import widgets/toasts
import ../../src/account { UserName }
import ../../src/handover
import ../../src/people { Person }
import ../../src/roles { Role }
import ./failures { with_permissions_standing }
import ./layout { Field, Shell }
import ./searching

table role_label(role: Role) -> Str {
  :speaker     => "Speaker"
  :teacher     => "Teacher"
  :coordinator => "Coordinator"
}

table role_hint(role: Role) -> Str {
  :speaker     => "Decides how their own recorded words may be used."
  :teacher     => "Also plans lessons, and sees every passage."
  :coordinator => "Also keeps the register, and can change any account, including yours."
}

view PeopleScreen() at "/people" in Shell {
  live everyone = await Server.people.list()
  live teacher_ids = await Server.handover.teachers()
  live columns = [
    data_table.column("row.name", "Name", cell_class: "wrap"),
    data_table.column("row.email", "Email", cell_class: "wrap"),
    data_table.column("row.role", "Role"),
    data_table.actions_column("Change"),
  ]
  live search = searching.table(@everyone, person => person.id, @columns, default_sort: "row.name")
  var is_inviting = false

  <title>"People"</title>
  <main class="flow">
    <header>
      <hgroup>
        <h1>"People"</h1>
        <p>"Everyone joins by invitation, and chooses their own password."</p>
      </hgroup>
      <button class="primary" on.click={@is_inviting = true}>
        <Icon name={icons.user_plus}/>
        "Invite someone"
      </button>
    </header>
    <data_table.Search table={@search.table}/>
    <data_table.Table table={@search.table} label="People">
      view cell(found, field) {
        person = found.row
        match field {
          "row.name" => <NameCell person={person}/>
          "row.email" => "{person.email}"
          "row.role" => "{role_label(person.role)}"
          else => if person.may_change or @teacher_ids.has(person.id) {
            <PersonMenu person={person} has_lessons={@teacher_ids.has(person.id)}/>
          }
        }
      }
    </data_table.Table>
    <data_table.Footer table={@search.table}/>
    if @is_inviting { <InviteDialog on.close={@is_inviting = false}/> }
  </main>
}

view NameCell(person: Person) {
  <span class="row">
    <strong>{person.name}</strong>
    if person.is_disabled {
      <span class="badge">"Closed"</span>
    } else if person.is_invited {
      <span class="badge warning">"Invited"</span>
    }
  </span>
}

view PersonMenu(person: Person, has_lessons: Bool) {
  <menus.Menu class="icon ghost" aria-label="Change {person.name}">
    view label() { <Icon name={icons.ellipsis}/> }
    if has_lessons {
      <menus.MenuItem on.click={router.push("/people/{person.id}/hand-over")}>
        "Hand over lessons"
      </menus.MenuItem>
    }
    if person.may_change { <AccountItems person={person}/> }
  </menus.Menu>
}

view AccountItems(person: Person) {
  fn close_account() {
    detail = if person.is_invited {
      "Their invitation's link will stop working for good, and any no that was written down for them will stand. If you reopen the account, you can send a new link to the same address."
    } else {
      "They'll be signed out, and can't sign in until you reopen it. Every permission that they've given will become a no, and only they can give it again."
    }

    question = "Close {person.name}'s account?"
    if await dialog.confirm(question, detail, accept: "Close the account", is_destructive: true) {
      await Server.people.set_disabled(person.id, true) catch e {
        fail with_permissions_standing(e)
      }
    }
  }

  fn invite_again() {
    await Server.people.invite_again(person.id)
    toasts.show("A new link is on its way to {person.email}.", kind: :success)
  }

  for role in Role.all.filter(it => it != person.role) key role {
    <menus.MenuItem on.click={await Server.people.set_role(person.id, role)}>
      "Make a {role.name}"
    </menus.MenuItem>
  }
  if person.is_disabled {
    <menus.MenuItem on.click={await Server.people.set_disabled(person.id, false)}>
      "Reopen account"
    </menus.MenuItem>
  } else {
    if person.is_invited {
      <menus.MenuItem on.click={await invite_again()}>"Send a new link"</menus.MenuItem>
      <menus.MenuItem on.click={await Server.people.cancel_invitation(person.id)}>
        "Cancel invitation"
      </menus.MenuItem>
    }
    <menus.MenuItem on.click={await close_account()}>"Close account"</menus.MenuItem>
  }
}

view InviteDialog(on.close) {
  fn invite(name: UserName, email: Text, role: Role) {
    await Server.people.invite(name, email, role)
    toasts.show("An invitation is on its way to {email}.", kind: :success)
    await on.close()
  }

  <dialog.Dialog aria-label="Invite someone" on.close={on.close()}>
    // allow(unchecked-edit): The role that starts out chosen is only a suggestion.
    <form on.submit={await invite(form)}>
      <h2>"Invite someone"</h2>
      <Field label="Their name" name="name" required autocomplete="off"/>
      <Field label="Their own email" name="email" type="email" required autocomplete="off"/>
      <fieldset name="role">
        <legend>"Their role"</legend>
        for role in Role.all key role {
          <label>
            <input
              type="radio"
              name="role"
              value={role.name}
              checked={role is :speaker}
              aria-label={role_label(role)}
            />
            <span>{role_label(role)} <small class="hint">{role_hint(role)}</small></span>
          </label>
        }
      </fieldset>
      <footer>
        <button type="button" on.click={on.close()}>"Cancel"</button>
        <button class="primary">"Send the invitation"</button>
      </footer>
    </form>
  </dialog.Dialog>
}
