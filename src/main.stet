// Starts the server, which embeds the built page. Its settings are HOST, PORT, HOSTS, DATA,
// STET_BEHIND_PROXY, ADMIN_EMAIL, ADMIN_PASSWORD and those in mail_settings.stet.

import calls
import cores
import settings
import system
import server/backend
import server/built_page
import server/compression
import server/config
import server/earlier_pages
import server/http
import server/jobs
import server/members
import server/private_rows
import server/saved_state
import server/store
import ./account
import ./people
import ./reset
import ./routes
import ./state { database }

// Only `state.readable` can look inside a speaker's history, and it has a claim about whom it lets.
claim never uses private_rows.read_as except [state.readable]

// Only `record` writes in the history, and it has to tell the truth. The rules only compare
// entries.
claim never uses private_rows.Private.new except [state.State.record, state.State.rules]

// A grant from an old screen can't undo a withdrawal, whichever mutation saves it. Any answer but a
// withdrawal needs a `Seen` of that passage, alone or among several, and up to date in every part.
claim before state.State.put_answer(db, _, passage_id, speaker_id, answer) {
  answer is :withdrawn
    or any calls.Seen<state.Question>.check_unchanged(seen) returned _ {
      seen.value.passage_id == passage_id and db.is_up_to_date(seen.value, speaker_id)
    }
    or any calls.Seen<state.Ticked>.check_unchanged(seen) returned _ {
      any shown in seen.value {
        shown.passage_id == passage_id and db.is_up_to_date(shown, speaker_id)
      }
    }
}

// No other function puts an answer in the table.
claim before store.Table<(Text, Text), state.Decision>.put inside state.State.put_answer { true }

// That only watches `put`, so `insert` is kept to these functions, none of which saves an answer.
claim never uses store.Table.insert except [
  people.add_first_coordinator,
  people.Invitation.save,
  state.State.add_lesson,
  state.State.add_passage,
  state.State.record,
  state.State.schedule_alert,
]

// A teacher may plan lessons without end, so a copy of a whole range of them may not fit in memory.
// Only these functions copy a range, and theirs are of passages, the history or the library's jobs.
claim never uses store.Iter.to_list except [
  state.State.all_passages,
  state.State.own_passages,
  state.State.take_reminders,
]

claim never uses store.Iter.values except [
  jobs.Queue.run_calls,
  reset.send_link,
  state.State.history_of,
]

claim never uses store.Iter.to_map

// The server can't make up a `Seen`, so each one came from a screen.
claim never uses calls.Seen.of

// An account is only closed by the change that claims to withdraw its permissions.
claim never uses members.disable except [people.save_disabled]
claim never uses members.remove_account
claim never uses members.delete_account

// Whoever could set a speaker's password or address could sign in, and grant in their name.
claim never uses members.set_password except [account.change_password, reset.set_password]
claim never uses members.set_name

fn main() {
  system.private_file_modes()  // so that this machine's other users can't read what it saves
  host = settings.host("HOST") else "127.0.0.1"
  port = settings.port("PORT") else 8080
  routes.config().validate(host)  // so that a bad setting stops it before it upgrades the data
  var page = built_page.load()
  with saved_state.Store = database.open(state.store_options) {
    // After a deploy, a returning visitor then downloads only what has changed in the scripts.
    earlier_pages.remember(edit page, database.upload_folder().path)
    people.add_first_coordinator()

    // Up to four cores serve requests. They share what's provided above, and each has its own
    // copy of anything that's created inside this call (stet doc SERVICE.cores).
    cores.each(config.core_count(port), _ => {
      http.serve(
        host,
        port,
        routes.config(),
        routes.identify,
        backend.error_response,
        store: database.upkeep(),
        router => {
          routes.add(edit router)

          router.public_page("GET /*", page)
          router.health("/healthz", () => true)
        },
        order: compression.Gzipped(),
      )
    })
  }
}
