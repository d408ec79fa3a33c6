// A speaker's one answer for several of their passages.
import calls { Seen }
import json
import server/backend { Request, Tx, User }
import server/http
import ../share/one_yes { Yes }
import ./short_of_room { Fallback, whole_or_by_passage }
import ./state { State, database }

pub type Tally = state.Tally
pub type Ticked = state.Ticked
pub type PassageIds = List<Text> where not it.is_empty(), "Tick at least one passage."

// Renews permissions, or gives them where there was no answer.
export mutation say_yes(
  _: User,
  edit db: State,
  edit tx: Tx,
  seen: Seen<Ticked>,
  yes: Yes,
) -> Tally {
  // These are the harms: an answer that wasn't ticked, a no that's undone, or terms that drift.
  claim db.only_answered(old db, tx.user_id, seen.value.map(shown => shown.passage_id))
  claim every id: Text, someone: Text {
    if (old db).saved_answer(id, someone) is :withdrawn | :not_me {
      db.saved_answer(id, someone) == (old db).saved_answer(id, someone)
    }
  }

  claim if yes is :renewal(_) {
    every id: Text, someone: Text {
      match ((old db).saved_answer(id, someone), db.saved_answer(id, someone)) {
        (:granted(was), :granted(now)) =>
          now.until >= was.until and now.months == was.months and now.note == was.note
        (was, now) => now == was
      }
    }
  }

  db.say_yes(edit tx, seen, yes)
}

// This takes no `Seen`, since a no has to work from any screen, however old. It makes its own
// transaction, so that it can go on if the store has no room for that.
export mutation say_no(user: User, request: Request, ids: PassageIds) -> Tally {
  safe to repeat

  fallback = Fallback { user, no: :chosen_when_full, speaker_id: user.id, chosen: ids }
  whole_or_by_passage(
    fallback,
    whole: () => {
      // The tally goes by way of a response, since the store keeps that for a repeated request.
      response = database.write(request, user, (db, tx) => {
        http.json(200, json.encode(db.say_no(edit tx, ids)))
      })

      tally_in(response) else panic("the response is a tally")
    },
    finish: progress => {
      var tally = progress.tally
      for id in progress.put_off { tally.add(fallback.save(id)) }
      tally
    },
  )
}

fn tally_in(response: http.Response) -> Tally? {
  json.try_decode<Tally>(try response.bytes()?.utf8())
}
