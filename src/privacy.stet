// Proofs that a query gives nothing hidden away, even by a count or a refusal. Each asks twice,
// with a hidden row changed in between. Nothing calls these, and access.tests tries every other
// route.
part of state

type Outcome<T, E> = replied(T) | refused(E)

fn outcome<T, E>(ask: fn() -> T fails E) -> Outcome<T, E> {
  :replied(ask() catch refusal { return :refused(refusal) })
}

// A speaker's screen for one passage is the same whatever anyone else has answered.
pub fn others_answers_stay_hidden(
  edit db: State,
  user: User,
  now: Now,
  asked_id: Text,
  key: (Text, Text),
  decision: Decision,
) -> ProofOnly<Bool> fails nothing {
  claim result

  if key.1 == user.id { return proof_only(true) }
  before = outcome(() => permissions.one(user, db, now, asked_id))
  lessons_before = outcome(() => permissions.lessons_of(user, db, now, asked_id))
  db.decisions.put(key, decision)
  after = outcome(() => permissions.one(user, db, now, asked_id))
  lessons_after = outcome(() => permissions.lessons_of(user, db, now, asked_id))
  proof_only(identical(before, after) and identical(lessons_before, lessons_after))
}

// Asking for someone else's lesson is just like asking for one that doesn't exist.
pub fn others_lessons_stay_hidden(
  edit db: State,
  user: User,
  now: Now,
  asked_id: Text,
  id: Text,
) -> ProofOnly<Bool> fails nothing {
  claim result

  if user.role >= Role.coordinator.rank() or db.lessons.get(id)?.teacher_id == user.id {
    return proof_only(true)
  }

  before = outcome(() => lessons.one(user, db, now, asked_id))
  db.lessons.remove(id)
  after = outcome(() => lessons.one(user, db, now, asked_id))
  proof_only(identical(before, after))
}
