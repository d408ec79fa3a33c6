// Who may see what. Queries and mutations get their rows from these functions, and don't test the
// user themselves.
part of state

pub fn State.name_of(self, id: Str) -> UserName { @names.get(id) else "Someone" }

// ## Passages
// Teachers and coordinators see every passage.

fn check_teaches(user: User) {
  if not roles.teaches(user.role) {
    fail calls.forbidden("That's only for teachers and coordinators.")
  }
}

pub fn State.all_passages(self, user: User) -> List<(Text, Passage)> {
  check_teaches(user)
  @passages.all().to_list()
}
