// Each account has one role, which is saved as its rank (`user.role`). A role includes those below
// it, so a teacher or a coordinator who is heard in a passage decides about it as any speaker does.
// An export that takes `Staff` in place of `User` is only for coordinators.

pub type Role = speaker | teacher | coordinator

// The gaps are for roles that are added later, since a saved rank can't change its meaning.
pub table Role.rank(self) -> Int {
  :speaker     => 0
  :teacher     => 2
  :coordinator => 5
}

pub fn with_rank(rank: Int) -> Role {
  Role.all.filter(role => role.rank() <= rank).max_by(role => role.rank()) else :speaker
}

pub fn teaches(rank: Int) -> Bool { rank >= Role.teacher.rank() }
pub fn coordinates(rank: Int) -> Bool { rank >= Role.coordinator.rank() }

// The rules and the edits both ask those two, so only these claims would notice a mistake there.
claim every role: Role { teaches(role.rank()) == (role is :teacher | :coordinator) }
claim every role: Role { coordinates(role.rank()) == (role is :coordinator) }
claim every role: Role { with_rank(role.rank()) == role }

// A job or a visitor has rank 0.
claim not teaches(0) and not coordinates(0)
