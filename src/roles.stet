// Each account has one role, which is saved as its rank (`user.role`). An export that takes `Staff`
// in place of `User` is for editors alone.

pub type Role = applicant | poet | editor

// The gap is for roles that are added later, since a saved rank can't change its meaning.
pub table Role.rank(self) -> Int {
  :applicant => 0
  :poet      => 1
  :editor    => 5
}

pub fn with_rank(rank: Int) -> Role {
  if rank >= Role.editor.rank() {
    :editor
  } else if rank >= Role.poet.rank() {
    :poet
  } else {
    :applicant
  }
}

expect Role.all.all(role => with_rank(role.rank()) == role)
