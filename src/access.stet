// Who may see and do what. Queries and mutations ask these functions, and don't test the user
// themselves.
part of state

// Whoever is making a call. Only this module can make one, so nobody can ask as someone else.
pub check Viewer { pub readonly id: Text, pub readonly role: Role }

pub fn reading_as(user: User) -> Viewer { Viewer { id: user.id, role: roles.with_rank(user.role) } }

// The rules go by the Tx, so a mutation does too.
pub fn acting_as(tx: Tx) -> Viewer { Viewer { id: tx.user_id, role: roles.with_rank(tx.role) } }

pub fn Viewer.is_editor(self) -> Bool { @role is :editor }

pub fn Viewer.check_is_editor(self) {
  if not @is_editor() { fail calls.forbidden("Only an editor can do that.") }
}
