// The rules that every change has to keep, whichever mutation, job or sign-up makes it. If one is
// broken, nothing is saved. Each `proved require` has `stet prove` show that no change can break
// it.
part of state

pub State is saved_state.Stored {
  keeps_members = true
  keeps_jobs = true
  staff_role = Role.editor.rank()

  fn rules(before: State, after: State, edit tx: Tx) {
    State { names, poems } = after  // A new table won't compile until it's listed here.
    is_editor = tx.role >= Role.editor.rank()

    only_own_name = names.all_changes(before.names, (id, _, _) => id == tx.user_id)
    tx.guard_rule("only an editor sets someone else's name", only_own_name or is_editor)

    only_editors = poems.all_changes(before.poems, (_, _, poem) => is_editor and poem is not none)
    kept_poems =
      tx.keeps_rule("only an editor changes a poem, and nobody removes one", only_editors)
    proved require kept_poems
  }
}
