// What the server saves. Rows are held in memory, and each change is synced to a log on disk before
// the reply is sent.
part access, rules

import calls
import server/backend { User }
import server/members
import server/saved_state { Tx }
import server/store
import ./records { Poem, UserName }
import ./roles { Role }

pub type State {
  pub names: store.Table<Text, UserName> = store.Table(),  // by user id
  pub poems: store.Table<Text, Poem> = store.Table(),      // by id
}

pub State is store.Tables

pub const database = saved_state.Database<State>.new()

// Users sign in with an email address that they've shown is theirs. Their session is in a cookie.
pub const store_options: saved_state.Options = saved_state.Options {
  members: members.Options {
    token_transport: :cookie,
    names: :confirmed_emails,
    top_role: Role.editor.rank(),  // so that an editor who leaves can be removed by another
  },
}

pub fn State.name_of(self, user_id: Str) -> Text { @names.get(user_id) else "" }

pub fn State.poem(self, id: Str) -> Poem {
  @poems.get(id) else fail calls.not_found("That poem isn't in the catalog.")
}
