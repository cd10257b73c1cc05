// The record of each change to a poem's title, length or share, for its poet and the editors.
import server/backend { User }
import ./state { reading_as, State }

pub data ShownRevision { editor: Text, at: Moment, differences: List<Text> }

// Gives the changes, newest first, or none to anyone else.
export query of_poem(user: User, db: State, poem_id: Text) -> List<ShownRevision>? {
  history = try db.revisions_of(reading_as(user), poem_id)
  history.reversed().map(revision => ShownRevision {
    editor: db.name_of(revision.by_id),
    at: revision.at,
    differences: revision.differences(),
  })
}
