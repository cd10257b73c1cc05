// The catalog of poems, which the editors keep and everyone can read.
import calls
import unicode
import server/backend { Tx, User }
import ../share/free_share { Length, Percent }
import ./records { Collection, Poem, Title }
import ./roles
import ./state { acting_as, State }

// What an editor enters for a poem.
pub data Details {
  title: Title,
  collection: Collection = "",
  poet_id: Text,
  length: Length,
  free_percent: Percent = 10,
  is_open: Bool = true,
}

pub data Listing { key id: Text, details: Details, poet: Text, free_lines: Int }

fn Details.new(poem: Poem) -> Details {
  Poem { title, collection, poet_id, length, free_percent, is_open } = poem
  Details { title, collection, poet_id, length, free_percent, is_open }
}

fn Details.to_poem(self) -> Poem {
  Details { title, collection, poet_id, length, free_percent, is_open } = self
  Poem { title, collection, poet_id, length, free_percent, is_open }
}

pub fn listing(db: State, id: Str, poem: Poem) -> Listing {
  Listing {
    id,
    details: Details(poem),
    poet: db.name_of(poem.poet_id),
    free_lines: poem.free_lines(),
  }
}

export query list(_user: User, db: State) -> List<Listing> {
  db.poems.all().map(row => listing(db, row.key(), row.value()))
}

// Returns the new poem's id.
export mutation add(edit db: State, edit tx: Tx, details: Details) -> Text {
  acting_as(tx).check_is_editor()
  id = tx.new_id()
  check_poet(tx, details.poet_id)
  check_not_listed(db, id, details)
  db.poems.insert(id, details.to_poem())
  id
}

fn check_poet(tx: Tx, poet_id: Str) {
  if tx.members.get(poet_id) is some(poet) and roles.with_rank(poet.role) is not :applicant {
    return
  }

  fail calls.invalid("Choose one of the press's poets.", field: "poet_id")
}

// A second listing would have a free share of its own.
fn check_not_listed(db: State, id: Str, details: Details) {
  title = title_key(details.title)
  for row in db.poems.all() {
    other = row.value()
    if row.key() != id and other.poet_id == details.poet_id and title_key(other.title) == title {
      fail calls.invalid(
        "This poet already has a poem with that title. If it's another poem, add its first words.",
        field: "title",
      )
    }
  }
}

fn title_key(title: Str) -> Text { unicode.name_key(title.words().list().join(" ")) }
