// The catalog of poems, which the editors keep and everyone can read.
import calls { Edit }
import server/backend { Staff, Tx, User }
import server/members { Member }
import ../share/free_share { Length, Percent }
import ./notices
import ./records { Collection, Poem, Title }
import ./roles
import ./state { acting_as, database, reading_as, State }
import ./text_checks { check_fits_in_sentence }
import ./titles { title_key }

// What an editor enters for a poem.
pub data Details {
  title: Title,
  collection: Collection = "",
  poet_id: Text,
  length: Length,
  free_percent: Percent = 10,
  is_open: Bool = true,
}

pub data Listing { key id: Text, details: Details, poet: Text, free_lines: Int }

fn Details.new(poem: Poem) -> Details {
  Poem { title, collection, poet_id, length, free_percent, is_open } = poem
  Details { title, collection, poet_id, length, free_percent, is_open }
}

fn Details.to_poem(self) -> Poem {
  Details { title, collection, poet_id, length, free_percent, is_open } = self
  Poem { title, collection, poet_id, length, free_percent, is_open }
}

fn listing(db: State, id: Str, poem: Poem) -> Listing {
  Listing {
    id,
    details: Details(poem),
    poet: db.name_of(poem.poet_id),
    free_lines: poem.free_lines(),
  }
}

export query list(_user: User, db: State) -> List<Listing> {
  db.poems.all().map(row => listing(db, row.key(), row.value()))
}

// `ask_refusal` says why the user can't ask for its lines, if they can't.
pub data Entry { listing: Listing, ask_refusal: Text?, sees_all_requests: Bool, may_edit: Bool }

export query one(user: User, db: State, id: Text) -> Entry {
  (viewer, poem) = (reading_as(user), db.poem(id))
  Entry {
    listing: listing(db, id, poem),
    ask_refusal: viewer.ask_refusal(poem).map(reason => Text(reason)),
    sees_all_requests: viewer.oversees(poem),
    may_edit: viewer.is_editor(),
  }
}

pub data Poet { key id: Text, name: Text, email: Text }

// Those whose poems can be listed, including any who haven't accepted their invitation yet.
export query poets(_: Staff) -> List<Poet> {
  writers = database.members().list().items.filter(member => can_be_poet(member))
  writers.map(it => Poet { id: it.id, name: database.state().name_of(it.id), email: it.name })
}

// Returns the new poem's id.
export mutation add(edit db: State, edit tx: Tx, details: Details) -> Text {
  acting_as(tx).check_is_editor()
  id = tx.new_id()
  check_poet(tx, details.poet_id)
  check_titles(details, none)
  check_not_listed(db, id, details)
  db.poems.insert(id, details.to_poem())
  id
}

export mutation update(edit db: State, edit tx: Tx, id: Text, change: Edit<Details>) -> Details {
  acting_as(tx).check_is_editor()
  saved = db.poem(id)
  details = change.over(Details(saved))
  if details.poet_id != saved.poet_id {
    if db.is_asked_for(id) {
      fail calls.invalid(
        "This poem has been asked for, so its poet can't change.",
        field: "poet_id",
      )
    }

    check_poet(tx, details.poet_id)
  }

  last_line = db.last_line_in_use(id)
  if details.length < last_line {
    fail calls.invalid("Someone has asked for line {last_line} of this poem.", field: "length")
  }

  check_titles(details, saved)

  // An earlier release may have listed it twice, and each of those can still be edited.
  if details.title != saved.title or details.poet_id != saved.poet_id {
    check_not_listed(db, id, details)
  }

  before = notices.stages(db, tx, id)
  if db.revise_poem(tx, id, details.to_poem()) is some(revision) {
    notices.announce_revision(db, edit tx, id, revision)
  }

  notices.announce(db, edit tx, before)
  details
}

// At a small press, an editor may be one of its poets too.
fn can_be_poet(member: Member) -> Bool {
  not member.disabled and roles.with_rank(member.role) is not :applicant
}

fn check_poet(tx: Tx, poet_id: Str) {
  if tx.members.get(poet_id) is some(member) and can_be_poet(member) { return }
  fail calls.invalid("Choose one of the press's poets.", field: "poet_id")
}

// One that an earlier release saved may stay, so that its poem can still be edited.
fn check_titles(details: Details, saved: Poem?) {
  if details.title != saved?.title { check_fits_in_sentence(details.title, field: "title") }
  if details.collection != saved?.collection and not details.collection.is_blank() {
    check_fits_in_sentence(details.collection, field: "collection")
  }
}

// A second listing would have a free share of its own.
fn check_not_listed(db: State, id: Str, details: Details) {
  claim fails == db.lists_elsewhere(id, details.poet_id, details.title)

  title = title_key(details.title)
  for row in db.poems.all() {
    other = row.value()
    prove db.poems.row(row.key()) is some(saved) and identical(saved, other)
    if row.key() != id and other.poet_id == details.poet_id and title_key(other.title) == title {
      fail calls.invalid(
        "This poet already has a poem with that title. If it's another poem, add its first words.",
        field: "title",
      )
    }
  }
}
