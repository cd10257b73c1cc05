// What the server saves. Rows are held in memory, and each change is synced to a log on disk before
// the reply is sent.
part access, alike, batch_lemmas, cases, lookups, rules, tallies, warnings

import calls
import server/backend { User }
import server/members { Members }
import server/private_rows { Private }
import server/rules { no_caller }
import server/saved_state { Tx }
import server/store
import ../share/coverage { Coverage }
import ../share/free_share { Length }
import ../share/lines { Lines, Passage }
import ../share/marks { Mark }
import ./records {
  Comment, Decider, Decision, Footing, Grant, HowToPay, Offer, Poem, Request, Revision, Status,
  Topic, UserName, Wording,
}
import ./roles { Role }
import ./text_checks { fits_in_sentence, has_letter_or_digit }
import ./titles { title_key }

// The tables without `pub` can be read only in this module, so every query gets their rows from
// cases.stet or lookups.stet, which ask access.stet who may see them.
pub type State {
  pub names: store.Table<Text, UserName> = store.Table(),  // by user id
  pub poems: store.Table<Text, Poem> = store.Table(),  // by id
  requests: store.Table<Text, Request, store.InMemory, RequestIndexes> = store.Table(),  // by id

  // By request and position, and owned by the poet. They take no ids, since a gap in those would
  // show an applicant that something had been written.
  comments: store.Table<(Text, Int), Private<Comment>> = store.Table(),

  revisions: store.Table<(Text, Int), Revision> = store.Table(),  // by poem and position

  // By request. It's apart from the grant, so that an earlier one can have it and stay unchanged.
  letters: store.Table<Text, Wording> = store.Table(),

  pub how_to_pay: HowToPay = "",
}

data RequestIndexes {
  applicant: store.Index<Text>,
  poem: store.Index<Text>,
  applicant_and_poem: store.Index<(Text, Text)>,
  marking: store.Index<(Text, Text)>,  // the same, for just those that can mark another
}

RequestIndexes is store.Indexes<Text, Request> {
  fn add_keys(edit self, _id: Text, request: Request) {
    @applicant.add(request.applicant_id)
    @poem.add(request.poem_id)
    @applicant_and_poem.add((request.applicant_id, request.poem_id))
    if request.status is :referred | :declined(Decision { decider: :poet, .. }) {
      @marking.add((request.applicant_id, request.poem_id))
    }
  }
}

pub State is store.Tables

pub const database = saved_state.Database<State>.new()

// Users sign in with an email address that they've shown is theirs. Their session is in a cookie.
pub const store_options: saved_state.Options = saved_state.Options {
  members: members.Options {
    token_transport: :cookie,
    names: :confirmed_emails,
    top_role: Role.editor.rank(),  // so that an editor who leaves can be removed by another
  },
}

pub fn State.name_of(self, user_id: Str) -> Text { @names.get(user_id) else "" }

pub fn State.has_poems(self, poet_id: Str) -> Bool {
  @poems.all().values().any(poem => poem.poet_id == poet_id)
}

pub spec fn State.lists_elsewhere(self, id: Str, poet_id: Str, title: Str) -> Bool {
  any other_id: Text {
    other_id != id
      and @poems.row(other_id) is some(other)
      and other.poet_id == poet_id
      and title_key(other.title) == title_key(title)
  }
}

pub fn State.is_asked_for(self, poem_id: Str) -> Bool {
  @requests.count_by(it => it.poem, poem_id) > 0
}

pub fn State.poem(self, id: Str) -> Poem {
  @poems.get(id) else fail calls.not_found("That poem isn't in the catalog.")
}

// Returns the record that it adds, if the title, the length or the share has changed.
pub fn State.revise_poem(edit self, tx: Tx, id: Str, take poem: Poem) -> Revision? {
  (was, now) = (@poem(id).essentials(), poem.essentials())
  @poems.put(id, poem)
  if was == now { return none }

  revision = Revision { by_id: tx.user_id, at: tx.now, was, now }
  @revisions.insert((id, @revisions.count_under(id)), revision)
  revision
}

pub fn State.add_request(edit self, id: Str, take request: Request) {
  @requests.insert(id, request)
}

pub fn State.set_status(edit self, case: Case, take status: Status) {
  @requests.put(case.id, Request { ..case.request, status })
}

pub fn State.add_comment(edit self, case: Case, take comment: Comment) {
  position = @comments.count_under(case.id)
  @comments.insert((case.id, position), Private(case.poem.poet_id, comment))
}

// Returns how many lines of the poem the applicant now holds.
pub fn State.save_grant(edit self, case: Case, take grant: Grant) -> Int {
  @letters.insert(case.id, @wording_today(case.request, case.poem, grant))
  @set_status(case, :granted(grant))
  held = @lines_of(case.request.applicant_id, case.request.poem_id, :granted)

  // This is the step that the proof of the free share needs. They have no more lines than were
  // counted in choosing who decides.
  spec counted = @lines_counted(case.request, Lines {})
  proof lines.no_larger(counted, case.coverage.combined())
  held.size()
}

pub fn State.wording_today(self, request: Request, poem: Poem, grant: Grant) -> Wording {
  Wording {
    title: poem.title,
    collection: poem.collection,
    applicant: @name_of(request.applicant_id),
    poet: @name_of(poem.poet_id),
    decider: @name_of(grant.decision.by_id),
  }
}

// Grants from before letters kept their wording keep what they have now. main calls this before
// anyone can change a name. If it's cut short, the next start does the rest.
pub fn word_earlier_grants() {
  // One change can only write so much.
  for ids in database.state().unworded_grants().chunks(1_000) {
    database.change(no_caller(), (db, _) => {
      for id in ids { db.word_grant(id) }
    })
  }
}

fn State.unworded_grants(self) -> List<Text> {
  @requests.all().keys().filter(id => {
    not @letters.has(id) and @requests.get(id)?.status is some(:granted(_))
  })
}

fn State.word_grant(edit self, id: Str) {
  request = @requests.get(id) else panic("no request is removed")
  :granted(grant) = request.status else panic("a grant is final")
  @letters.insert(id, @wording_today(request, @poem(request.poem_id), grant))
}
