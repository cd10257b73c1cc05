// What people do at the desk, each as one step. A step fails if the server refuses it.
import calls { Edit, Seen }
import server/scenarios { TestClient }
import ../asking { Application }
import ../batches { Report }
import ../deciding
import ../offers
import ../poems { Details }
import ../records { Note, Title }
import ../requests { Stage, Terms }

// Has the editor list a poem of 40 lines, of which 10 are free, and returns its id.
pub fn listed(editor: TestClient, title: Title, poet_id: Str) -> Text {
  editor.send(Server.poems.add(Details { title, poet_id, length: 40, free_percent: 25 }))
}

pub fn revise(editor: TestClient, id: Str, make_edit: fn(edit Details)) {
  was = editor.send(Server.poems.one(id)).listing.details
  var now = copy was
  make_edit(edit now)
  _ = editor.send(Server.poems.update(id, Edit.of(was, now)))
}

// Makes a request, and returns its id.
pub fn asked(who: TestClient, poem_id: Str, typed: Str, publication: Str = "Sea Poems") -> Text {
  application = Application { lines: typed, purpose: :anthology, publication }
  who.send(Server.asking.ask(poem_id, application))
}

pub fn stage(who: TestClient, id: Str) -> Stage { who.send(Server.requests.one(id)).summary.stage }

// What a decision is sent with, as this person's screen would show it now.
pub fn seen_by(who: TestClient, id: Str) -> Seen<Terms> {
  Seen.of(who.send(Server.requests.one(id)).terms)
}

pub fn grant_lines(who: TestClient, id: Str, typed: Str, note: Note = "") {
  _ = who.send(Server.deciding.grant(seen_by(who, id), typed, note))
}

pub fn offer_lines(who: TestClient, id: Str, typed: Str, fee: Str, note: Note = "") {
  who.send(Server.deciding.offer(seen_by(who, id), typed, fee, note))
}

pub fn decline_request(who: TestClient, id: Str, note: Note = "No.") {
  who.send(Server.deciding.decline(seen_by(who, id), note))
}

pub fn pass_on(who: TestClient, id: Str) { who.send(Server.deciding.refer(seen_by(who, id))) }

pub fn pay(editor: TestClient, id: Str, amount: Str) {
  editor.send(Server.offers.record_payment(id, amount))
}

pub fn grant_batch(who: TestClient, ids: [Text], note: Note = "") -> Report {
  who.send(Server.batches.grant(Set.of(ids), note))
}

// The reasons that `grant_batch` gives for leaving a request that's with the editor.
pub const would_complete = "This request would complete the poem, so decide it on its own screen."

pub const was_declined =
  "This request has lines that the poet declined, so decide it on its own screen."

pub const is_with_poet =
  "This request has lines that are with the poet, so decide it on its own screen."
