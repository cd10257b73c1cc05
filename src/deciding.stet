// Granting and declining, which the editor does within the free share and the poet beyond it, where
// they can also ask a fee. Each mutation is one transaction, so it judges by every grant and offer
// that was made before it.
import calls { Seen }
import server/backend { Tx }
import ../share/coverage { Coverage }
import ../share/lines { Lines }
import ../share/money
import ./notices
import ./records { Decider, Decision, Grant, Note, Offer }
import ./requests { Terms, terms_of }
import ./state { acting_as, Case, State }

// `granted` is as it was typed, and may leave out some of the lines that were asked for. Returns
// how many lines of the poem the applicant now holds.
export mutation grant(
  edit db: State,
  edit tx: Tx,
  seen: Seen<Terms>,
  granted: Text,
  note: Note,
) -> Int {
  (case, decider) = case_to_decide(db, tx, seen)
  chosen = read_choice(case, granted, "granted")
  before = notices.stages(db, tx, case.request.poem_id)
  held = db.save_grant(case, Grant { lines: chosen, decision: decision(tx, case, decider, note) })
  notices.announce(db, edit tx, before)
  held
}

// `offered` and `fee` are as they were typed.
export mutation offer(
  edit db: State,
  edit tx: Tx,
  seen: Seen<Terms>,
  offered: Text,
  fee: Text,
  note: Note,
) {
  poet = acting_as(tx)
  case = db.case(poet, seen.value.id)
  if poet.offer_refusal(case) is some(reason) { fail calls.forbidden(reason) }
  seen.check_unchanged(terms_of(case))
  chosen = read_choice(case, offered, "offered")
  if Coverage { ..case.coverage, asked: chosen }.is_within_share() {
    fail calls.invalid("That's within the free share, so it can't have a fee.", field: "offered")
  }

  amount = money.read_fee(fee) else fail calls.invalid(
    "Enter dollars from 0.01 to 100,000, with at most two decimals.",
    field: "fee",
  )

  made = Offer { lines: chosen, fee: amount, decision: decision(tx, case, :poet, note) }
  before = notices.stages(db, tx, case.request.poem_id)
  db.set_status(case, :offered(made))
  notices.announce(db, edit tx, before)
}

// Reads some or all of the lines that were asked for.
fn read_choice(case: Case, typed: Str, field: Str) -> Lines {
  chosen = lines.read(typed, case.poem.length) catch e {
    fail calls.invalid(e.message, field: field)
  }

  if not case.request.lines.has_all(chosen) {
    extra = chosen.difference(case.request.lines).phrase()
    fail calls.invalid("The request doesn't ask for {extra}.", field: field)
  }

  chosen
}

export mutation decline(edit db: State, edit tx: Tx, seen: Seen<Terms>, note: Note) {
  (case, decider) = case_to_decline(db, tx, seen)
  check_explained(note)
  before = notices.stages(db, tx, case.request.poem_id)
  db.set_status(case, :declined(decision(tx, case, decider, note)))
  notices.announce(db, edit tx, before)
}

pub fn check_explained(note: Note) {
  if note.is_blank() {
    fail calls.invalid("Give the applicant a word of explanation.", field: "note")
  }
}

// For a request that's within the share, but whose use the poet should judge.
export mutation refer(edit db: State, edit tx: Tx, seen: Seen<Terms>) {
  editor = acting_as(tx)
  editor.check_is_editor()
  case = db.case(editor, seen.value.id)
  if editor.refer_refusal(case, tx.members) is some(reason) { fail calls.forbidden(reason) }
  seen.check_unchanged(terms_of(case))
  before = notices.stages(db, tx, case.request.poem_id)
  db.set_status(case, :referred)
  notices.announce(db, edit tx, before)
}

// Returns the request, and whether they decide it as an editor or as its poet.
fn case_to_decide(db: State, tx: Tx, seen: Seen<Terms>) -> (Case, Decider) {
  viewer = acting_as(tx)
  case = db.case(viewer, seen.value.id)
  if viewer.decide_refusal(case) is some(reason) { fail calls.forbidden(reason) }
  seen.check_unchanged(terms_of(case))
  decider = case.decider() else panic("only an open request is decided")
  (case, decider)
}

// An editor can also decline a request that its poet isn't answering.
fn case_to_decline(db: State, tx: Tx, seen: Seen<Terms>) -> (Case, Decider) {
  viewer = acting_as(tx)
  case = db.case(viewer, seen.value.id)
  if viewer.reason_to_step_in(case, tx.members, tx.now) is none {
    return case_to_decide(db, tx, seen)
  }

  seen.check_unchanged(terms_of(case))
  (case, :editor)
}

pub fn decision(tx: Tx, case: Case, decider: Decider, note: Note) -> Decision {
  Decision { decider, by_id: tx.user_id, at: tx.now, note, free_lines: case.coverage.free_lines }
}
