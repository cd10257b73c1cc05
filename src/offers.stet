// What becomes of a poet's offer, unless its applicant withdraws.
import calls
import server/backend { Tx }
import ../share/money
import ./deciding { check_explained, decision }
import ./notices
import ./records { Decider, Decision, Grant, Note, Offer, Payment }
import ./state { acting_as, State }

// `amount` is as it was typed. This takes no `Seen`, since it depends only on the offer, which
// never changes.
export mutation record_payment(edit db: State, edit tx: Tx, id: Text, amount: Text) {
  editor = acting_as(tx)
  editor.check_is_editor()
  case = db.case(editor, id)
  if editor.payment_refusal(case) is some(reason) { fail calls.forbidden(reason) }
  :offered(offer) = case.request.status else panic("only a standing offer is paid for")
  paid = money.read_fee(amount) else fail wrong_amount(offer)
  if paid != offer.fee { fail wrong_amount(offer) }

  grant = Grant {
    lines: offer.lines,
    decision: Decision {
      ..decision(tx, case, :poet, offer.decision.note),
      by_id: offer.decision.by_id,
    },
    payment: Payment { offer, amount: paid, by_id: editor.id, at: tx.now },
  }

  before = notices.stages(db, tx, case.request.poem_id)
  _ = db.save_grant(case, grant)
  notices.announce(db, edit tx, before)
}

fn wrong_amount(offer: Offer) -> calls.CallError {
  calls.invalid("The amount has to be exactly {money.text(offer.fee)}.", field: "amount")
}

// This declines the request. An editor who is the poem's poet does so as the poet.
export mutation cancel(edit db: State, edit tx: Tx, id: Text, note: Note) {
  viewer = acting_as(tx)
  case = db.case(viewer, id)
  if viewer.cancel_refusal(case, tx.now) is some(reason) { fail calls.forbidden(reason) }
  :offered(offer) = case.request.status else panic("only a standing offer is cancelled")
  check_explained(note)

  decider: Decider = if viewer.is_poet_of(case.poem) { :poet } else { :editor }
  before = notices.stages(db, tx, case.request.poem_id)
  db.set_status(case, :cancelled(offer, decision(tx, case, decider, note)))
  notices.announce(db, edit tx, before)
}
