// What becomes of a poet's offer, unless its applicant withdraws.
import calls
import server/backend { Tx }
import ../share/money
import ./notices
import ./records { Decision, Grant, Offer, Payment }
import ./state { acting_as, State }

// `amount` is as it was typed. This takes no `Seen`, since it depends only on the offer, which
// never changes.
export mutation record_payment(edit db: State, edit tx: Tx, id: Text, amount: Text) {
  editor = acting_as(tx)
  editor.check_is_editor()
  case = db.case(editor, id)
  if editor.payment_refusal(case) is some(reason) { fail calls.forbidden(reason) }
  :offered(offer) = case.request.status else panic("only a standing offer is paid for")
  paid = money.read_fee(amount) else fail wrong_amount(offer)
  if paid != offer.fee { fail wrong_amount(offer) }

  grant = Grant {
    lines: offer.lines,
    decision: Decision { ..offer.decision, at: tx.now, free_lines: case.coverage.free_lines },
    payment: Payment { offer, amount: paid, by_id: editor.id, at: tx.now },
  }

  before = notices.stages(db, tx, case.request.poem_id)
  _ = db.save_grant(case, grant)
  notices.announce(db, edit tx, before)
}

fn wrong_amount(offer: Offer) -> calls.CallError {
  calls.invalid("The amount has to be exactly {money.text(offer.fee)}.", field: "amount")
}
