// The standing offers and paid fees, for a poet or an editor, and the press's word on how to pay.
import calls { Edit }
import server/backend { Staff, Tx, User }
import ../share/money { Dollars, Fee }
import ./notices
import ./records { HowToPay }
import ./state { Case, reading_as, State, Viewer }

// `paid_at` is none while the offer stands.
pub data Charge {
  key id: Text,
  title: Text,
  poet_id: Text,
  poet: Text,
  applicant: Text,
  publication: Text,
  fee: Fee,
  offered_at: Moment,
  paid_at: Moment?,
}

pub data Totals { paid: Dollars, unpaid: Dollars }

pub data PoetTotals { key id: Text, poet: Text, totals: Totals }

// The newest offer is first. Only an editor gets `by_poet`.
pub data Statement { charges: List<Charge>, totals: Totals, by_poet: List<PoetTotals> }

export query statement(user: User, db: State) -> Statement {
  viewer = reading_as(user)
  if not viewer.has_fees() {
    fail calls.forbidden("Only poets and editors have a list of fees.")
  }

  charges = charges_in(db, viewer, db.cases(viewer))
  by_poet = if viewer.is_editor() { totals_by_poet(charges) } else { [] }
  Statement { charges, totals: totals_of(charges), by_poet }
}

// This leaves out what a poet owes for another's lines, and offers that ended unpaid.
fn charges_in(db: State, viewer: Viewer, cases: [Case]) -> List<Charge> {
  var charges = cases.filter_map(case => {
    request = case.request
    offer = try request.offer()
    is_charged = request.is_on_offer() or request.payment() is not none
    if not is_charged or not viewer.oversees(case.poem) { return none }
    Charge {
      id: case.id,
      title: case.poem.title,
      poet_id: case.poem.poet_id,
      poet: db.name_of(case.poem.poet_id),
      applicant: db.name_of(request.applicant_id),
      publication: request.publication,
      fee: offer.fee,
      offered_at: offer.decision.at,
      paid_at: request.payment()?.at,
    }
  })

  charges.sort_by(charge => charge.offered_at)
  charges.reversed()
}

fn totals_of(charges: [Charge]) -> Totals {
  // No cent is lost, or counted twice.
  claim result.paid.units + result.unpaid.units == charges.sum(charge => charge.fee.units)

  Totals {
    paid: charges.filter(charge => charge.paid_at is not none).sum(charge => charge.fee),
    unpaid: charges.filter(charge => charge.paid_at is none).sum(charge => charge.fee),
  }
}

// Poets may share a name, so this goes by their ids.
fn totals_by_poet(charges: [Charge]) -> List<PoetTotals> {
  var by_poet = Map<Text, List<Charge>>()
  for charge in charges { by_poet.get_or_insert(charge.poet_id, []).push(charge) }

  by_poet.map((id, theirs) => PoetTotals { id, poet: theirs[0].poet, totals: totals_of(theirs) })
}

// Anyone else sees it only with a standing offer.
export query how_to_pay(_: Staff, db: State) -> HowToPay { db.how_to_pay }

export mutation set_how_to_pay(
  _: Staff,
  edit db: State,
  edit tx: Tx,
  change: Edit<HowToPay>,
) -> HowToPay {
  was = copy db.how_to_pay
  db.how_to_pay = change.over(was)
  notices.announce_how_to_pay(db, edit tx, was)
  db.how_to_pay
}
