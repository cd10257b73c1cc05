// What's on someone's first screen.
import server/backend { Now, User }
import server/members { Members }
import ./requests { Summary, summary }
import ./state { Case, database, reading_as, Stall, State, Viewer }

// The requests that are waiting or on offer are oldest first, and the closed ones newest first.
// `stalls` has the ids of those in `to_decide` that the user can only decline, in their poets'
// place.
pub data Desk {
  to_decide: List<Summary>,
  with_others: List<Summary>,
  on_offer: List<Summary>,
  lately_closed: List<Summary>,
  stalls: Map<Text, Stall>,
}

const most_closed = 6

// A query that takes `db` can't read the accounts, so privacy.stet's proof is of `desk_of`.
export query overview(user: User, now: Now) -> Desk {
  claim succeeds and any desk_of(caller, _, _, _) returned desk {
    identical(caller, user) and identical(desk, result)
  }

  desk_of(user, database.state(), database.members(), now)
}

pub fn desk_of(user: User, db: State, accounts: Members, now: Moment) -> Desk {
  viewer = reading_as(user)
  cases = db.cases(viewer)
  current = still_waiting(cases, accounts).map(case => summary(db, viewer, case))
  waiting = current.filter(request => request.stage is not :on_offer)
  stalls = stalls_among(cases, viewer, accounts, now)

  Desk {
    to_decide: waiting.filter(request => request.may_decide or stalls.has(request.id)),
    with_others: waiting.filter(request => not request.may_decide and not stalls.has(request.id)),
    on_offer: current.filter(request => request.stage is :on_offer),
    lately_closed: lately_closed(cases).map(case => summary(db, viewer, case)),
    stalls,
  }
}

fn stalls_among(cases: [Case], viewer: Viewer, accounts: Members, now: Moment) -> Map<Text, Stall> {
  var stalls = Map<Text, Stall>()
  for case in still_waiting(cases, accounts) {
    if viewer.reason_to_step_in(case, accounts, now) is some(stall) { stalls[case.id] = stall }
  }

  stalls
}

// Those that wait for a decision or a payment. This leaves out a disabled applicant's, so that
// disabling them clears a flood.
fn still_waiting(cases: [Case], accounts: Members) -> List<Case> {
  claim every case in result {
    any given in cases { identical(case, given) }
  }

  cases.filter(case => {
    not case.request.is_closed() and accounts.get(case.request.applicant_id)?.disabled != true
  })
}

fn lately_closed(cases: [Case]) -> List<Case> {
  claim every case in result {
    any given in cases { identical(case, given) }
  }

  var closed = cases.filter(case => case.request.is_closed())
  closed.sort_by(case => case.request.last_changed())
  closed.reverse()
  closed.truncate(most_closed)
  closed
}
