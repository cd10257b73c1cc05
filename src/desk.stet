// What's on someone's first screen.
import server/backend { User }
import server/members { Members }
import ./requests { Summary, summary }
import ./state { Case, database, reading_as, State }

// The waiting requests are oldest first, and the closed ones newest first.
pub data Desk { to_decide: List<Summary>, with_others: List<Summary>, lately_closed: List<Summary> }

const most_closed = 6

// A query that takes `db` can't read the accounts, so privacy.stet's proof is of `desk_of`.
export query overview(user: User) -> Desk {
  claim succeeds and any desk_of(caller, _, _) returned desk {
    identical(caller, user) and identical(desk, result)
  }

  desk_of(user, database.state(), database.members())
}

pub fn desk_of(user: User, db: State, accounts: Members) -> Desk {
  viewer = reading_as(user)
  cases = db.cases(viewer)
  waiting = still_waiting(cases, accounts).map(case => summary(db, viewer, case))

  Desk {
    to_decide: waiting.filter(request => request.may_decide),
    with_others: waiting.filter(request => not request.may_decide),
    lately_closed: lately_closed(cases).map(case => summary(db, viewer, case)),
  }
}

// This leaves out a disabled applicant's requests, so that disabling them clears a flood.
fn still_waiting(cases: [Case], accounts: Members) -> List<Case> {
  claim every case in result {
    any given in cases { identical(case, given) }
  }

  cases.filter(case => {
    case.request.is_open() and accounts.get(case.request.applicant_id)?.disabled != true
  })
}

fn lately_closed(cases: [Case]) -> List<Case> {
  claim every case in result {
    any given in cases { identical(case, given) }
  }

  var closed = cases.filter(case => not case.request.is_open())
  closed.sort_by(case => case.request.last_changed())
  closed.reverse()
  closed.truncate(most_closed)
  closed
}
