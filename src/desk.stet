// What's on someone's first screen.
import server/backend { User }
import ./requests { Summary, summary }
import ./state { Case, reading_as, State }

// The waiting requests are oldest first, and the closed ones newest first.
pub data Desk { to_decide: List<Summary>, with_others: List<Summary>, lately_closed: List<Summary> }

const most_closed = 6

export query overview(user: User, db: State) -> Desk {
  viewer = reading_as(user)
  cases = db.cases(viewer)
  waiting = cases.filter(case => case.request.is_open()).map(case => summary(db, viewer, case))

  Desk {
    to_decide: waiting.filter(request => request.may_decide),
    with_others: waiting.filter(request => not request.may_decide),
    lately_closed: lately_closed(cases).map(case => summary(db, viewer, case)),
  }
}

fn lately_closed(cases: [Case]) -> List<Case> {
  claim every case in result {
    any given in cases { identical(case, given) }
  }

  var closed = cases.filter(case => not case.request.is_open())
  closed.sort_by(case => case.request.last_changed())
  closed.reverse()
  closed.truncate(most_closed)
  closed
}
