// What each applicant has been granted of each poem, over all of their requests.
import server/backend { User }
import ../share/coverage { Coverage }
import ../share/lines { Lines }
import ./state { Case, reading_as, State, Viewer }

pub data Holding {
  key id: Text,
  poem_id: Text,
  title: Text,
  poet: Text,
  applicant: Text,
  is_mine: Bool,
  coverage: Coverage,
}

// Gives those whose requests the user may see, with the most lines first.
export query list(user: User, db: State, poem_id: Text?) -> List<Holding> {
  viewer = reading_as(user)
  holdings_in(db, viewer, db.cases(viewer, poem_id))
}

fn holdings_in(db: State, viewer: Viewer, cases: [Case]) -> List<Holding> {
  var holdings = Map<Text, Holding>()
  for case in cases {
    request = case.request
    if request.status is not :granted(_) { continue }

    id = "{request.poem_id}/{request.applicant_id}"
    holdings[id] = Holding {
      id,
      poem_id: request.poem_id,
      title: case.poem.title,
      poet: db.name_of(case.poem.poet_id),
      applicant: db.name_of(request.applicant_id),
      is_mine: viewer.has_made(request),
      // Lines on offer aren't held until they're paid for.
      coverage: Coverage { ..case.coverage, on_offer: Lines {} },
    }
  }

  holdings.values().sorted_by(holding => -holding.coverage.held.size())
}
