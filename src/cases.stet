// Finds the requests that access.stet lets someone see, each with its poem and its tally.
part of state

// A request that its viewer may see, with what's needed to judge it. `coverage` has the lines that
// it asks for only while it's open.
pub type Case {
  pub readonly id: Text,
  pub readonly request: Request,
  pub readonly poem: Poem,
  pub readonly coverage: Coverage,
}
  claim @coverage.free_lines == @poem.free_lines()
  claim if @request.is_open() { @coverage.asked == @request.lines }

// A stranger can't tell someone else's request from one that doesn't exist.
pub fn State.case(self, viewer: Viewer, id: Str) -> Case {
  claim succeeds == @shows(viewer, id)
  claim if succeeds { result.id == id and @bears_out(result) }

  (request, poem) =
    @find_visible(viewer, id) else fail calls.not_found("We can't find that request.")
  held = @lines_of(request.applicant_id, request.poem_id, :granted)
  on_offer = @lines_of(request.applicant_id, request.poem_id, :on_offer)
  make_case(id, request, poem, held, on_offer)
}

// All that the viewer may see, or just those for one poem, oldest first.
pub fn State.cases(self, viewer: Viewer, poem_id: Text? = none) -> List<Case> {
  claim @lists(viewer, poem_id, result)

  @find_cases(viewer, @ids_to_try(viewer, poem_id))
}

pub fn State.own_requests(self, viewer: Viewer) -> List<Request> {
  claim every id: Text {
    if @requests.row(id) is some(request) and request.applicant_id == viewer.id {
      any own in result { identical(own, request) }
    }
  }

  @requests.all_with_key(it => it.applicant, viewer.id).values()
}

// An index saves going through every request.
fn State.ids_to_try(self, viewer: Viewer, poem_id: Text?) -> List<Text> {
  claim every id: Text {
    if @shows(viewer, id) { result.has(id) == @is_for(id, poem_id) }
  }

  claim result.strictly_sorted((a, b) => a < b)

  if poem_id is some(only) {
    @requests.all_with_key(it => it.poem, only).keys()
  } else if viewer.role is :applicant {
    @requests.all_with_key(it => it.applicant, viewer.id).keys()
  } else {
    @requests.all().keys()
  }
}

// Gathers an applicant's lines of a poem only once, however many of their requests it's given.
fn State.find_cases(self, viewer: Viewer, ids: [Text]) -> List<Case> {
  proved require ids.strictly_sorted((a, b) => a < b)
  claim every case in result { @bears_out(case) }
  claim every id: Text {
    (any case in result { case.id == id }) == (ids.has(id) and @shows(viewer, id))
  }

  claim result.strictly_sorted((a, b) => a.id < b.id)

  var found = List<Case>(), gathered = Map<(Text, Text), (Lines, Lines)>()
  for done, id in ids {
    invariant every holder, theirs in gathered {
      @are_lines_of(holder.0, holder.1, :granted, theirs.0)
        and @are_lines_of(holder.0, holder.1, :on_offer, theirs.1)
    }

    invariant every case in found { @bears_out(case) }
    invariant every other: Text {
      (any case in found { case.id == other }) == (ids[..done].has(other) and @shows(viewer, other))
    }

    invariant found.strictly_sorted((a, b) => a.id < b.id)
    invariant every case in found {
      every i in done..ids.size { case.id < ids[i] }
    }

    (request, poem) = @find_visible(viewer, id) else continue
    holder = (copy request.applicant_id, copy request.poem_id)
    if not gathered.has(holder) {
      gathered[holder] =
        (@lines_of(holder.0, holder.1, :granted), @lines_of(holder.0, holder.1, :on_offer))
    }

    (held, on_offer) = gathered[holder]
    found.push(make_case(id, request, poem, held, on_offer))
  }

  found
}

// Returns the request and its poem, if the viewer may see them. Every Case is made of these.
fn State.find_visible(self, viewer: Viewer, id: Str) -> (Request, Poem)? {
  claim (result is not none) == @shows(viewer, id)

  request = try @requests.get(id)
  poem = try @poems.get(request.poem_id)
  if viewer.may_see(request, poem) { (request, poem) } else { none }
}

fn make_case(
  id: Str,
  take request: Request,
  take poem: Poem,
  held: Lines,
  on_offer: Lines,
) -> Case {
  coverage = Coverage {
    length: poem.length,
    free_lines: poem.free_lines(),
    held,
    on_offer,
    asked: if request.is_open() { request.lines } else { Lines {} },
  }

  Case { id, request, poem, coverage }
}

// ## For the claims

// Whether every part of the case is what the saved rows say.
pub spec fn State.bears_out(self, case: Case) -> Bool {
  request = case.request
  identical(@requests.row(case.id), some(request))
    and identical(@poems.row(request.poem_id), some(case.poem))
    and case.coverage.length == case.poem.length
    and identical(
      case.coverage.asked.passages,
      if request.is_open() { request.lines.passages } else { [] },
    )
    and @are_lines_of(request.applicant_id, request.poem_id, :granted, case.coverage.held)
    and @are_lines_of(request.applicant_id, request.poem_id, :on_offer, case.coverage.on_offer)
}

// Whether these are all the requests that the viewer may see, or all for one poem, oldest first.
pub spec fn State.lists(self, viewer: Viewer, poem_id: Text?, cases: [Case]) -> Bool {
  (every case in cases { @bears_out(case) })
    and (every id: Text {
      (any case in cases { case.id == id }) == (@shows(viewer, id) and @is_for(id, poem_id))
    })
    and cases.strictly_sorted((a, b) => a.id < b.id)
}

pub spec fn State.is_for(self, id: Str, poem_id: Text?) -> Bool {
  poem_id is none or @requests.row(id)?.poem_id == poem_id
}
