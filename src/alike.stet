// If two States differ only in what's hidden from someone, each way of reading them gives that
// person the same from both. privacy.stet builds on that. None of this runs.
part of state

// The two agree on the rows that the viewer may see. They may have any other requests, with any
// grants, offers, letters, refusals and notes, and any other comments and records of changes.
pub spec fn State.looks_like(self, other: State, viewer: Viewer) -> Bool {
  identical(@names, other.names)
    and identical(@poems, other.poems)
    and identical(@how_to_pay, other.how_to_pay)
    and (every id: Text {
      if @shows(viewer, id) or other.shows(viewer, id) {
        identical(@requests.row(id), other.requests.row(id))
          and identical(@letters.row(id), other.letters.row(id))
      }
    })
    and (every key: (Text, Int) {
      if @shows_revisions(viewer, key.0) {
        identical(@revisions.row(key), other.revisions.row(key))
      }
    })
    and every key: (Text, Int) {
      if @shows_comments(viewer, key.0) { identical(@comments.row(key), other.comments.row(key)) }
    }
}

// Rule 19 of NOTES.md.
spec fn State.shows_comments(self, viewer: Viewer, id: Text) -> Bool {
  @shows(viewer, id) and @requests.row(id)?.applicant_id != viewer.id
}

pub proof fn same_comments(a: State, b: State, viewer: Viewer, case: Case) {
  require a.looks_like(b, viewer), a.shows(viewer, case.id), a.bears_out(case)
  claim identical(a.comments_on(viewer, case), b.comments_on(viewer, case))

  if a.shows_comments(viewer, case.id) {
    same_members_sorted(a.thread_keys(case.id), b.thread_keys(case.id), (x, y) => x.1 < y.1)
    prove identical(a.thread(case.id), b.thread(case.id))
  }
}

pub proof fn same_revisions(a: State, b: State, viewer: Viewer, poem_id: Str) {
  require a.looks_like(b, viewer)
  claim identical(a.revisions_of(viewer, poem_id), b.revisions_of(viewer, poem_id))

  if a.shows_revisions(viewer, poem_id) {
    same_members_sorted(a.revision_keys(poem_id), b.revision_keys(poem_id), (x, y) => x.1 < y.1)
  }
}

pub proof fn same_case(a: State, b: State, viewer: Viewer, in_a: Case, in_b: Case) {
  require a.looks_like(b, viewer)
  require a.shows(viewer, in_a.id), in_a.id == in_b.id, a.bears_out(in_a), b.bears_out(in_b)
  claim identical(in_a, in_b)

  same_lines(a, b, viewer, in_a.id, :granted, in_a.coverage.held, in_b.coverage.held)
  same_lines(a, b, viewer, in_a.id, :on_offer, in_a.coverage.on_offer, in_b.coverage.on_offer)
}

proof fn same_lines(
  a: State,
  b: State,
  viewer: Viewer,
  id: Str,
  footing: Footing,
  in_a: Lines,
  in_b: Lines,
) {
  require a.looks_like(b, viewer), a.shows(viewer, id)
  require a.requests.row(id) is some(request)
    and a.are_lines_of(request.applicant_id, request.poem_id, footing, in_a)
    and b.are_lines_of(request.applicant_id, request.poem_id, footing, in_b)
  claim identical(in_a, in_b)

  prove every line: Int { in_a.has(line) == in_b.has(line) } by {
    same_line(a, b, viewer, id, footing, line)
    same_line(b, a, viewer, id, footing, line)
  }

  lines.tidy_is_unique(in_a.passages, in_b.passages)
}

// Whoever sees a request sees all of its applicant's others for that poem.
proof fn same_line(a: State, b: State, viewer: Viewer, id: Str, footing: Footing, line: Int) {
  require a.looks_like(b, viewer), a.shows(viewer, id)
  claim if a.requests.row(id) is some(request)
      and a.has_given(request.applicant_id, request.poem_id, footing, line) {
    b.has_given(request.applicant_id, request.poem_id, footing, line)
  }
}

// Whoever is told the total sees every request for the poem.
pub proof fn same_total(a: State, b: State, viewer: Viewer, case: Case) {
  require a.looks_like(b, viewer), a.bears_out(case)
  claim identical(a.all_would_hold(viewer, case), b.all_would_hold(viewer, case))

  if a.all_would_hold(viewer, case) is some(in_a) and b.all_would_hold(viewer, case) is some(in_b) {
    poem_id = case.request.poem_id
    prove every line: Int {
      a.is_spoken_for(poem_id, line) == b.is_spoken_for(poem_id, line)
    }

    lines.tidy_is_unique(in_a.passages, in_b.passages)
  }
}

// Whoever is told of a mark sees the request that it comes of.
pub proof fn same_mark(a: State, b: State, viewer: Viewer, case: Case) {
  require a.looks_like(b, viewer), a.bears_out(case)
  claim identical(a.mark_on(viewer, case), b.mark_on(viewer, case))

  if viewer.role is :editor {
    prove every id: Text { a.marks(id, case.request) == b.marks(id, case.request) }
  }
}

pub proof fn same_cases(
  a: State,
  b: State,
  viewer: Viewer,
  poem_id: Text?,
  in_a: [Case],
  in_b: [Case],
) {
  require a.looks_like(b, viewer)
  require a.lists(viewer, poem_id, in_a), b.lists(viewer, poem_id, in_b)
  claim identical(in_a, in_b)

  prove every x in in_a {
    every y in in_b {
      if x.id == y.id { identical(x, y) }
    }
  } by {
    same_case(a, b, viewer, x, y)
  }

  same_members_sorted(in_a, in_b, (x, y) => x.id < y.id)
}
