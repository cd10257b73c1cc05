// The two warnings that call for a closer look at a request: that it has lines which the poet
// declined or is deciding, and that it would give away the last of the poem. Nobody looks at each
// request of a batch, so these are why a batch leaves one that the editor could otherwise grant.
part of state

// Returns why they may not grant this request in a batch, or none if they may.
pub fn State.batch_refusal(self, viewer: Viewer, case: Case) -> Text? {
  claim (result is none)
    == (case.request.status is :waiting
      and case.coverage.total() <= case.poem.free_lines()
      and case.request.applicant_id != viewer.id
      and viewer.role is :editor
      and (every id: Text { not @marks(id, case.request) })
      and not @would_complete_poem(case))

  if viewer.decide_refusal(case) is some(reason) { return reason }
  if case.decider() is some(:poet) {
    return "This request is for you to decide as the poet, on its own screen."
  }

  if @mark_on(viewer, case) is some(mark) {
    return "{mark.cause.finding}, so decide it on its own screen."
  }

  if not @would_complete_poem(case) { return none }
  "This request would complete the poem, so decide it on its own screen."
}

// ## Marks

// Only a request that's with the editor has a mark, and only the editors are told of it.
pub fn State.mark_on(self, viewer: Viewer, case: Case) -> Mark? {
  claim (result is not none)
    == (viewer.role is :editor
      and case.decider() is some(:editor)
      and any id: Text { @marks(id, case.request) })

  claim if result is some(mark) {
    @marks(mark.request_id, case.request)
      and (mark.cause is :with_poet) == (@requests.row(mark.request_id)?.status is some(:referred))
      and every id: Text { id <= mark.request_id or not @marks(id, case.request) }
  }

  if not viewer.is_editor() or case.decider() is not some(:editor) { return none }
  newest = try @newest_to_mark(case.request)
  is_waiting = @requests.get(newest)?.status is some(:referred)
  Mark { cause: if is_waiting { :with_poet } else { :declined }, request_id: newest }
}

// An id sorts after those that were made before it.
fn State.newest_to_mark(self, request: Request) -> Text? {
  claim if result is some(newest) { @marks(newest, request) }
  claim every id: Text {
    if @marks(id, request) { result is some(newest) and id <= newest }
  }

  ids = @requests.all_with_key(it => it.marking, (request.applicant_id, request.poem_id)).keys()
  for at, id in reverse ids {
    invariant every i in at + 1..ids.size { not @marks(ids[i], request) }

    if @requests.get(id) is some(other) and other.lines.overlaps(request.lines) { return id }
  }

  none
}

// Whether the request with this id is the same applicant's, for a line of the same poem that
// `request` has too, and either its poet declined it or it was passed on and still waits.
spec fn State.marks(self, id: Str, request: Request) -> Bool {
  @requests.row(id) is some(other)
    and other.applicant_id == request.applicant_id
    and other.poem_id == request.poem_id
    and (other.status is :referred
      or (other.status is :declined(decision) and decision.decider is :poet))
    and any line: Int { other.lines.has(line) and request.lines.has(line) }
}

// ## The whole poem

// Whether some lines are neither granted nor on offer to anyone, and it asks for all of those.
fn State.would_complete_poem(self, case: Case) -> Bool {
  spec poem_id = case.request.poem_id
  claim result
    == ((any line in 1..=case.poem.length { not @is_spoken_for(poem_id, line) })
      and every line in 1..=case.poem.length {
        @is_spoken_for(poem_id, line) or case.request.lines.has(line)
      })

  whole = Lines { passages: [Passage { first: 1, last: case.poem.length }] }
  spare = whole.difference(@lines_spoken_for(case.request.poem_id))
  prove if spare.passages.first() is some(passage) { spare.has(passage.first) }
  not spare.is_empty() and case.request.lines.has_all(spare)
}

// The lines that all of the poem's applicants would hold together if this request were granted in
// full, and every standing offer paid for. It's none unless the request is open, and to anyone but
// the poet and the editors.
pub fn State.all_would_hold(self, viewer: Viewer, case: Case) -> Lines? {
  claim (result is not none)
    == (case.request.is_open()
      and (viewer.role is :editor or (viewer.role is :poet and viewer.id == case.poem.poet_id)))

  claim if result is some(all) {
    lines.are_tidy(all.passages) and every line: Int {
      all.has(line) == (case.request.lines.has(line) or @is_spoken_for(case.request.poem_id, line))
    }
  }

  if not case.request.is_open() or not viewer.oversees(case.poem) { return none }
  @lines_spoken_for(case.request.poem_id).union(case.request.lines)
}

fn State.lines_spoken_for(self, poem_id: Str) -> Lines {
  claim every line: Int { result.has(line) == @is_spoken_for(poem_id, line) }

  for_poem = @requests.all_with_key(it => it.poem, poem_id).values()
  lines_in(for_poem, :granted).union(lines_in(for_poem, :on_offer))
}

// Whether anyone at all holds this line, or has it on offer.
pub spec fn State.is_spoken_for(self, poem_id: Str, line: Int) -> Bool {
  any id: Text {
    @requests.row(id) is some(request)
      and request.poem_id == poem_id
      and (request.gives(:granted, line) or request.gives(:on_offer, line))
  }
}
