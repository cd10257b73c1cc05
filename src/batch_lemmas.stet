// What it means to grant a batch, and why that keeps the free share. None of this runs.
part of state

// Whether these requests were waiting at the start and are now granted in full, by that editor and
// with that note, and every other request is as it was.
pub spec fn State.has_granted_only(self, start: State, ids: [Text], by_id: Str, note: Str) -> Bool {
  every id: Text {
    if ids.has(id) {
      start.requests.row(id) is some(was)
        and @requests.row(id) is some(now)
        and was.status is :waiting
        and now.status is :granted(grant)
        and identical(now, Request { ..was, status: now.status })
        and identical(grant.lines, was.lines)
        and grant.payment is none
        and grant.decision.decider is :editor
        and grant.decision.by_id == by_id
        and grant.decision.note == note
        and was.applicant_id != by_id
        and @letters.row(id) is not none
    } else {
      identical(@requests.row(id), start.requests.row(id))
    }
  }
}

// Whether every poem that had a spare line at the start still has one.
pub spec fn State.has_completed_no_poem(self, start: State) -> Bool {
  every poem_id: Text {
    if start.has_spare_line(poem_id) { @has_spare_line(poem_id) }
  }
}

// Whether the poem has a line that nobody holds or has on offer.
spec fn State.has_spare_line(self, poem_id: Str) -> Bool {
  @poems.row(poem_id) is some(poem)
    and any line in 1..=poem.length { not @is_spoken_for(poem_id, line) }
}

pub spec fn State.has_no_marks(self, ids: [Text]) -> Bool {
  every id in ids {
    @requests.row(id) is some(request) and every other_id: Text { not @marks(other_id, request) }
  }
}

// Whether each of these requests was within the share at the start, and its applicant still is.
pub spec fn State.has_kept_shares(self, start: State, ids: [Text]) -> Bool {
  every id in ids {
    start.requests.row(id) is some(request)
      and start.has_room(request, request.lines)
      and @has_room(request, Lines {})
  }
}

// Whether any choice from these lines, and from those that its applicant holds of the poem or has
// on offer, is within the free share.
spec fn State.has_room(self, request: Request, more: Lines) -> Bool {
  @poems.row(request.poem_id) is some(poem) and every choice: Lines {
    if @counts_all(request, more, choice) { choice.line_count() <= poem.free_lines() }
  }
}

spec fn State.counts_all(self, request: Request, more: Lines, choice: Lines) -> Bool {
  every line: Int {
    if choice.has(line) {
      more.has(line)
        or @has_given(request.applicant_id, request.poem_id, :granted, line)
        or @has_given(request.applicant_id, request.poem_id, :on_offer, line)
    }
  }
}

// This ties `has_room` to the sum by which the desk chooses who decides.
pub proof fn has_room_for(db: State, case: Case, combined: Lines) {
  require db.bears_out(case), case.request.status is :waiting
  require combined.line_count() <= case.poem.free_lines()
  require every line: Int {
    combined.has(line)
      == (case.coverage.held.has(line)
        or case.coverage.on_offer.has(line)
        or case.coverage.asked.has(line))
  }

  claim db.has_room(case.request, case.request.lines)

  prove every choice: Lines {
    if db.counts_all(case.request, case.request.lines, choice) {
      choice.line_count() <= combined.line_count()
    }
  } by {
    lines.no_larger(choice, combined)
  }
}

// Grants only add lines, so a request that fits at its turn fitted at the start.
pub proof fn had_room(
  start: State,
  now: State,
  ids: [Text],
  by_id: Str,
  note: Str,
  request: Request,
) {
  require now.has_granted_only(start, ids, by_id, note), identical(now.poems, start.poems)
  require now.has_room(request, request.lines)
  claim start.has_room(request, request.lines)

  prove every choice: Lines {
    if start.counts_all(request, request.lines, choice) {
      now.counts_all(request, request.lines, choice)
    }
  }
}

// Whether this case was waiting and within the share, and the only change is its grant in full.
spec fn State.follows_grant(self, was: State, case: Case) -> Bool {
  identical(was.requests.row(case.id), some(case.request))
    and was.has_room(case.request, case.request.lines)
    and identical(@poems, was.poems)
    and @requests.differs_only_at(was.requests, case.id)
    and @requests.row(case.id) is some(saved)
    and saved.status is :granted(grant)
    and identical(saved, Request { ..case.request, status: saved.status })
    and identical(grant.lines, case.request.lines)
}

// A grant that fits leaves its own applicant within that poem's share, and changes no other tally.
proof fn keeps_room(was: State, now: State, case: Case, other: Request) {
  require now.follows_grant(was, case)
  claim if was.has_room(other, Lines {}) or identical(other, case.request) {
    now.has_room(other, Lines {})
  }

  if other.applicant_id == case.request.applicant_id and other.poem_id == case.request.poem_id {
    prove every choice: Lines {
      if now.counts_all(other, Lines {}, choice) {
        was.counts_all(case.request, case.request.lines, choice)
      }
    }
  } else {
    prove every choice: Lines {
      if now.counts_all(other, Lines {}, choice) { was.counts_all(other, Lines {}, choice) }
    }
  }
}

// So the requests that were granted before it stay within their shares too.
pub proof fn keeps_shares(start: State, was: State, now: State, ids: [Text], case: Case) {
  require now.follows_grant(was, case), was.has_kept_shares(start, ids)
  claim now.has_kept_shares(start, ids) and now.has_room(case.request, Lines {})

  keeps_room(was, now, case, case.request)
  prove every id in ids {
    start.requests.row(id) is some(request) and now.has_room(request, Lines {})
  } by {
    if start.requests.row(id) is some(request) { keeps_room(was, now, case, request) }
  }
}
