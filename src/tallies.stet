// Adds up the lines of the saved requests.
part of state

// ## One applicant's lines

// The lines of a poem that an applicant has been granted, or has on offer. They're gathered from
// the requests each time, so there's no running total to go wrong.
fn State.lines_of(self, applicant_id: Str, poem_id: Str, footing: Footing) -> Lines {
  claim @are_lines_of(applicant_id, poem_id, footing, result)

  theirs = @requests.all_with_key(it => it.applicant_and_poem, (applicant_id, poem_id)).values()
  lines_in(theirs, footing)
}

fn lines_in(requests: [Request], footing: Footing) -> Lines {
  claim lines.are_tidy(result.passages)
  claim every line: Int {
    result.has(line) == any request in requests { request.gives(footing, line) }
  }

  var found = List<Passage>()
  for done, request in requests {
    invariant every line: Int {
      lines.covers(found, line) == any seen in requests[..done] { seen.gives(footing, line) }
    }

    found.extend(request.lines_that_are(footing).passages)
  }

  Lines.joining(found)
}

spec fn State.are_lines_of(
  self,
  applicant_id: Str,
  poem_id: Str,
  footing: Footing,
  found: Lines,
) -> Bool {
  lines.are_tidy(found.passages) and every line: Int {
    found.has(line) == @has_given(applicant_id, poem_id, footing, line)
  }
}

spec fn State.has_given(
  self,
  applicant_id: Str,
  poem_id: Str,
  footing: Footing,
  line: Int,
) -> Bool {
  any id: Text {
    @requests.row(id) is some(request)
      and request.applicant_id == applicant_id
      and request.poem_id == poem_id
      and request.gives(footing, line)
  }
}

// ## The lines that a poem has to keep

// The last line that's granted, on offer or waited for. It's 0 if there's none.
pub fn State.last_line_in_use(self, poem_id: Str) -> Int {
  claim every length: Length { (result <= length) == @are_requests_within(poem_id, length) }

  for_poem = @requests.all_with_key(it => it.poem, poem_id).values()
  var last = 0
  for done, request in for_poem {
    invariant every length: Length {
      (last <= length)
        == every seen in for_poem[..done] { seen.lines_in_use().last_line() <= length }
    }

    last = max(last, request.lines_in_use().last_line())
  }

  last
}

pub spec fn State.are_requests_within(self, poem_id: Str, length: Int) -> Bool {
  every id: Text {
    if @requests.row(id) is some(request) and request.poem_id == poem_id {
      request.lines_in_use().last_line() <= length
    }
  }
}
