// Fetches a request's letter and comments, and a poem's records, for those whom access.stet lets
// read them.
part of state

// Returns none unless the request has been granted.
pub fn State.wording_of(self, case: Case) -> Wording? { @letters.get(case.id) }

// Returns none to anyone who isn't in on the conversation. main.stet claims that no other code can
// look inside a comment.
pub fn State.comments_on(self, viewer: Viewer, case: Case) -> List<Comment>? {
  claim (result is not none)
    == (viewer.id != case.request.applicant_id
      and (viewer.role is :editor or (viewer.role is :poet and viewer.id == case.poem.poet_id)))

  if not viewer.may_discuss(case) { return none }
  reader = private_rows.read_as(case.poem.poet_id)
  @thread(case.id).filter_map(stored => copy stored.read(reader))
}

fn State.thread(self, request_id: Str) -> List<Private<Comment>> {
  @thread_keys(request_id).filter_map(key => @comments.get(key))
}

fn State.thread_keys(self, request_id: Str) -> List<(Text, Int)> {
  claim every key: (Text, Int) {
    result.has(key) == (key.0 == request_id and @comments.row(key) is not none)
  }

  claim result.strictly_sorted((a, b) => a.1 < b.1)

  @comments.all().under(request_id).keys()
}

// Returns the records, oldest first, or none to anyone but the poem's poet and the editors.
pub fn State.revisions_of(self, viewer: Viewer, poem_id: Str) -> List<Revision>? {
  claim (result is not none) == @shows_revisions(viewer, poem_id)
  claim if result is some(found) {
    every key: (Text, Int) {
      if key.0 == poem_id and @revisions.row(key) is some(revision) { found.has(revision) }
    }
  }

  if not viewer.oversees(try @poems.get(poem_id)) { return none }
  @revision_keys(poem_id).filter_map(key => @revisions.get(key))
}

fn State.revision_keys(self, poem_id: Str) -> List<(Text, Int)> {
  claim every key: (Text, Int) {
    result.has(key) == (key.0 == poem_id and @revisions.row(key) is not none)
  }

  claim result.strictly_sorted((a, b) => a.1 < b.1)

  @revisions.all().under(poem_id).keys()
}
