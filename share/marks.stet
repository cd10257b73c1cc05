// The desk can't tell when a new request is really an old one. So it marks one that has any line of
// another by its applicant, which the poet declined or has been passed.

pub table Cause | finding: Str {
  declined      | "This request has lines that the poet declined"
  with_poet     | "This request has lines that are with the poet"
}

// `request_id` is the newest such request.
pub data Mark { cause: Cause, request_id: Text }
