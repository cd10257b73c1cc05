// The short code by which letters, offers and the tables name a request.

// The end of an id is random, and is short enough to read over the phone.
pub fn reference_of(id: Str) -> Text { id[max(0, id.size - 8)..].upper_ascii() }
