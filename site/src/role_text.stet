// The roles in words, for the People screen and its dialogs.
import ../../src/roles { Role }

pub table with_article(role: Role) -> Str {
  :applicant => "an applicant"
  :poet      => "a poet"
  :editor    => "an editor"
}

pub table what_changes(role: Role) -> Str {
  :applicant => "An applicant sees only their own requests, and can't decide any."
  :poet      => "A poet sees the requests for their own poems, and decides the larger ones."
  :editor    => "An editor sees every request and comment, and can demote or disable you."
}
