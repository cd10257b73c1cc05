// Tells an editor that the poet has declined some of a request's lines, or is deciding them.
import ../../share/marks { Cause, Mark }

pub view RequestMark(mark: Mark) {
  <p class="alert warning request-mark">
    <span>
      "{mark.cause.finding}. " <a href="/requests/{mark.request_id}">{link_text(mark.cause)}</a>
    </span>
  </p>
}

table link_text(cause: Cause) -> Str {
  :declined  => "See that refusal"
  :with_poet => "See that request"
}
