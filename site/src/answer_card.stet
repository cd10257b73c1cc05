// The answer to a request. A grant is a letter, which the applicant can print for their publisher.
import icons { Icon }
import locale
import ../../src/requests { Answer, Detail }

pub view AnswerCard(detail: Detail, answer: Answer) {
  if detail.summary.stage is :declined {
    <section class="card stack">
      <h2>"Declined by {answer.name} on {locale.moment_date(answer.at, :long)}"</h2>
      <blockquote class="typed">{answer.note}</blockquote>
    </section>
  } else {
    <Letter detail={detail} answer={answer}/>
  }
}

view Letter(detail: Detail, answer: Answer) {
  request = detail.summary
  left_out = request.asked.difference(request.granted)

  <article class="card stack letter">
    <div class="row">
      <h2>"Permission to quote"</h2>
      <button class="ghost end screen-only" on.click={Window.print()}>
        <Icon name={icons.printer}/>"Print"
      </button>
    </div>
    <p class="terms">
      "{request.applicant} may reprint " <b>{request.granted.phrase()}</b>
      " of “{request.title}” by {request.poet}, in " <cite>{request.publication}</cite> "."
    </p>
    if not left_out.is_empty() {
      <p>"This permission doesn't cover {left_out.phrase()}."</p>
    }
    if not answer.note.is_blank() { <blockquote class="typed">{answer.note}</blockquote> }
    <dl class="facts">
      <div><dt>"Credit line"</dt><dd>{credit_line(detail)}</dd></div>
      <div>
        <dt>"Granted on {locale.moment_date(answer.at, :long)} by"</dt><dd>{signature(answer)}</dd>
      </div>
      <div><dt>"Reference"</dt><dd class="reference">{reference_of(request.id)}</dd></div>
    </dl>
  </article>
}

// The end of an id is random, and is short enough to read over the phone.
pub fn reference_of(id: Str) -> Text { id[max(0, id.size - 8)..].upper_ascii() }

fn credit_line(detail: Detail) -> Text {
  source = if detail.collection.is_blank() { "" } else { ", from {detail.collection}" }
  "“{detail.summary.title}” by {detail.summary.poet}{source}. Reprinted by permission."
}

fn signature(answer: Answer) -> Text {
  match answer.decider {
    :poet => "{answer.name}, the poet"
    :editor =>
      "{answer.name}, within the free share of {answer.free_lines.with_noun("line", "lines")}"
  }
}
