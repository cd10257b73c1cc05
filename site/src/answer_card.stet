// The answer to a request. A grant is a letter, which the applicant can print for their publisher.
import icons { Icon }
import locale
import ../../share/money
import ../../src/requests { Answer, Detail, Receipt, ShownWording, Summary }
import ./reference { reference_of }

pub view AnswerCard(detail: Detail, answer: Answer) {
  if detail.letter is some(letter) {
    <Letter
      request={detail.summary}
      answer={answer}
      wording={letter.wording}
      receipt={detail.receipt}
    />
    <NamesToday granted={letter.wording} today={letter.today}/>
    if detail.receipt is some(receipt) {
      <p class="recorded muted screen-only">
        "{receipt.recorded_by} recorded the payment on {locale.date_time(receipt.at)}."
      </p>
    }
  } else {
    <section class="card stack">
      <h2>"Declined by {answer.name} on {locale.moment_date(answer.at, :long)}"</h2>
      <blockquote class="typed">{answer.note}</blockquote>
    </section>
  }
}

view Letter(request: Summary, answer: Answer, wording: ShownWording, receipt: Receipt?) {
  left_out = request.asked.difference(request.granted)

  <article class="card stack letter">
    <div class="row">
      <h2>"Permission to quote"</h2>
      <button class="ghost end screen-only" on.click={Window.print()}>
        <Icon name={icons.printer}/>"Print"
      </button>
    </div>
    <p class="terms">
      "{wording.applicant} may reprint " <b>{request.granted.phrase()}</b>
      " of “{wording.title}” by {wording.poet}, in " <cite>{request.publication}</cite> "."
    </p>
    if not left_out.is_empty() {
      <p>"This permission doesn't cover {left_out.phrase()}."</p>
    }
    if not answer.note.is_blank() { <blockquote class="typed">{answer.note}</blockquote> }
    <dl class="facts">
      <div><dt>"Credit line"</dt><dd>{credit_line(wording)}</dd></div>
      if receipt is some(paid) {
        <div><dt>"Fee"</dt><dd>"{money.text(paid.amount)}, paid"</dd></div>
      }
      <div>
        <dt>"Granted on {locale.moment_date(answer.at, :long)} by"</dt>
        <dd>{signature(wording.decider, answer)}</dd>
      </div>
      <div><dt>"Reference"</dt><dd class="reference">{reference_of(request.id)}</dd></div>
    </dl>
  </article>
}

// This is printed with the letter, so that a misspelling in it can be explained.
view NamesToday(granted: ShownWording, today: ShownWording) {
  changes = differences(granted, today)

  if changes.is_empty() { return }

  <p class="today">"Today, {changes.join(" and ")}."</p>
}

fn differences(granted: ShownWording, today: ShownWording) -> List<Text> {
  var found = List<Text>()
  if today.title != granted.title { found.push("the poem's title is “{today.title}”") }
  if today.applicant != granted.applicant {
    found.push("the applicant's name is {today.applicant}")
  }

  if today.poet != granted.poet { found.push("the poet's name is {today.poet}") }
  found
}

fn credit_line(wording: ShownWording) -> Text {
  source = if wording.collection.is_blank() { "" } else { ", from {wording.collection}" }
  "“{wording.title}” by {wording.poet}{source}. Reprinted by permission."
}

fn signature(name: Str, answer: Answer) -> Text {
  match answer.decider {
    :poet => "{name}, the poet"
    :editor => "{name}, within the free share of {answer.free_lines.with_noun("line", "lines")}"
  }
}
