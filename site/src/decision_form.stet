// Granting a request, offering it for a fee or declining it, for whoever has to decide it.
import calls
import widgets/dialog
import widgets/tabs
import widgets/toasts
import ../../share/lines { Lines }
import ../../share/money { Fee }
import ../../src/deciding
import ../../src/records { Note }
import ../../src/requests { Detail, Options }
import ./form_fields { Field, NoteField }
import ./line_picker { chosen_lines, LinePicker }
import ./stall_text { stall_text }

table Choice | label: Str {
  grant      | "Grant"
  offer      | "Offer for a fee"
  decline    | "Decline"
}

// The first is shown until they pick another.
fn choices(detail: Detail) -> List<Choice> {
  Choice.all.filter(choice => match choice {
    :grant => detail.summary.may_decide
    :offer => detail.may_offer
    :decline => true
  })
}

// If the tally changes while this is shown, the next press is stopped, so that they look again.
pub view DecisionForm(detail: Detail, options: Options) {
  live request = detail.summary
  live decision = calls.deciding_on(detail.terms)
  var selected = Choice.grant
  live choice = if choices(detail).has(@selected) { @selected } else { choices(detail)[0] }

  action grant(granted: Text, note: Note) {
    skip if running

    chosen = chosen_lines(granted, @request.coverage.length)
    if not chosen.is_empty() and not await confirm_grant(chosen, @request.applicant) { return }
    applicant = copy @request.applicant
    held = await Server.deciding.grant(@decision.seen, granted, note)
    toasts.show("Granted. {applicant} now holds {held.with_noun("line", "lines")}.", kind: :success)
  }

  action offer(offered: Text, fee: Text, note: Note) {
    skip if running

    // What can't be read isn't confirmed, but is sent, for the server to say why.
    chosen = chosen_lines(offered, @request.coverage.length)
    if not chosen.is_empty() and money.read_fee(fee) is some(amount) {
      if not await confirm_offer(chosen, amount, @request.applicant) { return }
    }

    await Server.deciding.offer(@decision.seen, offered, fee, note)
  }

  action refer() {
    skip if running

    question = "Pass this request to {@request.poet}?"
    if await dialog.confirm(
      question,
      detail: "You won't be able to grant it.",
      accept: "Pass it on",
    ) {
      await Server.deciding.refer(@decision.seen)
    }
  }

  <section class="card stack comes-last">
    <div class="row">
      <h2>"Your decision"</h2>
      if options.may_refer {
        <button class="end" on.click={refer()}>"Pass to the poet"</button>
      }
    </div>
    if options.stall is some(stall) {
      <p class="alert warning">"{stall_text(stall)} You can't grant it."</p>
    }
    <tabs.Tabs
      id="choice"
      aria-label="Decision"
      items={choices(detail)}
      selected={@choice}
      on.select={@selected = value}
    >
      view label(tab) { {tab.label} }
    </tabs.Tabs>
    <tabs.Panel id="choice">
      // The forms stay drawn, so each keeps what's typed in it while another shows.
      <form key={@request.id} hidden={@choice is not :grant} on.submit={grant(form)}>
        <GrantFields request={@request}/>
      </form>
      if detail.may_offer {
        <form key={@request.id} hidden={@choice is not :offer} on.submit={offer(form)}>
          <OfferFields request={@request}/>
        </form>
      }
      <form
        key={@request.id}
        hidden={@choice is not :decline}
        on.submit={await Server.deciding.decline(@decision.seen, form)}
      >
        <NoteField label="Your reason, which {@request.applicant} will see"/>
        <footer><button class="danger">"Decline this request"</button></footer>
      </form>
    </tabs.Panel>
  </section>
}

fn confirm_grant(chosen: Lines, applicant: Str) -> Bool {
  await dialog.confirm(
    "Grant {chosen.phrase()} to {applicant}?",
    detail: "A grant is final. Its lines can't be changed afterward.",
    accept: "Grant permission",
  )
}

fn confirm_offer(chosen: Lines, fee: Fee, applicant: Str) -> Bool {
  await dialog.confirm(
    "Offer {chosen.phrase()} to {applicant} for {money.text(fee)}?",
    detail: "You can't change the lines or the fee afterward, or cancel the offer for 30 days.",
    accept: "Make the offer",
  )
}

view GrantFields(request: requests.Summary) {
  var typed = request.asked.text()
  live coverage = request.coverage
  live chosen = chosen_lines(@typed, @coverage.length)

  <SomeLines
    typed={edit @typed}
    request={request}
    heading="Grant only some of the lines"
    label="Lines to grant"
    name="granted"
  >
    <output>
      "{request.applicant} would then hold {@coverage.held.union(@chosen).size().with_noun("line", "lines")}."
    </output>
  </SomeLines>
  <NoteField label="A note or conditions, which {request.applicant} will see (optional)"/>
  <footer>
    <button class="primary">
      if @chosen.is_empty() {
        "Grant these lines"
      } else {
        "Grant {@chosen.size().with_noun("line", "lines")}"
      }
    </button>
  </footer>
}

view OfferFields(request: requests.Summary) {
  var typed = request.asked.text()

  <SomeLines
    typed={edit @typed}
    request={request}
    heading="Offer only some of the lines"
    label="Lines to offer"
    name="offered"
  />
  <Field label="Fee in dollars" name="fee" inputmode="decimal" autocomplete="off" required/>
  <NoteField label="A note or conditions, which {request.applicant} will see (optional)"/>
  <footer><button class="primary">"Offer these lines"</button></footer>
}

// A picker for the lines that were asked for, which is folded away. The children go under it.
view SomeLines(
  edit typed: Text,
  request: requests.Summary,
  heading: Str,
  label: Str,
  name: HtmlName,
  children: view(),
) {
  <details>
    <summary>{heading}</summary>
    <div class="stack">
      <LinePicker
        typed={edit @typed}
        label={label}
        name={name}
        length={request.coverage.length}
        held={request.coverage.held}
        allowed={copy request.asked}
      />
      children()
    </div>
  </details>
}
