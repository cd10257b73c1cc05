// Granting or declining a request, for whoever has to decide it.
import calls
import widgets/dialog
import widgets/tabs
import widgets/toasts
import ../../share/lines { Lines }
import ../../src/deciding
import ../../src/records { Note }
import ../../src/requests { Detail, Options }
import ./line_picker { chosen_lines, LinePicker }
import ./stage_badge { stall_reason }

table Choice | label: Str {
  grant      | "Grant"
  decline    | "Decline"
}

// If the tally changes while this is shown, the next press is stopped, so that they look again.
pub view DecisionForm(detail: Detail, options: Options) {
  live request = detail.summary
  live decision = calls.deciding_on(detail.terms)
  var selected = Choice.grant
  live choice = if @request.may_decide { @selected } else { Choice.decline }

  action grant(granted: Text, note: Note) {
    skip if running

    chosen = chosen_lines(granted, @request.coverage.length)
    if not chosen.is_empty() and not await confirm_grant(chosen, @request.applicant) { return }
    applicant = copy @request.applicant
    held = await Server.deciding.grant(@decision.seen, granted, note)
    toasts.show("Granted. {applicant} now holds {held.with_noun("line", "lines")}.", kind: :success)
  }

  action refer() {
    skip if running

    question = "Pass this request to {@request.poet}?"
    if await dialog.confirm(
      question,
      detail: "You won't be able to grant it.",
      accept: "Pass it on",
    ) {
      await Server.deciding.refer(@decision.seen)
    }
  }

  <section class="card stack comes-last">
    <div class="row">
      <h2>"Your decision"</h2>
      if options.may_refer {
        <button class="end" on.click={refer()}>"Pass to the poet"</button>
      }
    </div>
    if options.stall is some(stall) {
      <p class="alert warning">
        "{stall_reason(stall)}, so you may decline in the poet's place. You can't grant it."
      </p>
    }
    <tabs.Tabs
      id="choice"
      aria-label="Decision"
      items={Choice.all.filter(it => it is :decline or @request.may_decide)}
      selected={@choice}
      on.select={@selected = value}
    >
      view label(tab) { {tab.label} }
    </tabs.Tabs>
    <tabs.Panel id="choice">
      // Both forms stay drawn, so each keeps what's typed in it while the other shows.
      <form key={@request.id} hidden={@choice is not :grant} on.submit={grant(form)}>
        <GrantFields request={@request}/>
      </form>
      <form
        key={@request.id}
        hidden={@choice is not :decline}
        on.submit={await Server.deciding.decline(@decision.seen, form)}
      >
        <NoteField label="Your reason, which {@request.applicant} will see"/>
        <footer><button class="danger">"Decline this request"</button></footer>
      </form>
    </tabs.Panel>
  </section>
}

fn confirm_grant(chosen: Lines, applicant: Str) -> Bool {
  await dialog.confirm(
    "Grant {chosen.phrase()} to {applicant}?",
    detail: "A grant is final. Its lines can't be changed afterward.",
    accept: "Grant permission",
  )
}

view GrantFields(request: requests.Summary) {
  var typed = request.asked.text()
  live coverage = request.coverage
  live chosen = chosen_lines(@typed, @coverage.length)

  <details>
    <summary>"Grant only some of the lines"</summary>
    <div class="stack">
      <LinePicker
        typed={edit @typed}
        label="Lines to grant"
        name="granted"
        length={@coverage.length}
        held={@coverage.held}
        offered={copy request.asked}
      />
      <output>
        "{request.applicant} would then hold {@coverage.held.union(@chosen).size().with_noun("line", "lines")}."
      </output>
    </div>
  </details>
  <NoteField label="A note or conditions, which {request.applicant} will see (optional)"/>
  <footer>
    <button class="primary">
      if @chosen.is_empty() {
        "Grant these lines"
      } else {
        "Grant {@chosen.size().with_noun("line", "lines")}"
      }
    </button>
  </footer>
}

view NoteField(label: Str) {
  <div><label>{label} <textarea name="note"></textarea></label></div>
}
