// The first screen, with what's waiting for this person and what they're waiting for.
import icons { Icon }
import ../../share/batch { Batch }
import ../../src/account
import ../../src/batches { Report }
import ../../src/desk { Desk }
import ../../src/holdings { Holding }
import ../../src/requests { Summary }
import ../../src/roles { Role }
import ./batch_form { ConfirmBatch, TickBar, TickBox }
import ./batch_report { BatchReport }
import ./holding_list { HoldingRow }
import ./layout { Shell }
import ./request_card { RequestCard }
import ./request_list { RequestList }

view DeskScreen() at "/" in Shell {
  live me = await Server.account.me()
  live overview = await Server.desk.overview()
  live granted = await Server.holdings.list(none)

  <title>"Your desk"</title>
  <header>
    <hgroup><h1>"Your desk"</h1><p>{headline(@me.role, @overview)}</p></hgroup>
    if @me.role is :applicant {
      <a class="button primary" href="/poems"><Icon name={icons.plus}/>"Ask for lines"</a>
    }
  </header>
  <div class="main-and-side">
    <div class="stack">
      <ToDecide overview={@overview}/>
      <Pile id="with-others" heading={others_heading(@me.role)} requests={@overview.with_others}/>
      <Pile id="on-offer" heading="Offers waiting for payment" requests={@overview.on_offer}/>
      if @overview.to_decide.is_empty()
          and @overview.with_others.is_empty()
          and @overview.on_offer.is_empty() {
        <ClearDesk role={@me.role}/>
      }
    </div>
    <aside class="stack">
      <OwnHoldings holdings={@granted.filter(holding => holding.is_mine)}/>
      <RequestList heading="Lately closed" requests={@overview.lately_closed} shows_titles={true}/>
    </aside>
  </div>
}

fn headline(role: Role, overview: Desk) -> Text {
  (count, what) = if role is :applicant {
    (overview.with_others.size, "an answer")
  } else {
    (overview.to_decide.size, "you")
  }

  if count == 0 { return "Nothing is waiting for {what}." }
  "{count.with_noun("request is", "requests are")} waiting for {what}."
}

table others_heading(role: Role) -> Str {
  :applicant => "Waiting for an answer"
  else       => "With someone else"
}

view ToDecide(overview: Desk) {
  var ticked = Set<Text>()
  var is_confirming = false
  var reports = Map<Int, Report>()  // by how many came before
  var confirmations = 0
  live tickable = overview.to_decide.filter(has_tick_box).map(request => request.id)

  fn show_report(report: Report) {
    @reports[@confirmations] = report
    @confirmations += 1
    @ticked.clear()
    @is_confirming = false
  }

  for number, report in @reports {
    <BatchReport report={report} on.dismiss={@reports.retain((other, _) => other != number)}/>
  }
  if not overview.to_decide.is_empty() or not @ticked.is_empty() {
    <section id="to-decide" class="stack">
      <h2>"For you to decide"</h2>
      <TickBar tickable={@tickable} ticked={edit @ticked} on.grant={@is_confirming = true}/>
      <ul class="stack">
        for request in overview.to_decide {
          <RequestCard request={request} stall={overview.stalls.get(request.id)}>
            if has_tick_box(request) { <TickBox request={request} ticked={edit @ticked}/> }
          </RequestCard>
        }
      </ul>
    </section>
  }
  if @is_confirming and Batch.of(@ticked) is some(ids) {
    <ConfirmBatch ticked={ids} on.close={@is_confirming = false} on.granted={show_report(value)}/>
  }
}

// Only an editor has any such request to decide.
fn has_tick_box(request: Summary) -> Bool { request.stage is :with_editor }

view Pile(id: HtmlName, heading: Str, requests: List<Summary>) {
  if requests.is_empty() { return }

  <section id={id} class="stack">
    <h2>{heading}</h2>
    <ul class="stack">
      for request in requests {
        <RequestCard request={request}/>
      }
    </ul>
  </section>
}

view ClearDesk(role: Role) {
  <div class="card empty">
    <Icon name={icons.feather}/>
    <h2>"A clear desk"</h2>
    <p>
      match role {
        :applicant => "Choose a poem and the lines that you'd like. You'll see at once whether the editor can grant them."
        :poet => "When someone asks for more than the free share of one of your poems, it comes here."
        :editor => "Invite your poets from People, and list their work under Poems. Requests then come here."
      }
    </p>
  </div>
}

view OwnHoldings(holdings: List<Holding>) {
  if holdings.is_empty() { return }

  <section class="card stack">
    <h2>"Lines that you hold"</h2>
    <ul class="list">
      for holding in holdings {
        <HoldingRow coverage={holding.coverage}>
          <a href="/poems/{holding.poem_id}">{holding.title}</a>
        </HoldingRow>
      }
    </ul>
  </section>
}
