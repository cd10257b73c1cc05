// One request, as its applicant, its poet or an editor sees it.
import locale
import widgets/dialog
import ../../src/account
import ../../src/asking
import ../../src/comments
import ../../src/people
import ../../src/requests { Detail, Summary }
import ./answer_card { AnswerCard }
import ./comment_thread { CommentThread }
import ./coverage_bar { CoverageFigure }
import ./decision_form { DecisionForm }
import ./layout { Shell }
import ./offer_card { CancelForm, OfferCard, PaymentForm }
import ./request_list { RequestList }
import ./request_mark { RequestMark }
import ./stage_badge { is_waiting, StageBadge }
import ./tally { Tally }

view RequestScreen(id: Text) at "/requests/{id}" in Shell {
  live detail = await Server.requests.one(id)
  live options = await Server.requests.options(id)
  live conversation = await Server.comments.on_request(id)
  live request = @detail.summary

  <title>"{@request.title}, for {@request.applicant}"</title>
  <header class="screen-only">
    <hgroup>
      <h1><a class="quiet" href="/poems/{@request.poem_id}">{@request.title}</a></h1>
      <p>"by {@request.poet}"</p>
    </hgroup>
    <StageBadge stage={@request.stage}/>
  </header>
  <div class="main-and-side">
    <div class="stack">
      if @detail.answer is some(answer) { <AnswerCard detail={@detail} answer={answer}/> }
      if @request.offer is some(offer) and @detail.letter is none {
        <OfferCard detail={@detail} offer={offer}/>
        if @detail.may_record_payment { <PaymentForm request={@request}/> }
        if @options.may_cancel { <CancelForm request={@request}/> }
      }
      if is_waiting(@request.stage) {
        <OpenRequest
          request={@request}
          all_would_hold={@detail.all_would_hold}
          counts_offers={@detail.counts_offers}
        />
        if @request.may_decide or @options.stall is not none {
          <DecisionForm detail={@detail} options={@options}/>
        }
      } else {
        <HeldNow request={@request}/>
      }
    </div>
    <aside class="stack screen-only">
      <Particulars detail={@detail}/>
      if @conversation is some(thread) { <CommentThread request={@request} thread={thread}/> }
      <RequestList
        heading="{if @request.is_mine { "Your" } else { "Their" }} other requests for it"
        requests={@detail.others}
      />
    </aside>
  </div>
}

view OpenRequest(request: Summary, all_would_hold: Int?, counts_offers: Bool) {
  who_asks = if request.is_mine { "You ask" } else { "{request.applicant} asks" }

  <section class="card stack">
    <h2>"{who_asks} for {request.asked.phrase()}"</h2>
    if request.mark is some(mark) { <RequestMark mark={mark}/> }
    <Tally coverage={request.coverage}/>
    if all_would_hold is some(total) {
      <AllApplicants total={total} length={request.coverage.length} counts_offers={counts_offers}/>
    }
    if not request.may_decide { <p class="muted">{waiting_for(request)}</p> }
  </section>
}

// One person may be behind several accounts, each with a share of its own.
view AllApplicants(total: Int, length: Int, counts_offers: Bool) {
  is_whole_poem = total == length
  if_paid = if counts_offers { ", and every offer paid for" } else { "" }

  <p class="alert all-applicants" class.warning={is_whole_poem}>
    <span>
      "If this were granted in full{if_paid}, all applicants together would hold {total} of the poem's {length.with_noun("line", "lines")}."
      if is_whole_poem { " " <b>"Between them, that's the whole poem."</b> }
    </span>
  </p>
}

fn waiting_for(request: Summary) -> Text {
  if request.stage is :with_editor { return "It's waiting for the editor to decide." }
  if request.coverage.is_within_share() { return "The editor has passed it to {request.poet}." }
  "It's waiting for {request.poet} to decide."
}

view HeldNow(request: Summary) {
  coverage = request.coverage
  who_holds = if request.is_mine { "You hold" } else { "{request.applicant} holds" }

  <section class="card stack screen-only">
    <h2>
      "{who_holds} {coverage.held.size()} of this poem's {coverage.length.with_noun("line", "lines")}"
    </h2>
    <CoverageFigure coverage={coverage}/>
  </section>
}

view Particulars(detail: Detail) {
  live request = detail.summary
  live me = Server.account.me()

  action withdraw() {
    skip if running

    if await dialog.confirm("Withdraw this request?", accept: "Withdraw it", decline: "Keep it") {
      await Server.asking.withdraw(@request.id)
    }
  }

  <section class="card stack">
    <dl class="facts particulars">
      <div>
        <dt>"Asked on {locale.moment_date(@request.asked_at, :long)} by"</dt>
        <dd>{@request.applicant}</dd>
        if @me?.role == :editor { <ApplicantEmail id={detail.applicant_id}/> }
      </div>
      <div><dt>"Lines asked for"</dt><dd>{@request.asked.text()}</dd></div>
      <div><dt>{@request.purpose.label}</dt><dd><cite>{@request.publication}</cite></dd></div>
      if not detail.details.is_blank() {
        <div><dt>"Details"</dt><dd class="typed">{detail.details}</dd></div>
      }
    </dl>
    if detail.may_withdraw { <button on.click={withdraw()}>"Withdraw"</button> }
  </section>
}

// Anyone can type any name, but their address has been confirmed.
view ApplicantEmail(id: Text) {
  live email = Server.people.email_of(id)

  if @email is some(address) { <dd class="muted">{address}</dd> }
}
