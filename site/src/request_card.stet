// A request that's waiting for a decision or a payment, with its bar.
import icons { Icon }
import widgets/relative_time { RelativeTime }
import ../../share/coverage { Coverage }
import ../../share/money
import ../../src/requests { Summary }
import ../../src/state { Stall }
import ./coverage_bar { CoverageBar }
import ./request_mark { RequestMark }
import ./stage_badge { StageBadge }
import ./stall_text { stall_text }

// The children go before its title.
pub view RequestCard(request: Summary, stall: Stall? = none, children: view()) {
  coverage = request.coverage

  <li class="card request-card" class.yours={request.may_decide or stall is not none}>
    <div class="row">
      children()
      <a class="poem-title quiet" href="/requests/{request.id}">{request.title}</a>
      <span class="end"><StageBadge stage={request.stage}/></span>
    </div>
    <p class="asks">
      "{gist(request)}, for " <cite>{request.publication}</cite>
    </p>
    if stall is some(reason) {
      <p class="asks muted">{stall_text(reason)}</p>
    }
    if request.mark is some(mark) { <RequestMark mark={mark}/> }
    <CoverageBar coverage={coverage}/>
    <div class="row muted">
      <span class="figures">
        "{addends(coverage)} = "
        <b>"{coverage.total()} of {coverage.length}"</b>
        ", with {coverage.free_lines} free"
      </span>
      <span class="end row">
        if request.comment_count > 0 {
          <span class="comments">
            <Icon name={icons.lock}/>{request.comment_count.with_noun("comment", "comments")}
          </span>
        }
        <RelativeTime at={request.changed_at} is_past={true}/>
      </span>
    </div>
  </li>
}

fn gist(request: Summary) -> Text {
  if request.offer is some(offer) {
    who_is = if request.is_mine { "You're" } else { "{request.applicant} is" }
    return "{who_is} offered {offer.lines.phrase()} at {money.text(offer.fee)}"
  }

  who_asks = if request.is_mine { "You ask" } else { "{request.applicant} asks" }
  "{who_asks} for {request.asked.phrase()}"
}

fn addends(coverage: Coverage) -> Text {
  var sum = "{coverage.held.size()} granted"
  on_offer = coverage.only_on_offer().size()
  if on_offer > 0 { sum += " + {on_offer} on offer" }
  if not coverage.asked.is_empty() { sum += " + {coverage.new_lines().size()} new" }
  sum
}
