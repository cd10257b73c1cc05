// A waiting request, with its bar.
import icons { Icon }
import widgets/relative_time { RelativeTime }
import ../../src/requests { Summary }
import ../../src/state { Stall }
import ./coverage_bar { CoverageBar }
import ./stage_badge { StageBadge, stall_reason }

pub view RequestCard(request: Summary, stall: Stall?) {
  coverage = request.coverage
  who_asks = if request.is_mine { "You ask" } else { "{request.applicant} asks" }

  <li class="card request-card" class.yours={request.may_decide or stall is not none}>
    <div class="row">
      <a class="poem-title quiet" href="/requests/{request.id}">{request.title}</a>
      <span class="end"><StageBadge stage={request.stage}/></span>
    </div>
    <p class="asks">
      "{who_asks} for {request.asked.phrase()}, for " <cite>{request.publication}</cite>
    </p>
    if stall is some(reason) {
      <p class="asks muted">"{stall_reason(reason)}, so you may decline in the poet's place."</p>
    }
    <CoverageBar coverage={coverage}/>
    <div class="row muted">
      <span class="figures">
        "{coverage.held.size()} granted + {coverage.new_lines().size()} new = "
        <b>"{coverage.total()} of {coverage.length}"</b>
        ", with {coverage.free_lines} free"
      </span>
      <span class="end row">
        if request.comment_count > 0 {
          <span class="comments">
            <Icon name={icons.lock}/>{request.comment_count.with_noun("comment", "comments")}
          </span>
        }
        <RelativeTime at={request.asked_at} is_past={true}/>
      </span>
    </div>
  </li>
}
