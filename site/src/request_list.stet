// A short list of requests, for the side of a screen.
import locale
import ../../src/requests { Summary }
import ./stage_badge { StageBadge }

pub view RequestList(heading: Str, requests: List<Summary>, shows_titles: Bool = false) {
  if requests.is_empty() { return }

  <section class="card stack comes-last">
    <h2>{heading}</h2>
    <ul class="list requests">
      for request in requests {
        <li>
          <div>
            <a href="/requests/{request.id}">
              if shows_titles { {request.title} } else { {lines_in_short(request)} }
            </a>
            <small><cite>{request.publication}</cite></small>
            <small>
              if shows_titles { "{lines_in_short(request)} · " }
              if not request.is_mine { "{request.applicant} · " }
              <span class="unbroken">{locale.moment_date(request.changed_at)}</span>
            </small>
          </div>
          <StageBadge stage={request.stage}/>
        </li>
      }
    </ul>
  </section>
}

// Once a request is granted or on offer, what matters is the lines that were chosen.
fn lines_in_short(request: Summary) -> Text {
  shown = match (request.stage, request.offer) {
    (:granted | :granted_in_part, _) => request.granted
    (:on_offer, some(offer)) => offer.lines
    else => request.asked
  }

  "{if shown.is_one_line() { "Line" } else { "Lines" }} {shown.text()}"
}
