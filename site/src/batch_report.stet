// What came of granting a batch.
import ../../src/batches { Report }

// It takes the focus, so that it's seen however far down the list the editor was.
pub view BatchReport(report: Report, on.dismiss) {
  <section class="card stack report" aria-label="What was granted" tabindex="-1" autofocus>
    <div class="row">
      <h2>{headline(report)}</h2>
      <button class="ghost end" on.click={on.dismiss()}>"Dismiss"</button>
    </div>
    if not report.left.is_empty() {
      <div class="alert warning">
        "{report.left.size.with_noun("request", "requests")} couldn't be granted."
      </div>
      <ul class="list">
        for left in report.left {
          <li>
            <div>
              <a href="/requests/{left.id}">{left.title}</a>
              <small>"{left.applicant}, for " <cite>{left.publication}</cite></small>
              <p>{left.reason}</p>
            </div>
          </li>
        }
      </ul>
    }
  </section>
}

fn headline(report: Report) -> Text {
  if report.granted.is_empty() { return "No request was granted." }
  "{report.granted.size.with_noun("request was", "requests were")} granted."
}
