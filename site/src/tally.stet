// A request added to its applicant's earlier grants and offers, and measured against the free
// share.
import ../../share/coverage { Coverage }
import ./coverage_bar { CoverageFigure, percent_of }

pub view Tally(coverage: Coverage) {
  on_offer = coverage.only_on_offer().size()

  <CoverageFigure coverage={coverage}/>
  <dl class="facts sum" class.with-offers={on_offer > 0}>
    <div><dt>"Already granted"</dt><dd class="figure">{coverage.held.size()}</dd></div>
    if on_offer > 0 {
      <div class="plus"><dt>"On offer"</dt><dd class="figure">{on_offer}</dd></div>
    }
    <div class="plus">
      <dt>"New lines"</dt><dd class="figure">{coverage.new_lines().size()}</dd>
    </div>
    <div class="equals"><dt>"Together"</dt><dd class="figure">{coverage.total()}</dd></div>
    <div class="share"><dt>"Free share"</dt><dd class="figure">{coverage.free_lines}</dd></div>
  </dl>
  <Gauge coverage={coverage}/>
}

// The same lines pushed together, with a notch where the free share ends.
view Gauge(coverage: Coverage) {
  <div class="gauge" aria-hidden="true">
    <span class="shade-held" style.width="{percent_of(coverage, coverage.held.size())}%"></span>
    <span
      class="shade-on_offer"
      style.width="{percent_of(coverage, coverage.only_on_offer().size())}%"
    ></span>
    <span
      class="shade-new"
      style.width="{percent_of(coverage, coverage.new_lines().size())}%"
    ></span>
    <i
      style.left="{percent_of(coverage, coverage.free_lines)}%"
      data-tip="The free share ends here"
    ></i>
  </div>
  <p
    class="status verdict"
    class.success={coverage.is_within_share()}
    class.warning={not coverage.is_within_share()}
  >
    {verdict(coverage)}
  </p>
}

fn verdict(coverage: Coverage) -> Text {
  spare = coverage.free_lines - coverage.total()
  if coverage.total() == coverage.length and spare < 0 { return "That's the whole poem." }
  if spare < 0 {
    return "That's {(-spare).with_noun("line", "lines")} over the free share."
  }

  if spare == 0 { return "That's all of the free share." }
  "That leaves {spare.with_noun("line", "lines")} of the free share."
}
