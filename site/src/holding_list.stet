// What's been granted of one poem, for its poet and the editors.
import ../../share/coverage { Coverage }
import ../../share/lines { Lines }
import ../../src/holdings { Holding }
import ./coverage_bar { CoverageBar, CoverageFigure }

pub view WhoHoldsWhat(holdings: List<Holding>) {
  <section class="card stack">
    <h2>"What's been granted"</h2>
    if together(holdings) is some(all) {
      <p>
        "{all.held.size()} of {all.length.with_noun("line", "lines")}, to {holdings.size.with_noun("applicant", "applicants")} in all."
      </p>
      <CoverageFigure coverage={all}/>
      <ul class="list">
        for holding in holdings {
          <HoldingRow coverage={holding.coverage}><b>{holding.applicant}</b></HoldingRow>
        }
      </ul>
    } else {
      <p class="empty">"None of this poem's lines has been granted."</p>
    }
  </section>
}

pub view HoldingRow(coverage: Coverage, children: view()) {
  <li class="holding">
    <div>children()</div>
    <CoverageBar coverage={coverage}/>
    <div class="row">
      <small>"Holds {coverage.held.phrase()}"</small>
      <span class="end muted">{standing(coverage)}</span>
    </div>
  </li>
}

// The lines that any of these applicants holds, or none if there aren't any.
pub fn together(holdings: [Holding]) -> Coverage? {
  first = try holdings.first()
  held = Lines.joining(holdings.flat_map(holding => holding.coverage.held.passages))
  Coverage { ..first.coverage, held }
}

fn standing(coverage: Coverage) -> Text {
  (held, free) = (coverage.held.size(), coverage.free_lines)
  if held <= free {
    return "{held} of {free.with_noun("free line", "free lines")}"
  }

  "{held.with_noun("line", "lines")}, {held - free} beyond the share"
}
