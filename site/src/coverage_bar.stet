// The poem drawn as a bar, from its first line to its last, with the covered lines filled in.
import ../../share/coverage { Coverage }
import ../../share/lines { Lines }

pub table Mark | label: Str {
  held         | "Granted"
  repeated     | "Granted, and asked for again"
  on_offer     | "On offer"
  offer_again  | "On offer, and asked for again"
  new          | "Asked for"
}

pub fn lines_marked(coverage: Coverage, mark: Mark) -> Lines {
  match mark {
    :held => coverage.held.difference(coverage.asked)
    :repeated => coverage.repeated_lines()
    :on_offer => coverage.only_on_offer().difference(coverage.asked)
    :offer_again => coverage.only_on_offer().intersection(coverage.asked)
    :new => coverage.new_lines()
  }
}

// Past this, the rules between lines would hide the bar.
const most_ruled_lines = 100

pub view CoverageBar(coverage: Coverage, is_large: Bool = false) {
  <div class="bar" class.large={is_large} role="img" aria-label={describe(coverage)}>
    for mark in Mark.all {
      for passage in lines_marked(coverage, mark).passages {
        <span
          class="passage mark-{mark.name}"
          style.left="{percent_of(coverage, passage.first - 1)}%"
          style.width="{percent_of(coverage, passage.size())}%"
          data-tip="{mark.label}: {passage.text()}"
        ></span>
      }
    }
    if coverage.length <= most_ruled_lines {
      <span class="rules" style.background-size="{percent_of(coverage, 1)}% 100%"></span>
    }
  </div>
}

// A large bar, with its scale and a key that lists the lines.
pub view CoverageFigure(coverage: Coverage) {
  <figure>
    <CoverageBar coverage={coverage} is_large={true}/>
    <div class="scale" aria-hidden="true">
      <span>"Line 1"</span> <span>"Line {coverage.length}"</span>
    </div>
    <figcaption>
      for mark in Mark.all {
        marked = lines_marked(coverage, mark)
        if marked.is_empty() { continue }
        <span class="key">
          <i class="mark-{mark.name}"></i> "{mark.label}: {marked.text()}"
        </span>
      }
    </figcaption>
  </figure>
}

pub fn percent_of(coverage: Coverage, count: Int) -> F64 {
  F64(count) * 100.0 / F64(coverage.length)
}

fn describe(coverage: Coverage) -> Text {
  parts = Mark.all.filter_map(mark => {
    marked = lines_marked(coverage, mark)
    if marked.is_empty() { none } else { "{mark.label}: {marked.phrase()}" }
  })

  if parts.is_empty() { "No lines granted" } else { parts.join(". ") }
}
