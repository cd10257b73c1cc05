// The poem drawn as a bar, from its first line to its last, with the covered lines filled in.
import ../../share/coverage { Coverage }
import ../../share/lines { Lines }

// The ways in which a line is filled in.
table Shade   | label: Str {
  held        | "Granted"
  repeated    | "Granted, and asked for again"
  on_offer    | "On offer"
  offer_again | "On offer, and asked for again"
  new         | "Asked for"
}

fn lines_shaded(coverage: Coverage, shade: Shade) -> Lines {
  match shade {
    :held => coverage.held.difference(coverage.asked)
    :repeated => coverage.repeated_lines()
    :on_offer => coverage.only_on_offer().difference(coverage.asked)
    :offer_again => coverage.only_on_offer().intersection(coverage.asked)
    :new => coverage.new_lines()
  }
}

// Past this, the rules between lines would hide the bar.
const most_ruled_lines = 100

pub view CoverageBar(coverage: Coverage, is_large: Bool = false) {
  <div class="bar" class.large={is_large} role="img" aria-label={describe(coverage)}>
    for shade in Shade.all {
      for passage in lines_shaded(coverage, shade).passages {
        <span
          class="passage shade-{shade.name}"
          style.left="{percent_of(coverage, passage.first - 1)}%"
          style.width="{percent_of(coverage, passage.size())}%"
          data-tip="{shade.label}: {passage.text()}"
        ></span>
      }
    }
    if coverage.length <= most_ruled_lines {
      <span class="rules" style.background-size="{percent_of(coverage, 1)}% 100%"></span>
    }
  </div>
}

// A large bar, with its scale and a key that lists the lines.
pub view CoverageFigure(coverage: Coverage) {
  <figure>
    <CoverageBar coverage={coverage} is_large={true}/>
    <div class="scale" aria-hidden="true">
      <span>"Line 1"</span> <span>"Line {coverage.length}"</span>
    </div>
    <figcaption>
      for shade in Shade.all {
        shaded = lines_shaded(coverage, shade)
        if shaded.is_empty() { continue }
        <span class="key">
          <i class="shade-{shade.name}"></i> "{shade.label}: {shaded.text()}"
        </span>
      }
    </figcaption>
  </figure>
}

pub fn percent_of(coverage: Coverage, count: Int) -> F64 {
  F64(count) * 100.0 / F64(coverage.length)
}

fn describe(coverage: Coverage) -> Text {
  parts = Shade.all.filter_map(shade => {
    shaded = lines_shaded(coverage, shade)
    if shaded.is_empty() { none } else { "{shade.label}: {shaded.phrase()}" }
  })

  if parts.is_empty() { "No lines granted" } else { parts.join(". ") }
}
