// One variety's rating in each field, against what the standards averaged there.
import ../../share/trial { HardLine }
import ../../src/variety_report { Finding, Report }

// The plot is a square that runs from half a point below the scale to half a point above it.
const lowest = 0.5
const highest = 9.5
const left = 50.0
const pixels_per_point = 44.0
const side = (highest - lowest) * pixels_per_point

fn x_of(points: F64) -> F64 { (left + (points - lowest) * pixels_per_point).round() }
fn y_of(points: F64) -> F64 { ((highest - points) * pixels_per_point).round() }

pub view ScatterChart(report: Report, hard_below: HardLine) {
  <figure>
    <svg
      viewBox="0 0 450 446"
      role="img"
      aria-label="{report.name} against the standards. The table has the same figures."
    >
      <Zones hard_below={hard_below}/>
      <Axes name={report.name}/>
      <line class="level" x1={left} y1={side} x2={left + side} y2="0"/>
      if report.assessment.hard.averages() is some(hard)
          and report.assessment.kind.averages() is some(kind) {
        <line
          class="trend"
          x1={x_of(hard.standards)}
          y1={y_of(hard.variety)}
          x2={x_of(kind.standards)}
          y2={y_of(kind.variety)}
        />
      }
      for i, pile in piles(report.findings) key i { <Dot pile={pile} hard_below={hard_below}/> }
    </svg>
    <figcaption class="muted">
      "Each dot is a field, and a number counts those that share a spot. Above the dashed line, {report.name} beat the standards. The solid line joins its averages in hard and kind fields."
    </figcaption>
  </figure>
}

view Zones(hard_below: HardLine) {
  // Averages come in halves, so this is between the last hard one and the first kind one.
  live border = x_of(F64(hard_below) - 0.25)

  <g class="zone hard">
    <rect x={left} y="0" width={@border - left} height={side}/>
    <text x={left + 8.0} y="16">"Hard"</text>
  </g>
  <g class="zone kind">
    <rect x={@border} y="0" width={left + side - @border} height={side}/>
    <text x={left + side - 8.0} y={side - 6.0} text-anchor="end">"Kind"</text>
  </g>
}

view Axes(name: Str) {
  <g class="axes" text-anchor="middle">
    for rating in 1..=9 {
      (x, y) = (x_of(F64(rating)), y_of(F64(rating)))
      <line x1={left} y1={y} x2={left + side} y2={y}/>
      <line x1={x} y1="0" x2={x} y2={side}/>
      <text x={left - 12.0} y={y + 5.0}>"{rating}"</text>
      <text x={x} y={side + 18.0}>"{rating}"</text>
    }
    <text x={left + side / 2.0} y={side + 42.0}>"The standards' average"</text>
    <text transform="rotate(-90)" x={-side / 2.0} y="16">{name}</text>
  </g>
}

// The fields that fall on one spot.
data Pile { finding: Finding, count: Int = 0 }

fn piles(findings: [Finding]) -> List<Pile> {
  var by_spot = Map<(Int, Int), Pile>()
  for finding in findings {
    spot: (Int, Int) = (finding.comparison.yardstick.total(), finding.comparison.rating)
    by_spot.get_or_insert(spot, Pile { finding }).count += 1
  }

  by_spot.values()
}

view Dot(pile: Pile, hard_below: HardLine) {
  live comparison = pile.finding.comparison
  live x = x_of(@comparison.yardstick.average())
  live y = y_of(F64(@comparison.rating))

  <g class="dot {@comparison.yardstick.condition(hard_below).name}">
    <circle cx={@x} cy={@y} r={if pile.count > 1 { 10 } else { 7 }}/>
    if pile.count > 1 {
      <text x={@x} y={@y + 4.0} text-anchor="middle">"{pile.count}"</text>
    }
  </g>
}
