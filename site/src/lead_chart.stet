// Every variety's lead over the standards, in hard fields and in kind ones, grouped by verdict.
import icons { Icon }
import ../../share/scoring { Condition }
import ../../share/verdicts { Assessment, Tally, Verdict, enough_fields }
import ./badges { Misses, VerdictLabel }
import ./wording

// `details` is where its name leads. Only a record gives `other_names` and `misses`.
pub data ChartedVariety {
  key id: Text,
  name: Text,
  details: Href,
  assessment: Assessment,
  other_names: Text? = none,
  misses: List<Text> = [],
}

pub view LeadChart(varieties: List<ChartedVariety>) {
  // Both columns share one scale, so that any two bars can be compared.
  live reach = longest_lead(varieties)

  if varieties.is_empty() {
    <p class="empty">"Only the standards are listed, so there's nothing to compare."</p>
    return
  }
  <figure class="lead-chart">
    <div class="chart-row head">
      <span></span>
      <div class="cell hard">
        <strong><Icon name={icons.mountain}/>"In hard fields"</strong><AxisKey/>
      </div>
      <div class="cell kind">
        <strong><Icon name={icons.droplets}/>"In kind fields"</strong><AxisKey/>
      </div>
    </div>
    for verdict in Verdict.all {
      group = varieties.filter(variety => variety.assessment.verdict == verdict)
      if group.is_empty() { continue }
      <div data-verdict={verdict.name}>
        <div class="group-title">
          <h3><VerdictLabel verdict={verdict}/></h3>
          <small class="muted">{wording.verdict_reason(verdict)}</small>
        </div>
        for variety in group {
          <div class="chart-row">
            <div class="variety">
              <a class="name" href={variety.details}>{variety.name}</a>
              if variety.other_names is some(other_names) {
                <small class="other-names muted">{other_names}</small>
              }
              if wording.lack(variety.assessment) is some(lack) {
                <small class="lack muted">{lack}</small>
              }
            </div>
            <LeadBar condition={:hard} tally={variety.assessment.hard} reach={@reach}/>
            <LeadBar condition={:kind} tally={variety.assessment.kind} reach={@reach}/>
            if not variety.misses.is_empty() {
              <div class="under"><Misses misses={variety.misses}/></div>
            }
          </div>
        }
      </div>
    }
    <figcaption class="muted">
      "A bar is a variety's average rating, less that of the standards in the same fields. A hollow bar rests on fewer than {enough_fields} fields."
      " Each figure is rounded by itself, so a lead may differ by 0.1 from the gap between the two averages under it."
    </figcaption>
  </figure>
}

view AxisKey() {
  <small class="axis-key">
    <span>"← behind"</span><b class="wide-only">"standards"</b><span>"ahead →"</span>
  </small>
}

// The rest of each half of a track is kept for the bar's label.
const longest_bar_percent = 40.0

view LeadBar(condition: Condition, tally: Tally, reach: F64) {
  <div class="cell {condition.name}">
    <span class="sr-only">"In {condition.name} fields:"</span>
    <div class="track">
      if tally.averages()?.lead is some(lead) {
        <div
          class="bar"
          class.behind={lead < 0.0}
          class.hollow={tally.fields < enough_fields}
          style.width="{(longest_bar_percent * lead.abs() / reach).round()}%"
        >
          <b>{wording.lead(lead)}</b>
        </div>
      }
    </div>
    <small class="evidence">{wording.evidence(tally)}</small>
    if tally.fields > 0 {
      <small class="times-ahead">{wording.times_ahead(tally)}</small>
    }
  </div>
}

// This is at least 2, so that small leads still look small when there are no large ones.
fn longest_lead(varieties: [ChartedVariety]) -> F64 {
  var longest = 2.0
  for variety in varieties {
    for tally in [variety.assessment.hard, variety.assessment.kind] {
      if tally.averages() is some(averages) { longest = max(longest, averages.lead.abs()) }
    }
  }

  longest
}
