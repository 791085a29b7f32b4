// What the screens of a season's results share with those of a record.
import ../../share/scoring { Condition }
import ../../share/verdicts { Assessment, Tally }
import ../../src/results { Progress }
import ./badges { VerdictLabel }
import ./wording

pub view Counts(progress: Progress) {
  <dl class="stats">
    <div class="hard"><dt>"Hard fields"</dt><dd>"{progress.hard}"</dd></div>
    <div class="kind"><dt>"Kind fields"</dt><dd>"{progress.kind}"</dd></div>
    <div><dt>"Not counted"</dt><dd>"{progress.uncounted}"</dd></div>
    <div><dt>"Growers"</dt><dd>"{progress.growers}"</dd></div>
  </dl>
}

// `remarks` are sentences that follow the reason for the verdict.
pub view VerdictHeading(assessment: Assessment, remarks: List<Text> = []) {
  <hgroup>
    <h2><VerdictLabel verdict={assessment.verdict}/></h2>
    <p class="reason">
      {wording.verdict_reason(assessment.verdict)}
      if wording.lack(assessment) is some(lack) { " {lack}" }
      for remark in remarks { " {remark}" }
    </p>
  </hgroup>
}

pub view Leads(assessment: Assessment) {
  <dl class="stats">
    <Lead condition={:hard} tally={assessment.hard}/>
    <Lead condition={:kind} tally={assessment.kind}/>
  </dl>
}

view Lead(condition: Condition, tally: Tally) {
  <div class={condition.name}>
    <dt>"Lead in {condition.name} fields"</dt>
    <dd>
      if tally.averages() is some(averages) { {wording.lead(averages.lead)} } else { "–" }
    </dd>
    <dd>{wording.evidence(tally)}</dd>
    if tally.fields > 0 { <dd class="times-ahead">{wording.times_ahead(tally)}</dd> }
  </div>
}
