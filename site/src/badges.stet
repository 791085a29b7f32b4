// How the screens name a kind of field, a verdict and the state of a season.
import icons { Icon }
import locale
import ../../share/verdicts { Verdict }
import ./field_status { Status }
import ./wording

pub view StatusBadge(status: Status) {
  <span class="badge {status.name}">
    if status is :hard { <Icon name={icons.mountain}/> }
    if status is :kind { <Icon name={icons.droplets}/> }
    {status.label}
  </span>
}

pub view SeasonStatus(closed_at: Moment?) {
  if closed_at is some(moment) {
    <span class="badge">
      <Icon name={icons.lock}/>
      "Closed"
      if locale.local_date(moment) is some(day) { " {locale.date(day)}" }
    </span>
  } else {
    <span class="badge success">"Open"</span>
  }
}

pub view VerdictLabel(verdict: Verdict) {
  <span class="verdict {verdict.name}">
    match verdict {
      :proven => <Icon name={icons.award}/>
      :dependable => <Icon name={icons.shield_check}/>
      :hit_and_miss => <Icon name={icons.dices}/>
      :needs_good_year => <Icon name={icons.cloud_sun}/>
      :no_better => <Icon name={icons.circle_minus}/>
      :too_early => <Icon name={icons.hourglass}/>
    }
    {wording.verdict_title(verdict)}
  </span>
}

// Why a dependable variety isn't proven.
pub view Misses(misses: List<Text>) {
  if not misses.is_empty() {
    <div class="misses muted">
      "Not proven, since:"
      <ul>
        for miss in misses { <li>{miss}</li> }
      </ul>
    </div>
  }
}
