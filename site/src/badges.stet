// How the screens name a kind of field, and the state of a season.
import icons { Icon }
import locale
import ../../share/scoring { Condition }

pub view ConditionBadge(condition: Condition?) {
  match condition {
    some(:hard) => <span class="badge condition hard">
      <Icon name={icons.mountain}/>"Hard field"
    </span>
    some(:kind) => <span class="badge condition kind">
      <Icon name={icons.droplets}/>"Kind field"
    </span>
    none => <span class="badge">"Not counted"</span>
  }
}

pub view SeasonStatus(closed_at: Moment?) {
  if closed_at is some(moment) {
    <span class="badge">
      <Icon name={icons.lock}/>
      "Closed"
      if locale.local_date(moment) is some(day) { " {locale.date(day)}" }
    </span>
  } else {
    <span class="badge success">"Open"</span>
  }
}
