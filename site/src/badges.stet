// How the screens name a kind of field.
import icons { Icon }
import ../../share/scoring { Condition }

pub view ConditionBadge(condition: Condition?) {
  match condition {
    some(:hard) => <span class="badge condition hard">
      <Icon name={icons.mountain}/>"Hard field"
    </span>
    some(:kind) => <span class="badge condition kind">
      <Icon name={icons.droplets}/>"Kind field"
    </span>
    none => <span class="badge">"Not counted"</span>
  }
}
