// Whether a field counts, and as which kind.
import ../../share/scoring { Condition }

pub table Status | label: Str {
  hard           | "Hard field"
  kind           | "Kind field"
  unfinished     | "Not counted"
  set_aside      | "Set aside"
}

pub fn Status.of(condition: Condition?) -> Status {
  match condition {
    some(:hard) => :hard
    some(:kind) => :kind
    none => :unfinished
  }
}
