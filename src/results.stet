// What a season's fields add up to. share/verdicts.stet has the rules.
import ../share/scoring
import ./access { Entry }
import ./state { Season }

// How many fields there are of each kind, and how many growers they came from.
pub data Progress { hard: Int, kind: Int, uncounted: Int, growers: Int }

pub fn Progress.new(season: Season, entries: [Entry]) -> Progress {
  conditions = entries.filter_map(entry => {
    scoring.yardstick_of(entry.card, season.standards)?.condition(season.plan.hard_below)
  })

  Progress {
    hard: conditions.count(condition => condition is :hard),
    kind: conditions.count(condition => condition is :kind),
    uncounted: entries.size - conditions.size,
    growers: count_growers(entries),
  }
}

fn count_growers(entries: [Entry]) -> Int { Set.of(entries.map(entry => entry.grower_id)).size }
