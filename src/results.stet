// What a season's fields add up to. share/verdicts.stet has the rules.
import server/backend { User }
import ../share/scoring
import ../share/verdicts { Assessment, Question }
import ./access { Entry }
import ./state { Season, State }
import ./varieties

pub data VarietyResult { key id: Text, name: Text, assessment: Assessment }
pub data Overview { progress: Progress, varieties: List<VarietyResult> }

// The varieties that did best in hard fields come first.
export query overview(user: User, db: State, season_id: Text) -> Overview {
  season = access.season(db, user, season_id)
  entries = access.entries(db, user, season_id)
  cards = entries.map(entry => entry.card)
  on_trial = varieties.in_season(db, season_id).filter(variety => not variety.is_standard)
  var ranked = on_trial.map(variety => VarietyResult {
    id: variety.id,
    name: variety.details.name,
    assessment: verdicts.assess(cards, question_about(season, variety.id)),
  })

  ranked.sort_with((a, b) => hard_lead(a) > hard_lead(b))
  Overview { progress: Progress(season, entries), varieties: ranked }
}

// No real lead is as low as -9, so a variety with no hard fields comes last.
fn hard_lead(variety: VarietyResult) -> F64 { variety.assessment.hard.averages()?.lead else -9.0 }

pub fn question_about(season: Season, variety_id: Str) -> Question {
  Question { variety_id, standards: season.standards, hard_below: season.plan.hard_below }
}

// How many fields there are of each kind, and how many growers they came from.
pub data Progress { hard: Int, kind: Int, uncounted: Int, growers: Int }

pub fn Progress.new(season: Season, entries: [Entry]) -> Progress {
  conditions = entries.filter_map(entry => {
    scoring.yardstick_of(entry.card, season.standards)?.condition(season.plan.hard_below)
  })

  Progress {
    hard: conditions.count(condition => condition is :hard),
    kind: conditions.count(condition => condition is :kind),
    uncounted: entries.size - conditions.size,
    growers: count_growers(entries),
  }
}

fn count_growers(entries: [Entry]) -> Int { Set.of(entries.map(entry => entry.grower_id)).size }
