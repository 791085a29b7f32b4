// What several seasons' fields add up to. Each season judges its own, and share/pooling.stet has
// the rules for putting them together.
import server/backend { User }
import ../share/pooling { Judgment, Showing }
import ../share/scoring
import ../share/verdicts { Assessment, Question }
import ./access { Entry }
import ./names
import ./results { Progress }
import ./state { State }
import ./varieties

// A variety as one season's own results have it.
pub data SeasonResult { key season_id: Text, variety_id: Text, name: Text, assessment: Assessment }

// `by_season` has just the seasons that listed it, with the latest first.
pub data PooledVariety {
  key name_key: Text,
  name: Text,
  judgment: Judgment,
  by_season: List<SeasonResult>,
}

pub data Totals { progress: Progress, varieties: List<PooledVariety> }

// The varieties are grouped by verdict, and in each group the best in hard fields comes first.
pub fn add_up(latest_first: [Part]) -> Totals {
  name_keys = Set.of(latest_first.flat_map(part => part.on_trial.map(it => it.name_key)))
  var ranked = name_keys.into_list().sorted().map(name_key => pool(latest_first, name_key))
  ranked.sort_with((a, b) => comes_before(a.judgment.assessment, b.judgment.assessment))
  Totals { progress: add_progress(latest_first), varieties: ranked }
}

fn comes_before(a: Assessment, b: Assessment) -> Bool {
  if a.verdict != b.verdict { return Int(a.verdict) < Int(b.verdict) }
  results.hard_lead(a) > results.hard_lead(b)
}

fn add_progress(parts: [Part]) -> Progress {
  Progress {
    hard: parts.sum(part => part.progress.hard),
    kind: parts.sum(part => part.progress.kind),
    uncounted: parts.sum(part => part.progress.uncounted),
    growers: Set.of(parts.flat_map(part => part.growers)).size,
  }
}

fn pool(latest_first: [Part], name_key: Str) -> PooledVariety {
  listings = latest_first.filter_map(part => part.listing(name_key))
  PooledVariety {
    name_key,
    name: listings[0].result.name,
    judgment: pooling.judge(listings.map(it => Showing {
      assessment: it.result.assessment,
      hard_growers: it.hard_growers,
    })),
    by_season: listings.map(it => it.result),
  }
}

// ## One season's part
// The growers' ids in these mustn't be sent to anyone.

// `growers` has the grower of each field that counts.
pub data Part { progress: Progress, growers: List<Text>, on_trial: List<Listing> }

// `hard_growers` has the grower of each of the variety's hard fields.
pub data Listing { name_key: Text, result: SeasonResult, hard_growers: List<Text> }

pub fn part_of(db: State, user: User, season_id: Str) -> Part {
  season = access.season(db, user, season_id)
  entries = access.entries(db, user, season_id)
  cards = entries.map(entry => entry.card)
  on_trial = varieties.in_season(db, season_id).filter(variety => not variety.is_standard)
  Part {
    progress: Progress(season, entries),
    growers: entries
      .filter(entry => scoring.yardstick_of(entry.card, season.standards) is not none)
      .map(entry => entry.grower_id),
    on_trial: on_trial.map(variety => {
      (name, question) = (variety.details.name, results.question_about(season, variety.id))
      assessment = verdicts.assess(cards, question)
      Listing {
        name_key: names.key(name),
        result: SeasonResult { season_id, variety_id: variety.id, name, assessment },
        hard_growers: hard_growers(entries, question),
      }
    }),
  }
}

fn hard_growers(entries: [Entry], question: Question) -> List<Text> {
  entries.filter_map(entry => {
    yardstick = (try verdicts.compare(entry.card, question)).yardstick
    if yardstick.condition(question.hard_below) is :hard {
      some(copy entry.grower_id)
    } else {
      none
    }
  })
}

// An early release let a season list two names that look alike. Just the first is taken, or a
// field would count twice.
fn Part.listing(self, name_key: Str) -> Listing? {
  @on_trial.first_where(it => it.name_key == name_key)
}
