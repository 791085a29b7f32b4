// What a season's fields add up to. share/verdicts.stet has the rules.
import server/backend { User }
import ../share/names
import ../share/scoring { Condition }
import ../share/verdicts { Assessment, Question }
import ./access { Entry }
import ./saved_rows
import ./state { Season, State }
import ./varieties { ListedVariety }

pub data VarietyResult { key id: Text, name: Text, assessment: Assessment }
pub data Overview { progress: Progress, varieties: List<VarietyResult> }

export query overview(user: User, db: State, season_id: Text) -> Overview {
  claim succeeds == (db.seasons.has(season_id) and saved_rows.has_results_for(db, user, season_id))

  // Each variety on trial is there exactly once, under its own name.
  claim if succeeds { result.varieties.all_distinct(variety => variety.id) }
  claim if succeeds {
    every variety in result.varieties {
      saved_rows.name_on_trial(db, season_id, variety.id) == variety.name
    }
  }

  claim every id: Text {
    if succeeds and saved_rows.name_on_trial(db, season_id, id) is not none {
      any variety in result.varieties { variety.id == id }
    }
  }

  claim if succeeds {
    saved_rows.is_progress(db, season_id, access.entries(db, user, season_id), result.progress)
  }

  claim if succeeds {
    gathered = access.entries(db, user, season_id)
    every variety in result.varieties {
      saved_rows.is_judged(db, season_id, gathered, variety.id, variety.assessment)
    }
  }

  // Nobody is told to depend on a variety that hasn't been through three hard fields.
  claim if succeeds {
    every variety in result.varieties {
      variety.assessment.verdict != :dependable
        or saved_rows.has_three_hard_fields(db, season_id, variety.id)
    }
  }

  season = access.season(db, user, season_id)
  entries = access.entries(db, user, season_id)
  on_trial = assess_on_trial(db, season_id, season, entries).map(it => VarietyResult {
    id: it.variety.id,
    name: it.variety.details.name,
    assessment: it.assessment,
  })

  // The verdicts and the counts come from `entries`, but the claims are about the saved rows. These
  // two lemmas link them.
  prove every variety in on_trial {
    variety.assessment.verdict != :dependable
      or saved_rows.has_three_hard_fields(db, season_id, variety.id)
  } by {
    saved_rows.dependable_has_three_hard_fields(
      db, season_id, entries, variety.id, variety.assessment,
    )
  }

  proof saved_rows.progress_is_as_saved(db, season_id, season, entries)
  Overview { progress: Progress(season, entries), varieties: ranked(on_trial) }
}

// The varieties that did best in hard fields come first, and a tie goes by name.
fn ranked(take on_trial: List<VarietyResult>) -> List<VarietyResult> {
  claim is_permutation(result, on_trial)

  // They're already in order of `names.key`, but that sorts a curly apostrophe as a straight one.
  // Results have always put it after the letters, and a closed season's order mustn't change.
  var in_order = on_trial
  in_order.sort_by(variety => names.key_with_apostrophes(variety.name))
  in_order.sort_with((a, b) => hard_lead(a.assessment) > hard_lead(b.assessment))
  in_order
}

// No real lead is as low as -9, so a variety with no hard fields comes last.
pub fn hard_lead(assessment: Assessment) -> F64 { assessment.hard.averages()?.lead else -9.0 }

// ## The varieties

pub data Assessed { variety: ListedVariety, assessment: Assessment }

// Has every variety but the standards, in the order of the season's list.
pub fn assess_on_trial(
  db: State,
  season_id: Str,
  season: Season,
  entries: [Entry],
) -> List<Assessed> {
  cards = entries.map(entry => entry.card)
  on_trial = varieties.in_season(db, season_id).filter(variety => not variety.is_standard)
  on_trial.map(variety => Assessed {
    variety,
    assessment: verdicts.assess(cards, question_about(season, variety.id)),
  })
}

pub fn question_about(season: Season, variety_id: Str) -> Question {
  Question { variety_id, standards: season.standards, hard_below: season.plan.hard_below }
}

// The grower of each hard field in which the variety was rated.
pub fn hard_growers(entries: [Entry], question: Question) -> List<Text> {
  claim result == entries
    .filter(entry => verdicts.was_tried(entry.card, question, :hard))
    .map(entry => entry.grower_id)

  var growers = List<Text>()
  for entry in entries {
    comparison = verdicts.compare(entry.card, question) else continue
    if comparison.yardstick.condition(question.hard_below) is :hard {
      growers.push(entry.grower_id)
    }
  }

  growers
}

// ## The fields

// How many fields there are of each kind, and how many growers the ones that count came from.
pub data Progress { hard: Int, kind: Int, uncounted: Int, growers: Int }

pub fn Progress.new(season: Season, entries: [Entry]) -> Progress {
  claim result.hard == entries.count(entry => is_judged_as(entry, season, :hard))
  claim result.kind == entries.count(entry => is_judged_as(entry, season, :kind))
  claim result.hard + result.kind + result.uncounted == entries.size
  claim result.growers
    == Set.of(
      entries
        .filter(entry => is_judged_as(entry, season, :hard) or is_judged_as(entry, season, :kind))
        .map(entry => entry.grower_id)
    ).size

  // The results never seem to rest on more growers than fields.
  claim result.growers <= result.hard + result.kind

  conditions = entries.filter_map(entry => condition_of(entry, season))
  Progress {
    hard: conditions.count(condition => condition is :hard),
    kind: conditions.count(condition => condition is :kind),
    uncounted: entries.size - conditions.size,
    growers: Set.of(counted_growers(season, entries)).size,
  }
}

// The grower of each field that counts.
pub fn counted_growers(season: Season, entries: [Entry]) -> List<Text> {
  entries.filter(entry => condition_of(entry, season) is not none).map(entry => entry.grower_id)
}

// This is none for a field that doesn't count.
fn condition_of(entry: Entry, season: Season) -> Condition? {
  scoring.yardstick_of(entry.card, season.standards)?.condition(season.plan.hard_below)
}

// ## For the claims

pub spec fn is_judged_as(entry: Entry, season: Season, condition: Condition) -> Bool {
  entry.card.get(season.standards.first) is some(first)
    and entry.card.get(season.standards.second) is some(second)
    and (first + second < 2 * season.plan.hard_below) == (condition == :hard)
}
