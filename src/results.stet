// What a season's fields add up to. share/verdicts.stet has the rules.
import server/backend { User }
import ../share/names
import ../share/scoring { Condition }
import ../share/verdicts { Assessment, Question }
import ./access { Entry }
import ./on_record
import ./state { Season, State }
import ./varieties

pub data VarietyResult { key id: Text, name: Text, assessment: Assessment }
pub data Overview { progress: Progress, varieties: List<VarietyResult> }

// The varieties that did best in hard fields come first.
export query overview(user: User, db: State, season_id: Text) -> Overview {
  claim succeeds == (db.seasons.has(season_id) and on_record.has_results_for(db, user, season_id))

  // Each variety on trial is there exactly once, under its own name.
  claim if succeeds { result.varieties.all_distinct(variety => variety.id) }
  claim if succeeds {
    every variety in result.varieties {
      on_record.name_on_trial(db, season_id, variety.id) == variety.name
    }
  }

  claim every id: Text {
    if succeeds and on_record.name_on_trial(db, season_id, id) is not none {
      any variety in result.varieties { variety.id == id }
    }
  }

  claim if succeeds {
    on_record.is_progress(db, season_id, access.entries(db, user, season_id), result.progress)
  }

  claim if succeeds {
    gathered = access.entries(db, user, season_id)
    every variety in result.varieties {
      on_record.is_judged(db, season_id, gathered, variety.id, variety.assessment)
    }
  }

  // Nobody is told to depend on a variety that hasn't been through three hard fields.
  claim if succeeds {
    every variety in result.varieties {
      variety.assessment.verdict != :dependable
        or on_record.has_three_hard_fields(db, season_id, variety.id)
    }
  }

  season = access.season(db, user, season_id)
  entries = access.entries(db, user, season_id)
  cards = entries.map(entry => entry.card)
  on_trial = varieties.in_season(db, season_id).filter(variety => not variety.is_standard)
  var ranked = on_trial.map(variety => VarietyResult {
    id: variety.id,
    name: variety.details.name,
    assessment: verdicts.assess(cards, question_about(season, variety.id)),
  })

  ranked.sort_by(variety => names.key_with_apostrophes(variety.name))
  prove ranked.all_distinct(variety => variety.id)
  prove every listed in on_trial {
    any variety in ranked { variety.id == listed.id }
  }

  ranked.sort_with((a, b) => hard_lead(a.assessment) > hard_lead(b.assessment))
  prove every variety in ranked {
    variety.assessment.verdict != :dependable
      or on_record.has_three_hard_fields(db, season_id, variety.id)
  } by {
    on_record.dependable_has_three_hard_fields(
      db, season_id, entries, variety.id, variety.assessment,
    )
  }

  proof on_record.progress_is_on_record(db, season_id, season, entries)
  Overview { progress: Progress(season, entries), varieties: ranked }
}

// No real lead is as low as -9, so a variety with no hard fields comes last.
pub fn hard_lead(assessment: Assessment) -> F64 { assessment.hard.averages()?.lead else -9.0 }

pub fn question_about(season: Season, variety_id: Str) -> Question {
  Question { variety_id, standards: season.standards, hard_below: season.plan.hard_below }
}

// How many fields there are of each kind, and how many growers the ones that count came from.
pub data Progress { hard: Int, kind: Int, uncounted: Int, growers: Int }

pub fn Progress.new(season: Season, entries: [Entry]) -> Progress {
  claim result.hard == entries.count(entry => is_judged_as(entry, season, :hard))
  claim result.kind == entries.count(entry => is_judged_as(entry, season, :kind))
  claim result.hard + result.kind + result.uncounted == entries.size
  claim result.growers
    == Set.of(
      entries
        .filter(entry => is_judged_as(entry, season, :hard) or is_judged_as(entry, season, :kind))
        .map(entry => entry.grower_id)
    ).size

  // The results never seem to rest on more growers than fields.
  claim result.growers <= result.hard + result.kind

  conditions = entries.filter_map(entry => {
    scoring.yardstick_of(entry.card, season.standards)?.condition(season.plan.hard_below)
  })

  Progress {
    hard: conditions.count(condition => condition is :hard),
    kind: conditions.count(condition => condition is :kind),
    uncounted: entries.size - conditions.size,
    growers: count_growers(
      entries.filter(entry => scoring.yardstick_of(entry.card, season.standards) is not none)
    ),
  }
}

fn count_growers(entries: [Entry]) -> Int { Set.of(entries.map(entry => entry.grower_id)).size }

pub spec fn is_judged_as(entry: Entry, season: Season, condition: Condition) -> Bool {
  entry.card.get(season.standards.first) is some(first)
    and entry.card.get(season.standards.second) is some(second)
    and (first + second < 2 * season.plan.hard_below) == (condition == :hard)
}
