// What several seasons' fields add up to. Each season judges its own, and share/pooling.stet has
// the rules for putting them together.
import server/backend { User }
import ../share/pooling { Judgment, Showing }
import ../share/scoring
import ../share/verdicts { Assessment, Question }
import ./access { Entry }
import ./names
import ./on_record
import ./results { Progress }
import ./state { Season, State }
import ./varieties

// A variety as one season's own results have it.
pub data SeasonResult { key season_id: Text, variety_id: Text, name: Text, assessment: Assessment }

// `by_season` has just the seasons that listed it, with the latest first.
pub data PooledVariety {
  key name_key: Text,
  name: Text,
  judgment: Judgment,
  by_season: List<SeasonResult>,
}

pub data Totals { progress: Progress, varieties: List<PooledVariety> }

// The varieties are grouped by verdict, and in each group the best in hard fields comes first.
pub fn add_up(latest_first: [Part]) -> Totals {
  claim is_total(latest_first, result)

  var ranked = name_keys(latest_first).sorted().map(name_key => pool(latest_first, name_key))
  ranked.sort_with((a, b) => comes_before(a.judgment.assessment, b.judgment.assessment))
  Totals { progress: add_progress(latest_first), varieties: ranked }
}

fn name_keys(parts: [Part]) -> List<Text> {
  claim result.all_distinct(name_key => name_key)
  claim every part in parts {
    every listing in part.on_trial { result.has(listing.name_key) }
  }

  Set.of(parts.flat_map(part => part.on_trial.map(it => it.name_key))).into_list()
}

fn comes_before(a: Assessment, b: Assessment) -> Bool {
  if a.verdict != b.verdict { return Int(a.verdict) < Int(b.verdict) }
  results.hard_lead(a) > results.hard_lead(b)
}

fn add_progress(parts: [Part]) -> Progress {
  Progress {
    hard: parts.sum(part => part.progress.hard),
    kind: parts.sum(part => part.progress.kind),
    uncounted: parts.sum(part => part.progress.uncounted),
    growers: Set.of(parts.flat_map(part => part.growers)).size,
  }
}

fn pool(latest_first: [Part], name_key: Str) -> PooledVariety {
  claim result.name_key == name_key and is_pooled(latest_first, result)

  listings = latest_first.filter_map(part => part.listing(name_key))
  PooledVariety {
    name_key,
    name: listings[0].result.name,
    judgment: pooling.judge(listings.map(it => Showing {
      assessment: it.result.assessment,
      hard_growers: it.hard_growers,
    })),
    by_season: listings.map(it => it.result),
  }
}

// ## One season's part
// The growers' ids in these mustn't be sent to anyone.

// `growers` has the grower of each field that counts.
pub data Part { progress: Progress, growers: List<Text>, on_trial: List<Listing> }

// `hard_growers` has the grower of each of the variety's hard fields.
pub data Listing { name_key: Text, result: SeasonResult, hard_growers: List<Text> }

pub fn part_of(db: State, user: User, season_id: Str) -> Part {
  claim succeeds == (db.seasons.has(season_id) and on_record.has_results_for(db, user, season_id))
  claim if succeeds {
    on_record.is_part(db, season_id, access.entries(db, user, season_id), result)
  }

  season = access.season(db, user, season_id)
  entries = access.entries(db, user, season_id)
  counted = entries.filter(entry => scoring.yardstick_of(entry.card, season.standards) is not none)
  proof on_record.progress_is_on_record(db, season_id, season, entries)
  prove every entry in entries {
    (on_record.condition_of(db, season_id, entry.field_id) is not none)
      == (scoring.yardstick_of(entry.card, season.standards) is not none)
  }

  Part {
    progress: Progress(season, entries),
    growers: counted.map(entry => entry.grower_id),
    on_trial: listings_in(db, season_id, season, entries),
  }
}

fn listings_in(db: State, season_id: Str, season: Season, entries: [Entry]) -> List<Listing> {
  proved require db.seasons.row(season_id) == season
    and on_record.are_entries(db, season_id, entries)
  claim on_record.are_listings(db, season_id, entries, result)

  cards = entries.map(entry => entry.card)
  on_trial = varieties.in_season(db, season_id).filter(variety => not variety.is_standard)
  listings = on_trial.map(variety => {
    (name, question) = (variety.details.name, results.question_about(season, variety.id))
    assessment = verdicts.assess(cards, question)
    Listing {
      name_key: names.key(name),
      result: SeasonResult { season_id, variety_id: variety.id, name, assessment },
      hard_growers: hard_growers(entries, question),
    }
  })

  prove every listing in listings {
    listing.hard_growers
      == on_record.hard_growers(db, season_id, entries, listing.result.variety_id)
  } by {
    on_record.hard_fields_are_on_record(
      db,
      season_id,
      entries,
      results.question_about(season, listing.result.variety_id),
    )
  }

  listings
}

fn hard_growers(entries: [Entry], question: Question) -> List<Text> {
  claim result == entries
    .filter(entry => verdicts.was_tried(entry.card, question, :hard))
    .map(entry => entry.grower_id)

  var growers = List<Text>()
  for entry in entries {
    comparison = verdicts.compare(entry.card, question) else continue
    if comparison.yardstick.condition(question.hard_below) is :hard {
      growers.push(entry.grower_id)
    }
  }

  growers
}

// An early release let a season list two names that look alike. Just the first is taken, or a
// field would count twice.
fn Part.listing(self, name_key: Str) -> Listing? {
  @on_trial.first_where(it => it.name_key == name_key)
}

// ## For the claims

// Each season's fields are added once, each grower is counted once, and each variety that any of
// them had on trial is there once.
pub spec fn is_total(parts: [Part], found: Totals) -> Bool {
  found.progress.hard == parts.sum(part => part.progress.hard)
    and found.progress.kind == parts.sum(part => part.progress.kind)
    and found.progress.uncounted == parts.sum(part => part.progress.uncounted)
    and found.progress.growers == Set.of(parts.flat_map(part => part.growers)).size
    and found.varieties.all_distinct(variety => variety.name_key)
    and (every variety in found.varieties { is_pooled(parts, variety) })
    and every part in parts {
      every listing in part.on_trial {
        any variety in found.varieties { variety.name_key == listing.name_key }
      }
    }
}

// `judge` has claims of its own, which say what every part of its answer is.
spec fn is_pooled(parts: [Part], found: PooledVariety) -> Bool {
  listings =
    parts.filter_map(part => part.on_trial.first_where(it => it.name_key == found.name_key))
  showings =
    listings.map(it => Showing { assessment: it.result.assessment, hard_growers: it.hard_growers })
  listings.first()?.result.name == found.name
    and found.by_season == listings.map(it => it.result)
    and found.judgment == pooling.judge(showings)
}
