// What several seasons' fields add up to. Each season judges its own, and share/pooling.stet has
// the rules for putting them together.
import server/backend { User }
import ../share/names
import ../share/pooling { Judgment, Showing }
import ../share/scoring { Condition, Scorecard }
import ../share/verdicts { Assessment, Question }
import ./access { Entry }
import ./on_record
import ./renaming { Family, Rename }
import ./results { Progress }
import ./state { Season, State }
import ./varieties

// A variety as one season's own results have it.
pub data SeasonResult {
  season_id: Text,
  key variety_id: Text,
  name: Text,
  name_key: Text,
  assessment: Assessment,
}

// `family` has the keys of all its names. `by_season` has just the seasons that listed it, with the
// latest first, each once for every one of those names that it listed.
pub data PooledVariety {
  key name_key: Text,
  name: Text,
  family: Family,
  judgment: Judgment,
  by_season: List<SeasonResult>,
}

pub data Totals { progress: Progress, varieties: List<PooledVariety> }

// The varieties are grouped by verdict, and in each group the best in hard fields comes first.
pub fn add_up(latest_first: [Part]) -> Totals {
  claim is_total(latest_first, result)

  Totals { progress: add_progress(latest_first), varieties: ranked(pool_each(latest_first)) }
}

fn pool_each(latest_first: [Part]) -> List<PooledVariety> {
  claim are_varieties(latest_first, result)

  listed = name_keys(latest_first)
  renames = renames_in(latest_first, listed)
  by_name = latest_first.map(part => part.by_name())
  families = renaming.families(listed, renames)
  pooled = families.map(family => pool(latest_first, by_name, newest_first(family, renames)))
  prove every name in listed { pooled.count(variety => variety.family.has(name)) == 1 } by {
    counts_agree(pooled, families, name)
  }

  pooled
}

fn ranked(take pooled: List<PooledVariety>) -> List<PooledVariety> {
  claim is_permutation(result, pooled)

  var in_order = pooled
  in_order.sort_by(variety => variety.name_key[..])
  in_order.sort_with((a, b) => comes_before(a.judgment.assessment, b.judgment.assessment))
  in_order
}

fn name_keys(parts: [Part]) -> List<Text> {
  claim result.all_distinct(name_key => name_key)
  claim every name: Text { result.has(name) == was_on_trial(parts, name) }

  Set.of(parts.flat_map(part => part.on_trial.map(it => it.result.name_key))).into_list()
}

// A former name that wasn't on trial is left out, or it would join two varieties that both gave it.
fn renames_in(parts: [Part], listed: [Text]) -> List<Rename> {
  proved require every name: Text { listed.has(name) == was_on_trial(parts, name) }
  claim result == renames_given(parts)

  on_trial = Set.of(listed)
  parts
    .flat_map(part => part.on_trial.filter_map(it => it.rename()))
    .filter(rename => on_trial.has(rename.former))
}

fn comes_before(a: Assessment, b: Assessment) -> Bool {
  if a.verdict != b.verdict { return Int(a.verdict) < Int(b.verdict) }
  results.hard_lead(a) > results.hard_lead(b)
}

fn add_progress(parts: [Part]) -> Progress {
  Progress {
    hard: parts.sum(part => part.progress.hard),
    kind: parts.sum(part => part.progress.kind),
    uncounted: parts.sum(part => part.progress.uncounted),
    growers: Set.of(parts.flat_map(part => part.growers)).size,
  }
}

// Where a season lists a new name beside the old one, the new one leads.
fn newest_first(family: Family, renames: [Rename]) -> Family {
  proved require renaming.is_family(renames, family)
  claim renaming.is_family(renames, result)
  claim every name: Text { result.has(name) == family.has(name) }

  family.sorted_by(name => (renames.any(rename => rename.former == name), name[..]))
}

fn pool(latest_first: [Part], by_name: [Map<Text, Listing>], family: Family) -> PooledVariety {
  proved require by_name.size == latest_first.size
    and every at, part in latest_first { is_by_name(part, by_name[at]) }
  claim result.family == family and is_pooled(latest_first, result)

  // One season proves nothing, however many names it listed.
  claim if latest_first.size <= 1 { result.judgment.assessment.verdict != :proven }

  var by_season = List<SeasonResult>(), showings = List<Showing>()
  for at, part in latest_first {
    invariant by_season
      == latest_first[..at].flat_map(it => listed_as(it, family).map(own => own.result))
    invariant showings == latest_first[..at].filter_map(it => it.showing(listed_as(it, family)))

    listings = family.filter_map(name => by_name[at].get(name))
    prove listings == listed_as(part, family)
    by_season.append(listings.map(it => it.result))
    if part.showing(listings) is some(showing) { showings.push(showing) }
  }

  PooledVariety {
    name_key: by_season[0].name_key,
    name: by_season[0].name,
    family,
    judgment: pooling.judge(showings),
    by_season,
  }
}

// ## One season's part
// The growers' ids in these mustn't be sent to anyone.

// `growers` has the grower of each field that counts.
pub data Part {
  season: Season,
  entries: List<Entry>,
  progress: Progress,
  growers: List<Text>,
  on_trial: List<Listing>,
}

// `hard_growers` has the grower of each of the variety's hard fields.
pub data Listing { result: SeasonResult, former_key: Text?, hard_growers: List<Text> }

fn Listing.rename(self) -> Rename? { Rename { name: @result.name_key, former: try @former_key } }

pub fn part_of(db: State, user: User, season_id: Str) -> Part {
  claim succeeds == (db.seasons.has(season_id) and on_record.has_results_for(db, user, season_id))
  claim if succeeds {
    on_record.is_part(db, season_id, access.entries(db, user, season_id), result)
  }

  season = access.season(db, user, season_id)
  entries = access.entries(db, user, season_id)
  counted = entries.filter(entry => scoring.yardstick_of(entry.card, season.standards) is not none)
  proof on_record.progress_is_on_record(db, season_id, season, entries)
  prove every entry in entries {
    (on_record.condition_of(db, season_id, entry.field_id) is not none)
      == (scoring.yardstick_of(entry.card, season.standards) is not none)
  }

  Part {
    progress: Progress(season, entries),
    growers: counted.map(entry => entry.grower_id),
    on_trial: listings_in(db, season_id, season, entries),
    season,
    entries,
  }
}

fn listings_in(db: State, season_id: Str, season: Season, entries: [Entry]) -> List<Listing> {
  proved require db.seasons.row(season_id) == season
    and on_record.are_entries(db, season_id, entries)
  claim on_record.are_listings(db, season_id, entries, result)

  cards = entries.map(entry => entry.card)
  on_trial = varieties.in_season(db, season_id).filter(variety => not variety.is_standard)
  listings = on_trial.map(variety => {
    (name, question) = (variety.details.name, results.question_about(season, variety.id))
    assessment = verdicts.assess(cards, question)
    Listing {
      result: SeasonResult {
        season_id,
        variety_id: variety.id,
        name,
        name_key: names.key(name),
        assessment,
      },
      former_key: variety.details.former_name.map(former => names.key(former)),
      hard_growers: hard_growers(entries, question),
    }
  })

  prove every listing in listings {
    listing.hard_growers
      == on_record.hard_growers(db, season_id, entries, listing.result.variety_id)
  } by {
    on_record.hard_fields_are_on_record(
      db,
      season_id,
      entries,
      results.question_about(season, listing.result.variety_id),
    )
  }

  listings
}

fn hard_growers(entries: [Entry], question: Question) -> List<Text> {
  claim result == entries
    .filter(entry => verdicts.was_tried(entry.card, question, :hard))
    .map(entry => entry.grower_id)

  var growers = List<Text>()
  for entry in entries {
    comparison = verdicts.compare(entry.card, question) else continue
    if comparison.yardstick.condition(question.hard_below) is :hard {
      growers.push(entry.grower_id)
    }
  }

  growers
}

// Earlier releases let a season list two names that look alike. Just the first is taken, or a
// field would count twice.
fn Part.by_name(self) -> Map<Text, Listing> {
  claim is_by_name(self, result)

  var found = Map<Text, Listing>()
  for listing in @on_trial {
    if not found.has(listing.result.name_key) { found[listing.result.name_key] = listing }
  }

  found
}

// How a variety did in this season, under all the names that it's listed by.
fn Part.showing(self, listings: [Listing]) -> Showing? {
  claim (result is none) == listings.is_empty()
  claim if listings is [only] {
    result == Showing { assessment: only.result.assessment, hard_growers: only.hard_growers }
  }

  claim if listings.size > 1 {
    result == @showing_as_one(listings.map(it => it.result.variety_id))
  }

  match listings {
    [] => none
    [only] => Showing { assessment: only.result.assessment, hard_growers: only.hard_growers }
    else => @showing_as_one(listings.map(it => it.result.variety_id))
  }
}

fn Part.showing_as_one(self, ids: [Text]) -> Showing {
  spec asked = results.question_about(@season, ids[0])
  spec hard = @entries.filter(entry => was_tried_as_any(entry, @season, ids, :hard))
  spec kind = @entries.filter(entry => was_tried_as_any(entry, @season, ids, :kind))

  require ids.size > 0
  claim result.assessment
    == verdicts.assess(@entries.map(entry => as_one(entry.card, ids, asked)), asked)

  // No field is lost, and none counts twice, however many of the names were rated there.
  claim result.assessment.hard.fields == hard.size and result.assessment.kind.fields == kind.size
  claim result.hard_growers == hard.map(entry => entry.grower_id)

  question = results.question_about(@season, ids[0])
  entries = @entries.map(entry => Entry { ..entry, card: as_one(entry.card, ids, question) })
  prove every at, entry in @entries {
    card = entries[at].card
    verdicts.was_tried(card, question, :hard) == was_tried_as_any(entry, @season, ids, :hard)
      and verdicts.was_tried(card, question, :kind) == was_tried_as_any(entry, @season, ids, :kind)
  }

  prove entries.count(entry => verdicts.was_tried(entry.card, question, :hard)) == hard.size
  proof growers_agree(
    entries,
    @entries,
    it => verdicts.was_tried(it.card, question, :hard),
    it => was_tried_as_any(it, @season, ids, :hard),
  )
  prove entries.count(entry => verdicts.was_tried(entry.card, question, :kind)) == kind.size

  Showing {
    assessment: verdicts.assess(entries.map(entry => entry.card), question),
    hard_growers: hard_growers(entries, question),
  }
}

// The card as if `ids` were all the variety in question. A field can only count once, so one that
// has several of them gives its lowest rating.
fn as_one(card: Scorecard, ids: [Text], question: Question) -> Scorecard {
  require not question.standards.has(question.variety_id)
  claim result.get(question.standards.first) == card.get(question.standards.first)
  claim result.get(question.standards.second) == card.get(question.standards.second)
  claim if result.get(question.variety_id) is some(lowest) {
    (any id in ids { card.get(id) == lowest })
      and every id in ids { (card.get(id) else lowest) >= lowest }
  } else {
    every id in ids { not card.has(id) }
  }

  var merged: Scorecard = Map()
  if card.get(question.standards.first) is some(first) { merged[question.standards.first] = first }
  if card.get(question.standards.second) is some(second) {
    merged[question.standards.second] = second
  }

  if ids.filter_map(id => card.get(id)).min() is some(lowest) {
    merged[question.variety_id] = lowest
  }

  merged
}

// ## For the claims

// Each season's fields are added once, each grower is counted once, and each variety that any of
// them had on trial is there once.
pub spec fn is_total(parts: [Part], found: Totals) -> Bool {
  found.progress.hard == parts.sum(part => part.progress.hard)
    and found.progress.kind == parts.sum(part => part.progress.kind)
    and found.progress.uncounted == parts.sum(part => part.progress.uncounted)
    and found.progress.growers == Set.of(parts.flat_map(part => part.growers)).size
    and are_varieties(parts, found.varieties)
}

spec fn are_varieties(parts: [Part], found: [PooledVariety]) -> Bool {
  (every variety in found {
    is_pooled(parts, variety) and renaming.is_family(renames_given(parts), variety.family)
  })
    and every name: Text {
      if was_on_trial(parts, name) { found.count(variety => variety.family.has(name)) == 1 }
    }
}

// The former names that those seasons give, if one of them had that name on trial.
spec fn renames_given(parts: [Part]) -> List<Rename> {
  parts
    .flat_map(part => part.on_trial.filter_map(it => {
      it.former_key.map(former => Rename { name: it.result.name_key, former })
    }))
    .filter(rename => was_on_trial(parts, rename.former))
}

spec fn was_on_trial(parts: [Part], name: Str) -> Bool {
  any part in parts {
    any listing in part.on_trial { listing.result.name_key == name }
  }
}

// `judge` and `showing` have claims of their own, which say what every part of their answers is.
spec fn is_pooled(parts: [Part], found: PooledVariety) -> Bool {
  family = found.family
  showings = parts.filter_map(part => part.showing(listed_as(part, family)))
  found.by_season == parts.flat_map(part => listed_as(part, family).map(it => it.result))
    and found.by_season.first()?.name == found.name
    and found.by_season.first()?.name_key == found.name_key
    and found.judgment == pooling.judge(showings)
}

spec fn listed_as(part: Part, family: [Text]) -> List<Listing> {
  family.filter_map(name => part.on_trial.first_where(it => it.result.name_key == name))
}

spec fn is_by_name(part: Part, found: Map<Text, Listing>) -> Bool {
  every name: Text {
    found.get(name) == part.on_trial.first_where(it => it.result.name_key == name)
  }
}

spec fn was_tried_as_any(entry: Entry, season: Season, ids: [Text], condition: Condition) -> Bool {
  results.is_judged_as(entry, season, condition) and any id in ids { entry.card.has(id) }
}

proof fn counts_agree(pooled: [PooledVariety], families: [Family], name: Str) {
  require pooled.size == families.size
  require every at, family in families { pooled[at].family.has(name) == family.has(name) }
  claim pooled.count(it => it.family.has(name)) == families.count(it => it.has(name))

  if pooled.size > 0 { counts_agree(pooled[1..], families[1..], name) }
}

proof fn growers_agree(a: [Entry], b: [Entry], in_a: fn(Entry) -> Bool, in_b: fn(Entry) -> Bool) {
  require a.size == b.size
  require every at, entry in a {
    entry.grower_id == b[at].grower_id and in_a(entry) == in_b(b[at])
  }

  claim a.filter(in_a).map(it => it.grower_id) == b.filter(in_b).map(it => it.grower_id)

  if a.size > 0 { growers_agree(a[..a.size - 1], b[..b.size - 1], in_a, in_b) }
}
