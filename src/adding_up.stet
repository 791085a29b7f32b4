// Adds up a record's seasons, and ranks its varieties. src/season_part.stet reads each season, and
// share/pooling.stet has the rules for judging a variety on several.
import ../share/pooling { Judgment, Showing }
import ../share/verdicts { Assessment }
import ./names_as_one
import ./renaming { Family, Rename }
import ./results { Progress }
import ./season_part { Listing, Part, SeasonResult }

// `family` has the keys of all its names. `by_season` has just the seasons that listed it, with the
// latest first, each once for every one of those names that it listed.
pub data PooledVariety {
  key name_key: Text,
  name: Text,
  family: Family,
  judgment: Judgment,
  by_season: List<SeasonResult>,
}

pub data Totals { progress: Progress, varieties: List<PooledVariety> }

pub fn totals_of(latest_first: [Part]) -> Totals {
  claim is_total(latest_first, result)

  Totals { progress: total_progress(latest_first), varieties: ranked(find_varieties(latest_first)) }
}

fn total_progress(parts: [Part]) -> Progress {
  Progress {
    hard: parts.sum(part => part.progress.hard),
    kind: parts.sum(part => part.progress.kind),
    uncounted: parts.sum(part => part.progress.uncounted),
    growers: Set.of(parts.flat_map(part => part.growers)).size,
  }
}

// ## The varieties

// There's one for each family of names.
fn find_varieties(latest_first: [Part]) -> List<PooledVariety> {
  claim are_varieties(latest_first, result)

  listed = name_keys(latest_first)
  renames = renames_in(latest_first, listed)
  by_name = latest_first.map(part => part.by_name())
  families = renaming.families(listed, renames)
  pooled =
    families.map(family => judge_family(latest_first, by_name, newest_first(family, renames)))
  prove every name in listed { pooled.count(variety => variety.family.has(name)) == 1 } by {
    counts_agree(pooled, families, name)
  }

  pooled
}

fn name_keys(parts: [Part]) -> List<Text> {
  claim result.all_distinct(name_key => name_key)
  claim every name: Text { result.has(name) == was_on_trial(parts, name) }

  Set.of(parts.flat_map(part => part.on_trial.map(it => it.result.name_key))).into_list()
}

// A former name that wasn't on trial is left out, or it would join two varieties that both gave it.
fn renames_in(parts: [Part], listed: [Text]) -> List<Rename> {
  proved require every name: Text { listed.has(name) == was_on_trial(parts, name) }
  claim result == renames_given(parts)

  on_trial = Set.of(listed)
  parts
    .flat_map(part => part.on_trial.filter_map(it => it.rename()))
    .filter(rename => on_trial.has(rename.former))
}

// Where a season lists a new name beside the old one, the new one leads.
fn newest_first(family: Family, renames: [Rename]) -> Family {
  proved require renaming.is_family(renames, family)
  claim renaming.is_family(renames, result)
  claim every name: Text { result.has(name) == family.has(name) }

  family.sorted_by(name => (renames.any(rename => rename.former == name), name[..]))
}

// `by_name` has each part's listings, so that they're only indexed once for all the families.
fn judge_family(
  latest_first: [Part],
  by_name: [Map<Text, Listing>],
  family: Family,
) -> PooledVariety {
  proved require by_name.size == latest_first.size
    and every at, part in latest_first { season_part.is_by_name(part, by_name[at]) }
  claim result.family == family and is_pooled(latest_first, result)

  // One season proves nothing, however many names it listed.
  claim if latest_first.size <= 1 { result.judgment.assessment.verdict != :proven }

  var by_season = List<SeasonResult>(), showings = List<Showing>()
  for at, part in latest_first {
    invariant by_season
      == latest_first[..at].flat_map(it => listed_as(it, family).map(own => own.result))
    invariant showings
      == latest_first[..at].filter_map(it => names_as_one.showing(it, listed_as(it, family)))

    listings = family.filter_map(name => by_name[at].get(name))
    prove listings == listed_as(part, family)
    by_season.append(listings.map(it => it.result))
    if names_as_one.showing(part, listings) is some(showing) { showings.push(showing) }
  }

  PooledVariety {
    name_key: by_season[0].name_key,
    name: by_season[0].name,
    family,
    judgment: pooling.judge(showings),
    by_season,
  }
}

// ## Their order

// The varieties are grouped by verdict, and in each group the best in hard fields comes first.
fn ranked(take pooled: List<PooledVariety>) -> List<PooledVariety> {
  claim is_permutation(result, pooled)

  var in_order = pooled
  in_order.sort_by(variety => variety.name_key[..])
  in_order.sort_with((a, b) => comes_before(a.judgment.assessment, b.judgment.assessment))
  in_order
}

fn comes_before(a: Assessment, b: Assessment) -> Bool {
  if a.verdict != b.verdict { return Int(a.verdict) < Int(b.verdict) }
  results.hard_lead(a) > results.hard_lead(b)
}

// ## For the claims

// Each season's fields are added once, each grower is counted once, and each variety that any of
// them had on trial is there once.
pub spec fn is_total(parts: [Part], found: Totals) -> Bool {
  found.progress.hard == parts.sum(part => part.progress.hard)
    and found.progress.kind == parts.sum(part => part.progress.kind)
    and found.progress.uncounted == parts.sum(part => part.progress.uncounted)
    and found.progress.growers == Set.of(parts.flat_map(part => part.growers)).size
    and are_varieties(parts, found.varieties)
}

spec fn are_varieties(parts: [Part], found: [PooledVariety]) -> Bool {
  (every variety in found {
    is_pooled(parts, variety) and renaming.is_family(renames_given(parts), variety.family)
  })
    and every name: Text {
      if was_on_trial(parts, name) { found.count(variety => variety.family.has(name)) == 1 }
    }
}

// The former names that those seasons give, if one of them had that name on trial.
spec fn renames_given(parts: [Part]) -> List<Rename> {
  parts
    .flat_map(part => part.on_trial.filter_map(it => {
      it.former_key.map(former => Rename { name: it.result.name_key, former })
    }))
    .filter(rename => was_on_trial(parts, rename.former))
}

spec fn was_on_trial(parts: [Part], name: Str) -> Bool {
  any part in parts {
    any listing in part.on_trial { listing.result.name_key == name }
  }
}

// `judge` and `showing` have claims of their own, which say what every part of their answers is.
spec fn is_pooled(parts: [Part], found: PooledVariety) -> Bool {
  family = found.family
  showings = parts.filter_map(part => names_as_one.showing(part, listed_as(part, family)))
  found.by_season == parts.flat_map(part => listed_as(part, family).map(it => it.result))
    and found.by_season.first()?.name == found.name
    and found.by_season.first()?.name_key == found.name_key
    and found.judgment == pooling.judge(showings)
}

spec fn listed_as(part: Part, family: [Text]) -> List<Listing> {
  family.filter_map(name => part.on_trial.first_where(it => it.result.name_key == name))
}

proof fn counts_agree(pooled: [PooledVariety], families: [Family], name: Str) {
  require pooled.size == families.size
  require every at, family in families { pooled[at].family.has(name) == family.has(name) }
  claim pooled.count(it => it.family.has(name)) == families.count(it => it.has(name))

  if pooled.size > 0 { counts_agree(pooled[1..], families[1..], name) }
}
