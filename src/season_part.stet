// Reads one season's part in a record: its fields, and how each variety on trial did in them.
// A Part and a Listing have growers' ids, so neither may be sent to anyone.
import server/backend { User }
import ../share/names
import ../share/scoring
import ../share/verdicts { Assessment }
import ./access { Entry }
import ./renaming { Rename }
import ./results { Progress }
import ./saved_rows
import ./state { Season, State }
import ./varieties { ListedVariety }

// `growers` has the grower of each field that counts.
pub data Part {
  season: Season,
  entries: List<Entry>,
  progress: Progress,
  growers: List<Text>,
  on_trial: List<Listing>,
}

// `hard_growers` has the grower of each of the variety's hard fields.
pub data Listing { result: SeasonResult, former_key: Text?, hard_growers: List<Text> }

// A variety as one season's own results have it.
pub data SeasonResult {
  season_id: Text,
  key variety_id: Text,
  name: Text,
  name_key: Text,
  assessment: Assessment,
}

pub fn part_of(db: State, user: User, season_id: Str) -> Part {
  claim succeeds == (db.seasons.has(season_id) and saved_rows.has_results_for(db, user, season_id))
  claim if succeeds {
    saved_rows.is_part(db, season_id, access.entries(db, user, season_id), result)
  }

  season = access.season(db, user, season_id)
  entries = access.entries(db, user, season_id)
  proof saved_rows.progress_is_as_saved(db, season_id, season, entries)
  prove every entry in entries {
    (saved_rows.condition_of(db, season_id, entry.field_id) is not none)
      == (scoring.yardstick_of(entry.card, season.standards) is not none)
  }

  Part {
    progress: Progress(season, entries),
    growers: results.counted_growers(season, entries),
    on_trial: listings_in(db, season_id, season, entries),
    season,
    entries,
  }
}

fn listings_in(db: State, season_id: Str, season: Season, entries: [Entry]) -> List<Listing> {
  proved require db.seasons.row(season_id) == season
    and saved_rows.are_entries(db, season_id, entries)
  claim saved_rows.are_listings(db, season_id, entries, result)

  listings = results.assess_on_trial(db, season_id, season, entries).map(assessed => {
    ListedVariety { id, details, .. } = assessed.variety
    Listing {
      result: SeasonResult {
        season_id,
        variety_id: id,
        name: details.name,
        name_key: names.key(details.name),
        assessment: assessed.assessment,
      },
      former_key: details.former_name.map(former => names.key(former)),
      hard_growers: results.hard_growers(entries, results.question_about(season, id)),
    }
  })

  prove every listing in listings {
    listing.hard_growers
      == saved_rows.hard_growers(db, season_id, entries, listing.result.variety_id)
  } by {
    saved_rows.hard_fields_are_as_saved(
      db,
      season_id,
      entries,
      results.question_about(season, listing.result.variety_id),
    )
  }

  listings
}

pub fn Listing.rename(self) -> Rename? {
  Rename { name: @result.name_key, former: try @former_key }
}

// Earlier releases let a season list two names that look alike. Just the first is taken, or a
// field would count twice.
pub fn Part.by_name(self) -> Map<Text, Listing> {
  claim is_by_name(self, result)

  var found = Map<Text, Listing>()
  for listing in @on_trial {
    if not found.has(listing.result.name_key) { found[listing.result.name_key] = listing }
  }

  found
}

// ## For the claims

pub spec fn is_by_name(part: Part, found: Map<Text, Listing>) -> Bool {
  every name: Text {
    found.get(name) == part.on_trial.first_where(it => it.result.name_key == name)
  }
}
