// What the saved rows say, in the brief's words. Only claims use this. It reads the tables itself,
// and never asks src/access.stet, so a mistake there can't change both sides of a claim.
import server/backend { User }
import server/private_rows { Private }
import ../share/names
import ../share/scoring { Condition, Rating }
import ../share/trial { Name, Standards }
import ../share/verdicts { Assessment, Question }
import ./access { Entry }
import ./results { Progress }
import ./roles { Role }
import ./season_part { Listing, Part }
import ./state { RatingKey, Season, State }

pub spec fn is_adviser(user: User) -> Bool { user.role >= Role.adviser.rank() }

// No running code can call a spec function, so this opens no way into a private row.
pub spec fn inside<T>(row: Private<T>?) -> T? {
  stored = try row
  try stored.read(private_rows.read_as(stored.owner))
}

pub spec fn shown_to<T>(user: User, row: Private<T>?) -> T? {
  if row?.owner == user.id or is_adviser(user) { inside(row) } else { none }
}

pub spec fn rating(db: State, key: RatingKey) -> Rating? { inside(db.ratings.row(key)) }

// This is none unless it was the user who tapped.
pub spec fn last_tap(db: State, user: User, key: RatingKey) -> Moment? {
  row = db.tap_times.row((key.0, key.1))
  if row?.owner == user.id { try (try inside(row)).get(key.2) } else { none }
}

// A rating as it should be on the user's screen of its field.
pub spec fn rating_shown_to(db: State, user: User, key: RatingKey) -> Rating? {
  shown_to(user, db.ratings.row(key))
}

// A rating as the results should see it.
pub spec fn counted_rating(db: State, key: RatingKey) -> Rating? {
  if db.set_aside.row((key.0, key.1)) is none { rating(db, key) } else { none }
}

pub spec fn is_open(db: State, season_id: Str) -> Bool {
  db.seasons.row(season_id) is some(season) and season.closed_at is none
}

pub spec fn has_results_for(db: State, user: User, season_id: Str) -> Bool {
  is_adviser(user) or db.seasons.row(season_id)?.closed_at is not none
}

// Each of the season's fields is there exactly once, with its own grower and its own ratings.
pub spec fn are_entries(db: State, season_id: Str, entries: [Entry]) -> Bool {
  entries.all_distinct(entry => entry.field_id)
    and (every entry in entries { is_entry(db, season_id, entry) })
    and every id: Text {
      db.fields.row((season_id, id)) is none or any entry in entries { entry.field_id == id }
    }
}

spec fn is_entry(db: State, season_id: Str, entry: Entry) -> Bool {
  db.fields.row((season_id, entry.field_id))?.owner == entry.grower_id and every id: Text {
    entry.card.get(id) == counted_rating(db, (season_id, entry.field_id, id))
  }
}

// This is none for a field that doesn't count.
pub spec fn condition_of(db: State, season_id: Str, field_id: Str) -> Condition? {
  season = try db.seasons.row(season_id)
  first = try counted_rating(db, (season_id, field_id, season.standards.first))
  second = try counted_rating(db, (season_id, field_id, season.standards.second))
  if first + second < 2 * season.plan.hard_below { :hard } else { :kind }
}

pub spec fn is_progress(db: State, season_id: Str, entries: [Entry], found: Progress) -> Bool {
  found.hard == entries.count(entry => condition_of(db, season_id, entry.field_id) == :hard)
    and found.kind == entries.count(entry => condition_of(db, season_id, entry.field_id) == :kind)
    and found.uncounted == entries.size - found.hard - found.kind
    and found.growers
      == Set.of(
        entries
          .filter(entry => condition_of(db, season_id, entry.field_id) is not none)
          .map(entry => entry.grower_id)
      ).size
}

pub proof fn progress_is_as_saved(db: State, season_id: Str, season: Season, entries: [Entry]) {
  require are_entries(db, season_id, entries), db.seasons.row(season_id) == season
  claim is_progress(db, season_id, entries, Progress(season, entries))

  prove every entry in entries {
    condition = condition_of(db, season_id, entry.field_id)
    (condition == :hard) == results.is_judged_as(entry, season, :hard)
      and (condition == :kind) == results.is_judged_as(entry, season, :kind)
  }
}

// ## Verdicts

// This is none for a standard, and for a variety that isn't on the season's list.
pub spec fn name_on_trial(db: State, season_id: Str, variety_id: Str) -> Name? {
  Standards { first, second } = (try db.seasons.row(season_id)).standards
  if variety_id == first or variety_id == second { return none }
  db.varieties.row((season_id, variety_id))?.name
}

// A variety is judged by its own season's standards and line.
pub spec fn question(db: State, season_id: Str, variety_id: Str) -> Question? {
  season = try db.seasons.row(season_id)
  Question { variety_id, standards: season.standards, hard_below: season.plan.hard_below }
}

// `assess` has claims of its own, which say what every part of its answer is.
pub spec fn is_judged(
  db: State,
  season_id: Str,
  entries: [Entry],
  variety_id: Str,
  found: Assessment,
) -> Bool {
  question(db, season_id, variety_id) is some(asked)
    and found == verdicts.assess(entries.map(entry => entry.card), asked)
}

pub spec fn has_three_hard_fields(db: State, season_id: Str, variety_id: Str) -> Bool {
  any a: Text {
    any b: Text {
      any c: Text {
        a != b
          and b != c
          and a != c
          and has_hard_result(db, (season_id, a, variety_id))
          and has_hard_result(db, (season_id, b, variety_id))
          and has_hard_result(db, (season_id, c, variety_id))
      }
    }
  }
}

spec fn has_hard_result(db: State, key: RatingKey) -> Bool {
  (season_id, field_id, _) = key
  db.fields.row((season_id, field_id)) is not none
    and rating(db, key) is not none
    and condition_of(db, season_id, field_id) == :hard
}

pub proof fn dependable_has_three_hard_fields(
  db: State,
  season_id: Str,
  entries: [Entry],
  variety_id: Str,
  found: Assessment,
) {
  require are_entries(db, season_id, entries), is_judged(db, season_id, entries, variety_id, found)
  claim if found.verdict == :dependable { has_three_hard_fields(db, season_id, variety_id) }

  if found.verdict != :dependable { return }
  asked = question(db, season_id, variety_id) else return
  prove every entry in entries {
    has_hard_result(db, (season_id, entry.field_id, variety_id))
      == verdicts.was_tried(entry.card, asked, :hard)
  }

  prove found.hard.fields == entries.count(entry => verdicts.was_tried(entry.card, asked, :hard))
  hard = entries.filter(entry => has_hard_result(db, (season_id, entry.field_id, variety_id)))
  prove hard.size == found.hard.fields
  prove hard.all_distinct(entry => entry.field_id)
  prove has_hard_result(db, (season_id, hard[0].field_id, variety_id))
  prove has_hard_result(db, (season_id, hard[1].field_id, variety_id))
  prove has_hard_result(db, (season_id, hard[2].field_id, variety_id))
}

// ## Records

pub spec fn is_closed(db: State, season_id: Str) -> Bool {
  db.seasons.row(season_id)?.closed_at is not none
}

// `other_id` is a closed season of the same crop.
pub spec fn is_closed_of_crop(db: State, season_id: Str, other_id: Str) -> Bool {
  db.seasons.row(season_id) is some(season)
    and db.seasons.row(other_id) is some(other)
    and other.closed_at is not none
    and names.key(other.plan.crop) == names.key(season.plan.crop)
}

pub spec fn have_same_standards(db: State, season_id: Str, other_id: Str) -> Bool {
  (first, second) = standard_keys(db, season_id) else return false
  other = standard_keys(db, other_id) else return false
  other == (first, second) or other == (second, first)
}

pub spec fn standard_keys(db: State, season_id: Str) -> (Text, Text)? {
  Standards { first, second } = (try db.seasons.row(season_id)).standards
  (
    names.key((try db.varieties.row((season_id, first))).name),
    names.key((try db.varieties.row((season_id, second))).name),
  )
}

pub spec fn is_in_years(db: State, season_id: Str, first: Int, last: Int) -> Bool {
  db.seasons.row(season_id) is some(season) and first <= season.plan.year <= last
}

// The part has that season's fields and each variety on trial there, judged as its own results are.
pub spec fn is_part(db: State, season_id: Str, entries: [Entry], found: Part) -> Bool {
  db.seasons.row(season_id) == found.season
    and identical(found.entries[..], entries)
    and is_progress(db, season_id, entries, found.progress)
    and found.growers
      == entries
        .filter(entry => condition_of(db, season_id, entry.field_id) is not none)
        .map(entry => entry.grower_id)
    and are_listings(db, season_id, entries, found.on_trial)
}

pub spec fn are_listings(db: State, season_id: Str, entries: [Entry], found: [Listing]) -> Bool {
  (every listing in found { is_listing(db, season_id, entries, listing) }) and every id: Text {
    name_on_trial(db, season_id, id) is none
      or any listing in found { listing.result.variety_id == id }
  }
}

spec fn is_listing(db: State, season_id: Str, entries: [Entry], found: Listing) -> Bool {
  id = found.result.variety_id
  found.result.season_id == season_id
    and name_on_trial(db, season_id, id) == found.result.name
    and found.result.name_key == names.key(found.result.name)
    and found.former_key == db.varieties.row((season_id, id))?.former_name.map(it => names.key(it))
    and is_judged(db, season_id, entries, id, found.result.assessment)
    and found.hard_growers == hard_growers(db, season_id, entries, id)
}

pub spec fn hard_growers(
  db: State,
  season_id: Str,
  entries: [Entry],
  variety_id: Str,
) -> List<Text> {
  entries
    .filter(entry => has_hard_result(db, (season_id, entry.field_id, variety_id)))
    .map(entry => entry.grower_id)
}

pub proof fn hard_fields_are_as_saved(
  db: State,
  season_id: Str,
  entries: [Entry],
  asked: Question,
) {
  require are_entries(db, season_id, entries), question(db, season_id, asked.variety_id) == asked
  claim hard_growers(db, season_id, entries, asked.variety_id)
    == entries
      .filter(entry => verdicts.was_tried(entry.card, asked, :hard))
      .map(entry => entry.grower_id)

  prove every entry in entries {
    has_hard_result(db, (season_id, entry.field_id, asked.variety_id))
      == verdicts.was_tried(entry.card, asked, :hard)
  }
}
