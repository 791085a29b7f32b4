// Who may see and do what. Queries and mutations get their rows from these functions, and don't
// test the user themselves.
import calls
import server/backend { User }
import server/private_rows { Private }
import ../share/scoring { Rating, Scorecard }
import ../share/tap_order { TapTimes }
import ./roles
import ./saved_rows
import ./state { Field, RatingKey, Season, State, Variety }

pub fn check_adviser(user: User) {
  claim succeeds == roles.is_adviser(user.role)

  if not roles.is_adviser(user.role) { fail calls.forbidden("Only an adviser can do that.") }
}

// ## Seasons

// Everyone who is signed in may see a season and its varieties.
pub fn season(db: State, _user: User, id: Str) -> Season {
  db.seasons.get(id) else fail calls.not_found("There's no such season.")
}

pub fn open_season(db: State, user: User, id: Str) -> Season {
  found = season(db, user, id)
  if db.is_closed(id) {
    fail calls.invalid("{found.plan.title()} has been closed, so nothing in it can change.")
  }

  found
}

// Records are made of these alone, even for an adviser.
pub fn closed_season_ids(db: State, _user: User) -> List<Text> {
  claim result.all_distinct(id => id)
  claim every id: Text { result.has(id) == saved_rows.is_closed(db, id) }

  db.seasons.all().keys().filter(id => db.is_closed(id))
}

pub fn may_run(db: State, user: User, season_id: Str) -> Bool {
  roles.is_adviser(user.role) and not db.is_closed(season_id)
}

pub fn season_to_run(db: State, user: User, id: Str) -> Season {
  claim succeeds == (saved_rows.is_adviser(user) and saved_rows.is_open(db, id))

  check_adviser(user)
  open_season(db, user, id)
}

pub fn variety(db: State, _user: User, season_id: Str, id: Str) -> Variety {
  db.varieties.get((season_id, id))
    else fail calls.not_found("That variety isn't on this season's list.")
}

// ## Fields

// Looks inside a grower's row, for that grower or an adviser.
pub fn unwrap<T>(user: User, stored: Private<T>) -> read T? {
  from stored

  claim (result is not none) == (stored.owner == user.id or roles.is_adviser(user.role))
  claim if result is some(row) { identical(saved_rows.inside(some(stored)), some(row)) }

  reading_for = if roles.is_adviser(user.role) { stored.owner } else { user.id }
  stored.read(private_rows.read_as(reading_for))
}

pub data VisibleField { grower_id: Text, details: Field }

pub fn find_field(db: State, user: User, season_id: Str, id: Str) -> VisibleField? {
  stored = try db.fields.get((season_id, id))
  VisibleField { grower_id: stored.owner, details: try unwrap(user, stored) }
}

// Another grower is told the same as if the field weren't there.
pub fn field(db: State, user: User, season_id: Str, id: Str) -> VisibleField {
  find_field(db, user, season_id, id)
    else fail calls.not_found("There's no such field. It may have been deleted.")
}

pub fn own_field_ids(db: State, user: User, season_id: Str) -> List<Text> {
  claim every id: Text {
    result.has(id) == (db.fields.row((season_id, id))?.owner == user.id)
  }

  db.fields.all_with_key(it => it.grower, (season_id, user.id)).keys().map(key => key.1)
}

pub fn all_field_ids(db: State, user: User, season_id: Str) -> List<Text> {
  check_adviser(user)
  db.fields.keys_in(:under(season_id)).map(key => key.1)
}

pub fn may_edit(db: State, user: User, season_id: Str, found: VisibleField) -> Bool {
  found.grower_id == user.id and not db.is_closed(season_id)
}

pub fn field_to_edit(db: State, user: User, season_id: Str, id: Str) -> Field {
  // The store's rules would all hold if every edit were refused, so this says exactly when one is
  // let through.
  claim succeeds
    == (db.seasons.get(season_id) is some(saved)
      and saved.closed_at is none
      and db.fields.get((season_id, id))?.owner == user.id)

  _ = open_season(db, user, season_id)
  found = field(db, user, season_id, id)
  if not may_edit(db, user, season_id, found) {
    fail calls.forbidden("Only its grower can change a field.")
  }

  found.details
}

pub fn set_aside_for(db: State, user: User, season_id: Str, field_id: Str) -> Text? {
  stored = try db.set_aside.get((season_id, field_id))
  Text(try unwrap(user, stored))
}

// ## Ratings

// This is empty for a field that the user may not see.
pub fn scorecard(db: State, user: User, season_id: Str, field_id: Str) -> Scorecard {
  claim every variety_id: Text {
    result.get(variety_id)
      == saved_rows.rating_shown_to(db, user, (season_id, field_id, variety_id))
  }

  var card: Scorecard = Map()
  for row in db.ratings.all().under((season_id, field_id)) {
    invariant every variety_id: Text {
      key = (season_id, field_id, variety_id)
      card.get(variety_id)
        == if _rest.rows_left().has(key) { none } else { saved_rows.rating_shown_to(db, user, key) }
    }

    stored = row.value()
    if unwrap(user, stored) is some(rating) { card[row.key().2] = rating }
  }

  card
}

// This is empty for anyone but the field's grower.
pub fn own_tap_times(db: State, user: User, season_id: Str, field_id: Str) -> TapTimes {
  stored = db.tap_times.get((season_id, field_id)) else return Map()
  if stored.owner == user.id and unwrap(user, stored) is some(times) { times } else { Map() }
}

// ## Results
// Growers wait until the season is closed, so that nobody's rating is swayed by the others'.

pub fn may_see_results(db: State, user: User, season_id: Str) -> Bool {
  roles.is_adviser(user.role) or db.is_closed(season_id)
}

pub fn rating_for_results(db: State, user: User, key: RatingKey) -> Rating? {
  claim if saved_rows.has_results_for(db, user, key.0) {
    result == saved_rows.counted_rating(db, key)
  }

  claim if result is not none { roles.is_adviser(user.role) or db.is_closed(key.0) }
  claim if db.set_aside.has((key.0, key.1)) { result is none }

  if not may_see_results(db, user, key.0) { return none }
  if db.set_aside.has((key.0, key.1)) { return none }
  stored = try db.ratings.get(key)
  try stored.read(private_rows.read_as(stored.owner))
}

// One field's part in the results, which is a blank card if it's been set aside. Its ids mustn't be
// sent to another grower.
pub type Entry { pub field_id: Text, pub grower_id: Text, pub card: Scorecard }

pub fn entries(db: State, user: User, season_id: Str) -> List<Entry> {
  claim succeeds == saved_rows.has_results_for(db, user, season_id)
  claim if succeeds { saved_rows.are_entries(db, season_id, result) }

  if not may_see_results(db, user, season_id) {
    fail calls.forbidden("The results will be here once an adviser has closed the season.")
  }

  db.fields.all().under(season_id).to_list().map(((key, stored)) => Entry {
    field_id: key.1,
    grower_id: stored.owner,
    card: card_for_results(db, user, season_id, key.1),
  })
}

fn card_for_results(db: State, user: User, season_id: Str, field_id: Str) -> Scorecard {
  proved require saved_rows.has_results_for(db, user, season_id)
  claim every id: Text {
    result.get(id) == saved_rows.counted_rating(db, (season_id, field_id, id))
  }

  var card: Scorecard = Map()
  for row in db.ratings.all().under((season_id, field_id)) {
    invariant every id: Text {
      plot = (season_id, field_id, id)
      card.get(id)
        == if _rest.rows_left().has(plot) { none } else { saved_rows.counted_rating(db, plot) }
    }

    key = row.key()
    if rating_for_results(db, user, key) is some(rating) { card[key.2] = rating }
  }

  card
}
