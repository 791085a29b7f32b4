// Who may see and do what. Queries and mutations get their rows from these functions, and don't
// test the user themselves.
import calls
import server/backend { User }
import server/private_rows { Private }
import ../share/scoring { Scorecard }
import ./roles
import ./state { Field, Season, State, Variety }

pub fn check_adviser(user: User) {
  claim succeeds == roles.is_adviser(user.role)

  if not roles.is_adviser(user.role) { fail calls.forbidden("Only an adviser can do that.") }
}

// ## Seasons

// Everyone who is signed in may see a season and its varieties.
pub fn season(db: State, _user: User, id: Str) -> Season {
  db.seasons.get(id) else fail calls.not_found("There's no such season.")
}

pub fn may_run(user: User, _season: Season) -> Bool { roles.is_adviser(user.role) }

pub fn season_to_run(db: State, user: User, id: Str) -> Season {
  check_adviser(user)
  season(db, user, id)
}

pub fn variety(db: State, _user: User, season_id: Str, id: Str) -> Variety {
  db.varieties.get((season_id, id))
    else fail calls.not_found("That variety isn't on this season's list.")
}

// ## Fields

// Looks inside a grower's row, for that grower or an adviser.
pub fn unwrap<T>(user: User, stored: Private<T>) -> read T? {
  from stored

  claim (result is not none) == (stored.owner == user.id or roles.is_adviser(user.role))

  reading_for = if roles.is_adviser(user.role) { stored.owner } else { user.id }
  stored.read(private_rows.read_as(reading_for))
}

pub data VisibleField { grower_id: Text, details: Field }

// Another grower is told the same as if the field weren't there.
pub fn field(db: State, user: User, season_id: Str, id: Str) -> VisibleField {
  if db.fields.get((season_id, id)) is some(stored) and unwrap(user, stored) is some(details) {
    return VisibleField { grower_id: stored.owner, details }
  }

  fail calls.not_found("There's no such field. It may have been deleted.")
}

pub fn own_field_ids(db: State, user: User, season_id: Str) -> List<Text> {
  db.fields.all_with_key(it => it.grower, (season_id, user.id)).keys().map(key => key.1)
}

pub fn may_edit(user: User, found: VisibleField) -> Bool { found.grower_id == user.id }

pub fn field_to_edit(db: State, user: User, season_id: Str, id: Str) -> Field {
  _ = season(db, user, season_id)
  found = field(db, user, season_id, id)
  if not may_edit(user, found) { fail calls.forbidden("Only its grower can change a field.") }
  found.details
}

// ## Ratings

// This is empty for a field that the user may not see.
pub fn scorecard(db: State, user: User, season_id: Str, field_id: Str) -> Scorecard {
  var card: Scorecard = Map()
  for row in db.ratings.all().under((season_id, field_id)) {
    stored = row.value()
    if unwrap(user, stored) is some(rating) { card[row.key().2] = rating }
  }

  card
}
