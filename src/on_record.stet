// What the saved rows say, in the brief's words. Only claims use this. It reads the tables itself,
// and shares no code with the functions that it checks.
import server/backend { User }
import server/private_rows { Private }
import ../share/scoring { Rating }
import ./access { Entry }
import ./roles { Role }
import ./state { RatingKey, State }

pub spec fn is_adviser(user: User) -> Bool { user.role >= Role.adviser.rank() }

pub spec fn inside<T>(row: Private<T>?) -> T? {
  stored = try row
  try stored.read(private_rows.read_as(stored.owner))
}

pub spec fn rating(db: State, key: RatingKey) -> Rating? { inside(db.ratings.row(key)) }

// A rating as it should be on the user's screen of its field.
pub spec fn rating_shown_to(db: State, user: User, key: RatingKey) -> Rating? {
  if db.ratings.row(key)?.owner == user.id or is_adviser(user) { rating(db, key) } else { none }
}

// A rating as the results should see it.
pub spec fn counted_rating(db: State, key: RatingKey) -> Rating? {
  if db.set_aside.row((key.0, key.1)) is none { rating(db, key) } else { none }
}

pub spec fn has_results_for(db: State, user: User, season_id: Str) -> Bool {
  is_adviser(user) or db.seasons.row(season_id)?.closed_at is not none
}

// Each of the season's fields is there exactly once, with its own grower and its own ratings.
pub spec fn are_entries(db: State, season_id: Str, entries: [Entry]) -> Bool {
  entries.all_distinct(entry => entry.field_id)
    and (every entry in entries { is_entry(db, season_id, entry) })
    and every id: Text {
      db.fields.row((season_id, id)) is none or any entry in entries { entry.field_id == id }
    }
}

spec fn is_entry(db: State, season_id: Str, entry: Entry) -> Bool {
  db.fields.row((season_id, entry.field_id))?.owner == entry.grower_id and every id: Text {
    entry.card.get(id) == counted_rating(db, (season_id, entry.field_id, id))
  }
}
