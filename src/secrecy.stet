// Proves that a neighbor's rating makes no difference to what a grower is told about an open
// season. Nothing calls this code, and src/access.tests tries the routes that it leaves out.
import calls { CallError }
import error
import server/backend { User }
import server/private_rows { Private }
import ../share/scoring { Rating }
import ../share/tap_order { TapTimes }
import ./access
import ./closing
import ./fields
import ./oversight
import ./records
import ./results
import ./roles { Role }
import ./seasons
import ./state { RatingKey, State }
import ./varieties
import ./variety_report

// A rating is given, changed or cleared, and the time of that is saved.
pub data Rerating { key: RatingKey, rating: Private<Rating>?, times: Private<TapTimes> }

// This doesn't ask src/access.stet, or a mistake there would change the rule along with the code.
fn Rerating.is_secret_from(self, db: State, user: User) -> Bool {
  user.role == Role.grower.rank()
    and db.seasons.get(@key.0)?.closed_at is none
    and db.ratings.get(@key)?.owner != user.id
    and @rating?.owner != user.id
    and db.tap_times.get((@key.0, @key.1))?.owner != user.id
    and @times.owner != user.id
}

fn Rerating.save(self, edit db: State) {
  if @rating is some(given) { db.ratings.put(@key, given) } else { db.ratings.remove(@key) }
  db.tap_times.put((@key.0, @key.1), @times)
}

// A server's own errors can't be compared, so the proofs show that there are none.
type Outcome<T> = replied(T) | refused(CallError) | broke

fn outcome<T>(db: State, ask: fn(State) -> T fails CallError | error.Error) -> Outcome<T> {
  reply = ask(db) catch failure {
    return match failure {
      CallError(refusal) => :refused(refusal)
      error.Error(_) => :broke
    }
  }

  :replied(reply)
}

fn Rerating.is_unseen<T: Equal + Owned>(
  self,
  edit db: State,
  user: User,
  ask: fn(State) -> T fails CallError | error.Error,
) -> Bool fails nothing {
  if not @is_secret_from(db, user) { return true }
  before = outcome(db, ask)
  @save(edit db)
  before == outcome(db, ask) and before is not :broke
}

// ## One proof for each query about a season

pub fn in_season(edit db: State, user: User, change: Rerating) -> Bool {
  claim result

  change.is_unseen(edit db, user, it => seasons.one(user, it, change.key.0))
}

pub fn in_season_card(edit db: State, user: User, change: Rerating) -> Bool {
  claim result

  is_unseen = change.is_unseen(edit db, user, it => seasons.listed(it, user, change.key.0))
  proof count_same(
    access.own_field_ids(db, user, change.key.0),
    id => seasons.is_unfinished(old db, user, change.key.0, id),
    id => seasons.is_unfinished(db, user, change.key.0, id),
  )
  is_unseen
}

pub fn in_varieties(edit db: State, user: User, change: Rerating) -> Bool {
  claim result

  change.is_unseen(edit db, user, it => varieties.list(user, it, change.key.0))
}

pub fn in_field(edit db: State, user: User, change: Rerating, id: Text) -> Bool {
  claim result

  change.is_unseen(edit db, user, it => fields.one(user, it, change.key.0, id))
}

pub fn in_tap_times(edit db: State, user: User, change: Rerating, id: Text) -> Bool {
  claim result

  change.is_unseen(edit db, user, it => fields.tap_times(user, it, change.key.0, id))
}

pub fn in_my_fields(edit db: State, user: User, change: Rerating) -> Bool {
  claim result

  change.is_unseen(edit db, user, it => fields.mine(user, it, change.key.0))
}

pub fn in_all_fields(edit db: State, user: User, change: Rerating) -> Bool {
  claim result

  change.is_unseen(edit db, user, it => oversight.all_fields(user, it, change.key.0))
}

pub fn in_overview(edit db: State, user: User, change: Rerating) -> Bool {
  claim result

  change.is_unseen(edit db, user, it => results.overview(user, it, change.key.0))
}

pub fn in_report(edit db: State, user: User, change: Rerating, id: Text) -> Bool {
  claim result

  change.is_unseen(edit db, user, it => variety_report.one(user, it, change.key.0, id))
}

pub fn in_preview(edit db: State, user: User, change: Rerating) -> Bool {
  claim result

  change.is_unseen(edit db, user, it => closing.preview(user, it, change.key.0))
}

// Other seasons lead to records too, and src/records.stet proves that those use no open season.
pub fn in_record(edit db: State, user: User, change: Rerating, first: Int?, last: Int?) -> Bool {
  claim result

  change.is_unseen(edit db, user, it => records.one(user, it, change.key.0, first, last))
}
