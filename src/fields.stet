// The fields in which growers have planted a season's varieties side by side.
import calls { Edit, Seen }
import server/backend { Tx, User }
import server/private_rows { Private }
import ../share/names
import ../share/scoring { Rating, Scorecard }
import ../share/tap_order { TapTimes }
import ../share/trial { Name, Note, Soil }
import ./access
import ./account
import ./saved_rows
import ./state { Field, RatingKey, State }

// Anyone can join, so this keeps one account from swamping a season.
const max_fields_per_grower = 100

pub data Details { name: Name, soil: Soil = :unknown, note: Note = "" }

pub data ShownField {
  key id: Text,
  details: Details,
  grower_id: Text,
  grower: Text,
  ratings: Scorecard,
  set_aside_for: Text?,
  is_mine: Bool,
  may_edit: Bool,
}

fn Details.new(saved: Field) -> Details {
  Details { name: saved.name, soil: saved.soil, note: saved.note }
}

pub fn shown(db: State, user: User, season_id: Str, id: Str) -> ShownField {
  claim succeeds
    == (db.fields.row((season_id, id)) is some(stored)
      and (stored.owner == user.id or saved_rows.is_adviser(user)))
  claim if succeeds { result.id == id and is_as_saved(db, user, season_id, result) }

  found = access.field(db, user, season_id, id)
  ShownField {
    id,
    details: Details(found.details),
    grower_id: found.grower_id,
    grower: account.name_of(db, found.grower_id),
    ratings: access.scorecard(db, user, season_id, id),
    set_aside_for: access.set_aside_for(db, user, season_id, id),
    is_mine: found.grower_id == user.id,
    may_edit: access.may_edit(db, user, season_id, found),
  }
}

export query mine(user: User, db: State, season_id: Text) -> List<ShownField> {
  claim succeeds and result.map(field => field.id) == access.own_field_ids(db, user, season_id)
  claim succeeds
    and every field in result { field.is_mine and is_as_saved(db, user, season_id, field) }

  access.own_field_ids(db, user, season_id).map(id => shown(db, user, season_id, id))
}

export query one(user: User, db: State, season_id: Text, id: Text) -> ShownField {
  shown(db, user, season_id, id)
}

export mutation add(
  user: User,
  edit db: State,
  edit tx: Tx,
  season_id: Text,
  details: Details,
) -> Text {
  _ = access.open_season(db, user, season_id)
  if access.own_field_ids(db, user, season_id).size >= max_fields_per_grower {
    fail calls.invalid("You can have up to {max_fields_per_grower} fields in a season.")
  }

  id = tx.new_id()
  check_name_is_free(db, user, season_id, id, details.name)
  db.fields.insert((season_id, id), as_row(user, details))
  id
}

export mutation change(
  user: User,
  edit db: State,
  season_id: Text,
  id: Text,
  details: Edit<Details>,
) -> Details {
  changed = details.over(Details(access.field_to_edit(db, user, season_id, id)))
  check_name_is_free(db, user, season_id, id, changed.name)
  db.fields.put((season_id, id), as_row(user, changed))
  changed
}

export mutation remove(user: User, edit db: State, season_id: Text, seen: Seen<ShownField>) {
  // The field and its ratings go, and the grower's other fields keep theirs.
  spec removed = (season_id, seen.value.id)
  claim if succeeds {
    not db.fields.has(removed) and db.fields.differs_only_at(old db.fields, removed)
  }

  claim every key: RatingKey {
    if succeeds {
      saved_rows.rating(db, key)
        == if (key.0, key.1) == removed { none } else { saved_rows.rating(old db, key) }
    }
  }

  id = seen.value.id
  _ = access.field_to_edit(db, user, season_id, id)
  seen.check_unchanged(shown(db, user, season_id, id))
  for key in db.ratings.keys_in(:under((season_id, id))) { check_own_rating(db, user, key) }
  _ = db.ratings.remove_range(:under((season_id, id)))
  check_own_tap_times(db, user, season_id, id)
  db.tap_times.remove((season_id, id))
  db.set_aside.remove((season_id, id))
  db.fields.remove((season_id, id))
}

// Where one variety grew in one field.
pub data Plot { season_id: Text, field_id: Text, variety_id: Text }

export query tap_times(user: User, db: State, season_id: Text, id: Text) -> TapTimes {
  _ = access.field(db, user, season_id, id)
  access.own_tap_times(db, user, season_id, id)
}

// A rating of none takes back the one that was given. One with no time was tapped just now.
export mutation rate(
  user: User,
  edit db: State,
  edit tx: Tx,
  plot: Plot,
  rating: Rating?,
  tapped_at: Moment? = none,
) {
  // Taps are put in order by their times, so one that's waiting for a signal needn't hold up the
  // page.
  run in background

  spec rated = (plot.season_id, plot.field_id, plot.variety_id)
  spec is_overtaken = tapped_at is some(time)
    and saved_rows.last_tap(old db, user, rated) is some(last)
    and time <= last

  claim if is_overtaken { succeeds and identical(db, old db) }
  claim if not is_overtaken {
    succeeds
      == (saved_rows.is_open(old db, plot.season_id)
        and (old db).fields.row((plot.season_id, plot.field_id))?.owner == user.id
        and (old db).varieties.has((plot.season_id, plot.variety_id)))
  }

  claim if succeeds and not is_overtaken {
    saved_rows.rating(db, rated) == rating and db.ratings.differs_only_at(old db.ratings, rated)
  }

  claim if succeeds and not is_overtaken and tapped_at is not none {
    saved_rows.last_tap(db, user, rated) == tapped_at
  }

  claim every key: RatingKey {
    key == rated or saved_rows.last_tap(db, user, key) == saved_rows.last_tap(old db, user, key)
  }

  claim identical(db, State { ..old db, ratings: db.ratings, tap_times: db.tap_times })

  Plot { season_id, field_id, variety_id } = plot
  var times = access.own_tap_times(db, user, season_id, field_id)

  // This comes first, so that a tap that's sent again after the season has closed isn't said to be
  // lost if it was saved the first time.
  if tapped_at is some(time) and times.get(variety_id) is some(last) and time <= last { return }

  _ = access.field_to_edit(db, user, season_id, field_id)
  _ = access.variety(db, user, season_id, variety_id)
  key: RatingKey = (season_id, field_id, variety_id)
  check_own_rating(db, user, key)
  check_own_tap_times(db, user, season_id, field_id)
  times[variety_id] = tapped_at else tap_order.next_time(tx.now, times.get(variety_id))
  db.tap_times.put((season_id, field_id), Private(user.id, times))
  match rating {
    some(given) => db.ratings.put(key, Private(user.id, given))
    none => db.ratings.remove(key)
  }
}

// The invariants already say the next two of a grower's own field, but the rules' proofs don't
// assume them.
fn check_own_rating(db: State, user: User, key: RatingKey) {
  if db.ratings.get(key) is some(rating) and rating.owner != user.id {
    panic("a rating is in its grower's field")
  }
}

fn check_own_tap_times(db: State, user: User, season_id: Str, field_id: Str) {
  if db.tap_times.get((season_id, field_id)) is some(times) and times.owner != user.id {
    panic("the times of taps are for their grower's field")
  }
}

fn as_row(user: User, details: Details) -> Private<Field> {
  Private(user.id, Field { name: details.name, soil: details.soil, note: details.note })
}

// A field that was entered twice would count twice.
fn check_name_is_free(db: State, user: User, season_id: Str, id: Str, name: Str) {
  for other_id in access.own_field_ids(db, user, season_id) {
    other = access.field(db, user, season_id, other_id).details
    if other_id != id and names.key(other.name) == names.key(name) {
      fail calls.invalid("You already have a field called {other.name}.", field: "name")
    }
  }
}

spec fn is_as_saved(db: State, user: User, season_id: Str, field: ShownField) -> Bool {
  key = (season_id, field.id)
  stored = db.fields.row(key) else return false
  Field { name, soil, note } = saved_rows.inside(some(stored)) else return false
  field.details == Details { name, soil, note }
    and field.grower_id == stored.owner
    and field.grower == account.name_of(db, stored.owner)
    and field.set_aside_for == saved_rows.shown_to(user, db.set_aside.row(key))
    and field.is_mine == (stored.owner == user.id)
    and field.may_edit == (field.is_mine and not db.is_closed(season_id))
    and every id: Text {
      field.ratings.get(id) == saved_rows.rating_shown_to(db, user, (season_id, field.id, id))
    }
}
