// These tests break each rule on purpose. The mutations never do, so nothing else would notice if
// one were weakened.

const oats = Season {
  plan: Plan { crop: "Oats", year: 2027 },
  standards: Standards { first: "a", second: "b" },
}

fn sample_state() -> State {
  var sample = State {}
  sample.seasons.put("open", oats)
  sample.seasons.put("closed", Season { ..oats, closed_at: Moment.epoch() })
  for season in ["open", "closed"] {
    for id in ["a", "b", "rated", "spare"] {
      sample.varieties.put((season, id), Variety { name: "Mascani" })
    }

    sample.fields.put((season, "top"), field_of("ann"))
    sample.set_aside.put((season, "top"), grazed())
    sample.ratings.put((season, "top", "rated"), rating_by("ann", 4))
    sample.fields.put((season, "bank"), field_of("ann"))
    sample.tap_times.put((season, "bank"), tapped_by("ann"))
  }

  sample
}

fn rating_by(grower_id: Str, rating: Rating) -> Private<Rating> { Private(grower_id, rating) }
fn tapped_by(grower_id: Str) -> Private<TapTimes> { Private(grower_id, Map()) }
fn grazed() -> Private<Reason> { Private("ann", "Grazed") }
fn field_of(grower_id: Str) -> Private<Field> { Private(grower_id, Field { name: "Top" }) }

// Ada is an adviser, and everyone else is a grower.
fn is_allowed(user_id: Str, make_edit: fn(edit State)) -> Bool {
  role: Role = if user_id == "ada" { :adviser } else { :grower }
  before = sample_state()
  var after = copy before, tx = saved_state.fake_tx(user_id, Moment.epoch(), role.rank())
  make_edit(edit after)
  saved_state.run_rules(before, after, edit tx)
  tx.broken_rule is none
}

test "only an adviser sets someone else's name" {
  expect is_allowed(each("ann", "ada"), db => db.names.put("ann", "Ann"))
  expect not is_allowed("bo", db => db.names.put("ann", "Ann"))
}

test "only an adviser runs a season" {
  who = each("ada", "ann", "")
  expect is_allowed(who, db => db.varieties.remove(("open", "spare"))) == (who == "ada")
  expect is_allowed(who, db => {
    _ = db.seasons.update("open", it => { it.plan.hard_below = 4 })
  }) == (who == "ada")
}

test "a season's standards are never swapped" {
  swapped = Season { ..oats, standards: Standards { first: "a", second: "spare" } }
  expect not is_allowed("ada", db => db.seasons.put("open", swapped))
}

test "a season's standards are on its list" {
  expect not is_allowed("ada", db => db.varieties.remove(("open", each("a", "b"))))
  expect not is_allowed("ada", db => db.seasons.put("new", oats))
  listed: List<Text> = each(["a"], ["b"], ["a", "b"])
  expect is_allowed("ada", db => {
    db.seasons.put("new", oats)
    for id in listed { db.varieties.put(("new", id), Variety { name: "Mascani" }) }
  }) == (listed.size == 2)
}

test "only its grower changes a field" {
  who = each("ann", "bo", "ada", "")
  renamed = Private("ann", Field { name: "Bottom" })
  expect is_allowed(who, db => db.fields.put(("open", each("top", "new")), renamed))
    == (who == "ann")
  expect not is_allowed(who, db => db.fields.put(("open", "top"), field_of("bo")))
}

test "a field is in a season" {
  expect not is_allowed("ann", db => db.fields.put(("missing", "top"), field_of("ann")))
  expect not is_allowed("ada", db => db.seasons.remove("open"))
}

test "only its grower changes a rating" {
  who = each("ann", "bo", "ada", "")
  key: RatingKey = ("open", "top", each("rated", "spare"))
  expect is_allowed(who, db => db.ratings.put(key, rating_by("ann", 9))) == (who == "ann")
  expect is_allowed(who, db => db.ratings.remove(("open", "top", "rated"))) == (who == "ann")
}

test "a rating is in its grower's field" {
  key: RatingKey = ("open", each("top", "missing"), "spare")
  expect not is_allowed("bo", db => db.ratings.put(key, rating_by("bo", 9)))
  expect not is_allowed("ann", db => db.fields.remove(("open", "top")))
}

test "the times of taps are saved by a field's grower, and go when the field does" {
  (who, owner, field) = (each("ann", "bo", "ada"), each("ann", "bo"), each("top", "missing"))
  expect is_allowed(who, db => db.tap_times.put(("open", field), tapped_by(owner)))
    == (who == "ann" and owner == "ann" and field == "top")
  expect is_allowed(who, db => db.tap_times.remove(("open", "bank"))) == (who == "ann")
  takes_times = each(true, false)
  expect is_allowed("ann", db => {
    db.fields.remove(("open", "bank"))
    if takes_times { db.tap_times.remove(("open", "bank")) }
  }) == takes_times
}

test "a rated variety is on the season's list" {
  expect not is_allowed(
    "ann",
    db => db.ratings.put(("open", "top", "missing"), rating_by("ann", 9)),
  )
  expect not is_allowed("ada", db => db.varieties.remove(("open", "rated")))
}

test "nothing in a closed season changes" {
  season = each("open", "closed")
  is_open = season == "open"
  expect is_allowed("ada", db => db.seasons.put(season, oats)) == is_open
  expect is_allowed("ada", db => db.varieties.remove((season, "spare"))) == is_open
  expect is_allowed("ada", db => db.set_aside.remove((season, "top"))) == is_open
  expect is_allowed("bo", db => db.fields.put((season, "new"), field_of("bo"))) == is_open
  expect is_allowed("ann", db => db.ratings.remove((season, "top", "rated"))) == is_open
  expect is_allowed("ann", db => db.tap_times.remove((season, "bank"))) == is_open
}

test "only an adviser sets a field aside or brings it back" {
  who = each("ada", "ann", "bo")
  expect is_allowed(who, db => db.set_aside.remove(("open", "top"))) == (who == "ada")
  expect is_allowed(who, db => db.set_aside.put(("open", "top"), Private("ann", "Hail")))
    == (who == "ada")
}

test "a reason for setting aside is for the field's grower, and goes when the field does" {
  expect not is_allowed("ada", db => db.set_aside.put(("open", "top"), Private("ada", "Hail")))
  expect not is_allowed("ada", db => db.set_aside.put(("open", "missing"), grazed()))
  takes_reason = each(true, false)
  expect is_allowed("ann", db => {
    db.ratings.remove(("open", "top", "rated"))
    db.fields.remove(("open", "top"))
    if takes_reason { db.set_aside.remove(("open", "top")) }
  }) == takes_reason
}
