// A season is one year's trial of one crop.
import calls { Edit }
import server/backend { Tx, User }
import ../share/names
import ../share/scoring
import ../share/trial { Name, Plan, Standards }
import ./access
import ./saved_rows
import ./state { Season, State, Variety }
import ./varieties

// `unfinished` is how many more of the user's fields would count if they rated the standards now.
pub data ListedSeason {
  key id: Text,
  season: ShownSeason,
  on_trial: Int,
  own_fields: Int,
  unfinished: Int,
}

// The latest year comes first.
export query list(user: User, db: State) -> List<ListedSeason> {
  db.seasons.all()
    .keys()
    .map(id => listed(db, user, id))
    .sorted_by(it => (-it.season.plan.year, names.key(it.season.plan.crop)))
}

// This is public for the proof in src/secrecy.stet.
pub fn listed(db: State, user: User, id: Str) -> ListedSeason {
  claim if succeeds {
    result.unfinished
      == access.own_field_ids(db, user, id).count(field_id => is_unfinished(db, user, id, field_id))
  }

  season = one(user, db, id)
  field_ids = access.own_field_ids(db, user, id)
  unfinished = field_ids.count(field_id => {
    season.closed_at is none
      and access.set_aside_for(db, user, id, field_id) is none
      and scoring.yardstick_of(access.scorecard(db, user, id, field_id), season.standards) is none
  })

  on_trial = db.varieties.count_under(id) - season.standard_names.size
  ListedSeason { id, season, on_trial, own_fields: field_ids.size, unfinished }
}

pub data ShownSeason {
  plan: Plan,
  standards: Standards,
  standard_names: List<Text>,
  closed_at: Moment?,
  may_run: Bool,
  may_see_results: Bool,
}

export query one(user: User, db: State, season_id: Text) -> ShownSeason {
  season = access.season(db, user, season_id)
  ShownSeason {
    plan: season.plan,
    standards: season.standards,
    standard_names: varieties.standard_names(db, season_id, season.standards),
    closed_at: season.closed_at,
    may_run: access.may_run(db, user, season_id),
    may_see_results: access.may_see_results(db, user, season_id),
  }
}

export mutation start(
  user: User,
  edit db: State,
  edit tx: Tx,
  plan: Plan,
  first_standard: Name,
  second_standard: Name,
) -> Text {
  access.check_adviser(user)
  id = tx.new_id()
  check_title_is_free(db, id, plan)
  if names.key(first_standard) == names.key(second_standard) {
    fail calls.invalid("Choose two different standards.", field: "second_standard")
  }

  standards = Standards { first: tx.new_id(), second: tx.new_id() }
  db.varieties.insert((id, standards.first), Variety { name: first_standard })
  db.varieties.insert((id, standards.second), Variety { name: second_standard })
  db.seasons.insert(id, Season { plan, standards })
  id
}

export mutation change(user: User, edit db: State, season_id: Text, plan: Edit<Plan>) -> Plan {
  var season = access.season_to_run(db, user, season_id)
  season.plan = plan.over(season.plan)
  check_title_is_free(db, season_id, season.plan)
  db.seasons.put(season_id, season)
  season.plan
}

fn check_title_is_free(db: State, id: Str, plan: Plan) {
  crop = names.key(plan.crop)
  for row in db.seasons.all() {
    other = row.value().plan
    if row.key() != id and other.year == plan.year and names.key(other.crop) == crop {
      fail calls.invalid("There's already a season called {other.title()}.", field: "crop")
    }
  }
}

pub spec fn is_unfinished(db: State, user: User, season_id: Str, field_id: Str) -> Bool {
  season = db.seasons.row(season_id) else return false
  first = saved_rows.rating_shown_to(db, user, (season_id, field_id, season.standards.first))
  second = saved_rows.rating_shown_to(db, user, (season_id, field_id, season.standards.second))
  season.closed_at is none
    and saved_rows.shown_to(user, db.set_aside.row((season_id, field_id))) is none
    and (first is none or second is none)
}
