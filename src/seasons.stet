// A season is one year's trial of one crop.
import calls
import unicode
import server/backend { Tx, User }
import ../share/trial { Plan }
import ./access
import ./state { Season, State }

pub data ListedSeason { key id: Text, plan: Plan }

// The latest year comes first.
export query list(_user: User, db: State) -> List<ListedSeason> {
  listed = db.seasons.all().map(row => ListedSeason { id: row.key(), plan: row.value().plan })
  listed.sorted_by(season => (-season.plan.year, unicode.name_key(season.plan.crop)))
}

export mutation start(user: User, edit db: State, edit tx: Tx, plan: Plan) -> Text {
  access.check_adviser(user)
  id = tx.new_id()
  check_title_is_free(db, id, plan)
  db.seasons.insert(id, Season { plan })
  id
}

fn check_title_is_free(db: State, id: Str, plan: Plan) {
  crop = unicode.name_key(plan.crop)
  for row in db.seasons.all() {
    other = row.value().plan
    if row.key() != id and other.year == plan.year and unicode.name_key(other.crop) == crop {
      fail calls.invalid("There's already a season called {other.title()}.", field: "crop")
    }
  }
}
