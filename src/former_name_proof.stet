// Proves that a former name makes no difference to a season's own results. Nothing calls this code.
import server/backend { User }
import ../share/trial { Name }
import ./results
import ./state { State, Variety }
import ./variety_report

// Any variety, in any season, is given a former name or has it changed or removed.
pub data FormerName { key: (Text, Text), name: Name? }

fn FormerName.save(self, edit db: State) {
  saved = db.varieties.get(@key) else return
  db.varieties.put(@key, Variety { ..saved, former_name: @name })
}

pub fn in_overview(edit db: State, user: User, change: FormerName, season_id: Text) -> Bool {
  claim if succeeds { result }

  before = results.overview(user, db, season_id)
  change.save(edit db)
  after = results.overview(user, db, season_id)
  before.progress == after.progress
    and before.varieties.all(it => after.varieties.has(it))
    and after.varieties.all(it => before.varieties.has(it))
}

pub fn in_report(
  edit db: State,
  user: User,
  change: FormerName,
  season_id: Text,
  id: Text,
) -> Bool {
  claim if succeeds { result }

  before = variety_report.one(user, db, season_id, id)
  change.save(edit db)
  after = variety_report.one(user, db, season_id, id)
  before.name == after.name and before.assessment == after.assessment
}
