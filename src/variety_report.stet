// The evidence behind one variety's verdict.
import calls
import server/backend { User }
import ../share/verdicts { Assessment, Comparison }
import ./access { Entry }
import ./account
import ./results
import ./state { State }

pub data Source { field_id: Text, name: Text, grower: Text }

// `source` is none for a field that the user may not see.
pub data Finding { comparison: Comparison, source: Source? }

pub data Report {
  name: Text,
  note: Text,
  assessment: Assessment,
  hard_field_growers: Int,
  findings: List<Finding>,
}

export query one(user: User, db: State, season_id: Text, variety_id: Text) -> Report {
  season = access.season(db, user, season_id)
  entries = access.entries(db, user, season_id)
  variety = access.variety(db, user, season_id, variety_id)
  if season.standards.has(variety_id) {
    fail calls.not_found("{variety.name} is a standard, so it has no verdict of its own.")
  }

  question = results.question_about(season, variety_id)
  var findings = List<Finding>(), hard_field_growers = Set<Text>()
  for entry in entries {
    comparison = verdicts.compare(entry.card, question) else continue
    findings.push(Finding { comparison, source: source_of(db, user, season_id, entry) })
    if comparison.yardstick.condition(question.hard_below) is :hard {
      _ = hard_field_growers.add(entry.grower_id)
    }
  }

  // The order in which fields were added could hint at whose they are, so none of it is kept.
  findings.sort_by(finding => {
    Comparison { rating, yardstick } = finding.comparison
    (yardstick.total(), rating, yardstick.first, finding.source is none)
  })

  Report {
    name: variety.name,
    note: variety.note,
    assessment: verdicts.assess(entries.map(entry => entry.card), question),
    hard_field_growers: hard_field_growers.size,
    findings,
  }
}

fn source_of(db: State, user: User, season_id: Str, entry: Entry) -> Source? {
  found = try access.find_field(db, user, season_id, entry.field_id)
  Source {
    field_id: entry.field_id,
    name: found.details.name,
    grower: account.name_of(db, found.grower_id),
  }
}
