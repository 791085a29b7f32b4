// The evidence behind one variety's verdict.
import calls
import server/backend { User }
import ../share/verdicts { Assessment, Comparison }
import ./access { Entry }
import ./account
import ./results
import ./saved_rows
import ./state { State }

pub data Source { field_id: Text, name: Text, grower: Text }

// `source` is none for a field that the user may not see.
pub data Finding { comparison: Comparison, source: Source? }

pub data Report {
  name: Text,
  note: Text,
  assessment: Assessment,
  hard_field_growers: Int,
  findings: List<Finding>,
}

export query one(user: User, db: State, season_id: Text, variety_id: Text) -> Report {
  claim succeeds
    == (saved_rows.has_results_for(db, user, season_id)
      and saved_rows.name_on_trial(db, season_id, variety_id) is not none)
  claim if succeeds {
    saved_rows.name_on_trial(db, season_id, variety_id) == result.name
  }

  claim if succeeds {
    gathered = access.entries(db, user, season_id)
    saved_rows.is_judged(db, season_id, gathered, variety_id, result.assessment)
  }

  claim if succeeds and result.assessment.verdict == :dependable {
    saved_rows.has_three_hard_fields(db, season_id, variety_id)
  }

  // There's one finding for each field behind the verdict, and no other.
  claim if succeeds and saved_rows.question(db, season_id, variety_id) is some(asked) {
    is_permutation(
      result.findings.map(finding => finding.comparison),
      access.entries(db, user, season_id).filter_map(entry => verdicts.compare(entry.card, asked)),
    )
  }

  // A grower is never told what a neighbor's field is called, or whose it is.
  claim if succeeds {
    every finding in result.findings { is_fit_to_show(db, user, season_id, finding.source) }
  }

  season = access.season(db, user, season_id)
  entries = access.entries(db, user, season_id)
  variety = access.variety(db, user, season_id, variety_id)
  if season.standards.has(variety_id) {
    fail calls.not_found("{variety.name} is a standard, so it has no verdict of its own.")
  }

  question = results.question_about(season, variety_id)
  var findings = List<Finding>()
  for entry in entries {
    comparison = verdicts.compare(entry.card, question) else continue
    findings.push(Finding { comparison, source: source_of(db, user, season_id, entry) })
  }

  // Saying this before the sort keeps the proof about the findings quick.
  prove findings.map(finding => finding.comparison)
    == entries.filter_map(entry => verdicts.compare(entry.card, question))

  // The order in which fields were added could hint at whose they are, so none of it is kept.
  findings.sort_by(finding => {
    Comparison { rating, yardstick } = finding.comparison
    (yardstick.total(), rating, yardstick.first, finding.source is none)
  })

  assessment = verdicts.assess(entries.map(entry => entry.card), question)
  proof saved_rows.dependable_has_three_hard_fields(db, season_id, entries, variety_id, assessment)
  Report {
    name: variety.name,
    note: variety.note,
    assessment,
    hard_field_growers: Set.of(results.hard_growers(entries, question)).size,
    findings,
  }
}

fn source_of(db: State, user: User, season_id: Str, entry: Entry) -> Source? {
  claim is_fit_to_show(db, user, season_id, result)

  found = try access.find_field(db, user, season_id, entry.field_id)
  Source {
    field_id: entry.field_id,
    name: found.details.name,
    grower: account.name_of(db, found.grower_id),
  }
}

spec fn is_fit_to_show(db: State, user: User, season_id: Str, source: Source?) -> Bool {
  named = source else return true
  stored = db.fields.row((season_id, named.field_id)) else return false
  (stored.owner == user.id or saved_rows.is_adviser(user))
    and saved_rows.inside(some(stored))?.name == named.name
    and (db.names.row(stored.owner) == named.grower or named.grower == "")
}
