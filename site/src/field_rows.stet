// A field as a row of a list or a table.
import fields
import ../../share/scoring
import ../../src/fields as server_fields { ShownField }
import ../../src/seasons { ShownSeason }
import ./field_status { Status }

// `standards` is their average, and `rated` counts the other varieties. Only advisers have `email`.
// A table sorts by `standards`, but its search needs the text that's shown.
pub data FieldRow {
  key id: Text,
  name: Text,
  grower: Text,
  email: Text,
  soil: Text,
  status: Status,
  standards: F64?,
  standards_shown: Text,
  rated: Int,
}

pub FieldRow is fields.Fields { writes_null = true }

pub fn FieldRow.new(season: ShownSeason, field: ShownField, email: Str = "") -> FieldRow {
  yardstick = scoring.yardstick_of(field.ratings, season.standards)
  condition = yardstick?.condition(season.plan.hard_below)
  FieldRow {
    id: field.id,
    name: field.details.name,
    grower: field.grower,
    email,
    soil: field.details.soil.label(),
    status: if field.set_aside_for is none { Status.of(condition) } else { :set_aside },
    standards: yardstick?.average(),
    standards_shown: yardstick?.average().to_fixed(1) else "–",
    rated: field.ratings.count((id, _) => not season.standards.has(id)),
  }
}
