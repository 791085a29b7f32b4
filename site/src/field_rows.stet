// A field as a row of a list or a spreadsheet.
import csv
import fields
import ../../share/scoring { Condition }
import ../../src/fields as server_fields { ShownField }
import ../../src/seasons { ShownSeason }
import ../../src/varieties { ListedVariety }

pub table Status | label: Str {
  hard           | "Hard field"
  kind           | "Kind field"
  unfinished     | "Not counted"
  set_aside      | "Set aside"
}

pub fn Status.of(condition: Condition?) -> Status {
  match condition {
    some(:hard) => :hard
    some(:kind) => :kind
    none => :unfinished
  }
}

// `standards` is their average, and `rated` counts the other varieties. Only advisers have `email`.
// A table sorts by `standards`, but its search needs the text that's shown.
pub data FieldRow {
  key id: Text,
  name: Text,
  grower: Text,
  email: Text,
  soil: Text,
  status: Status,
  standards: F64?,
  standards_shown: Text,
  rated: Int,
}

pub FieldRow is fields.Fields { writes_null = true }

pub fn FieldRow.new(season: ShownSeason, field: ShownField, email: Str = "") -> FieldRow {
  yardstick = scoring.yardstick_of(field.ratings, season.standards)
  condition = yardstick?.condition(season.plan.hard_below)
  FieldRow {
    id: field.id,
    name: field.details.name,
    grower: field.grower,
    email,
    soil: field.details.soil.label(),
    status: if field.set_aside_for is none { Status.of(condition) } else { :set_aside },
    standards: yardstick?.average(),
    standards_shown: yardstick?.average().to_fixed(1) else "–",
    rated: field.ratings.count((id, _) => not season.standards.has(id)),
  }
}

// There's a row for each field, and a column for each variety. `emails` is by user id.
pub fn spreadsheet(
  season: ShownSeason,
  listed: [ListedVariety],
  every_field: [ShownField],
  emails: Map<Text, Text>,
) -> Text {
  var sheet = csv.Writer.for_people(',', [:words, :words, :words, :words, :words, :words])
  headings: List<Text> = ["Grower", "Email", "Field", "Soil", "Note", "Judged"]
  sheet.write_row(headings + listed.map(variety => Text(variety.details.name)))
  for field in every_field {
    row = FieldRow(season, field, emails.get(field.grower_id) else "")
    about: List<Text> = [
      row.grower,
      row.email,
      row.name,
      row.soil,
      field.details.note,
      row.status.label,
    ]
    ratings = listed.map(variety => field.ratings.get(variety.id).map(rating => "{rating}") else "")
    sheet.write_row(about + ratings)
  }

  // Without this mark, Excel garbles accented letters.
  "\u{feff}{sheet.take_text()}"
}
