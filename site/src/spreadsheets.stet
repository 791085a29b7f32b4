// The spreadsheets that can be downloaded, as the text of CSV files.
import csv
import ../../share/verdicts { Assessment, Tally }
import ../../src/fields { ShownField }
import ../../src/records { Record }
import ../../src/seasons { ShownSeason }
import ../../src/varieties { ListedVariety }
import ./field_rows { FieldRow }
import ./wording

// Without the byte order mark, Excel garbles accented letters.
fn finish(edit writer: csv.Writer) -> Text { "\u{feff}{writer.take_text()}" }

// ## A season's ratings

// There's a row for each field, and a column for each variety. `emails` is by user id.
pub fn of_ratings(
  season: ShownSeason,
  listed: [ListedVariety],
  every_field: [ShownField],
  emails: Map<Text, Text>,
) -> Text {
  var writer = csv.Writer.for_people(',', [:words, :words, :words, :words, :words, :words])
  headings: List<Text> = ["Grower", "Email", "Field", "Soil", "Note", "Judged"]
  writer.write_row(headings + listed.map(variety => Text(variety.details.name)))
  for field in every_field {
    row = FieldRow(season, field, emails.get(field.grower_id) else "")
    about: List<Text> = [
      row.grower,
      row.email,
      row.name,
      row.soil,
      field.details.note,
      row.status.label,
    ]
    ratings = listed.map(variety => field.ratings.get(variety.id).map(rating => "{rating}") else "")
    writer.write_row(about + ratings)
  }

  finish(edit writer)
}

// ## A record's chosen years

const record_headings: List<Text> = [
  "Variety", "Verdict", "Years",
  "Hard fields", "Ahead in hard fields", "Lead in hard fields",
  "Kind fields", "Ahead in kind fields", "Lead in kind fields",
]

pub fn of_record(record: Record) -> Text {
  var writer = csv.Writer.for_people(',', [:words, :words, :words])
  writer.write_row(record_headings)
  for variety in record.totals.varieties {
    Assessment { hard, kind, verdict } = variety.judgment.assessment
    about: List<Text> = [variety.name, wording.verdict_title(verdict), wording.years(record.chosen)]
    writer.write_row(about + figures(hard) + figures(kind))
  }

  finish(edit writer)
}

fn figures(tally: Tally) -> List<Text> {
  lead = tally.averages().map(averages => wording.lead_as_number(averages.lead)) else ""
  ["{tally.fields}", "{tally.ahead_in}", lead]
}
