// A record's chosen years as a spreadsheet.
import csv
import ../../share/verdicts { Assessment, Tally }
import ../../src/records { Record }
import ./wording

const headings: List<Text> = [
  "Variety", "Verdict", "Years",
  "Hard fields", "Ahead in hard fields", "Lead in hard fields",
  "Kind fields", "Ahead in kind fields", "Lead in kind fields",
]

pub fn spreadsheet(record: Record) -> Text {
  var sheet = csv.Writer.for_people(',', [:words, :words, :words])
  sheet.write_row(headings)
  for variety in record.totals.varieties {
    Assessment { hard, kind, verdict } = variety.judgment.assessment
    about: List<Text> = [variety.name, wording.verdict_title(verdict), wording.years(record.chosen)]
    sheet.write_row(about + figures(hard) + figures(kind))
  }

  // Without this mark, Excel garbles accented letters.
  "\u{feff}{sheet.take_text()}"
}

fn figures(tally: Tally) -> List<Text> {
  lead = tally.averages().map(averages => wording.lead_as_number(averages.lead)) else ""
  ["{tally.fields}", "{tally.ahead_in}", lead]
}
