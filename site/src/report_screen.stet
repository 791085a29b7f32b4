// One variety's verdict, with every field that it rests on.
import fields
import icons { Icon }
import extra/data_table { column }
import ../../share/scoring { Condition }
import ../../share/trial { HardLine }
import ../../share/verdicts { Comparison }
import ../../src/seasons { ShownSeason }
import ../../src/variety_report { Finding, Report }
import ./badges { StatusBadge }
import ./field_status { Status }
import ./layout { Shell }
import ./result_views { Leads, VerdictHeading }
import ./scatter_chart { ScatterChart }
import ./wording

view ReportScreen(season_id: Text, id: Text) at "/seasons/{season_id}/results/{id}" in Shell {
  live season = await Server.seasons.one(season_id)
  live report = await Server.variety_report.one(season_id, id)

  <title>"{@report.name} in {@season.plan.title()}"</title>
  <header>
    <hgroup>
      <p>
        <a class="back" href="/seasons/{season_id}/results">
          <Icon name={icons.chevron_left}/>{@season.plan.title()}
        </a>
      </p>
      <h1>{@report.name}</h1>
      <p>{@report.note}</p>
    </hgroup>
  </header>
  <VerdictHeading assessment={@report.assessment} remarks={remarks_on(@report, @season)}/>
  <Leads assessment={@report.assessment}/>
  <div class="side-by-side">
    <ScatterChart report={@report} hard_below={@season.plan.hard_below}/>
    <Findings season_id={season_id} rows={rows_of(@report.findings, @season.plan.hard_below)}/>
  </div>
}

fn remarks_on(report: Report, season: ShownSeason) -> List<Text> {
  var remarks = List<Text>()
  if report.hard_field_growers > 0 {
    growers = report.hard_field_growers.with_noun("grower", "growers")
    remarks.push("Its results in hard fields come from {growers}.")
  }

  if season.closed_at is none { remarks.push("The season is still open.") }
  remarks
}

// `field_id` is empty for another grower's field.
data Row {
  number: Int,
  field_id: Text,
  name: Text,
  grower: Text,
  condition: Condition,
  standards: F64,
  rating: Int,
  lead: F64,
}

Row is fields.Fields

fn rows_of(findings: [Finding], hard_below: HardLine) -> List<Row> {
  var rows = List<Row>()
  for number, finding in findings {
    Comparison { rating, yardstick } = finding.comparison
    rows.push(Row {
      number,
      field_id: finding.source?.field_id else "",
      name: finding.source?.name else "Another grower's",
      grower: finding.source?.grower else "",
      condition: yardstick.condition(hard_below),
      standards: yardstick.average(),
      rating,
      lead: F64(rating) - yardstick.average(),
    })
  }

  rows
}

view Findings(season_id: Text, rows: List<Row>) {
  live columns = [
    column("name", "Field", cell_class: "wrap"),
    column("condition", "Judged", cell_class: "card-top"),
    column("standards", "Standards"),
    column("rating", "Rating"),
    column("lead", "Lead"),
  ]
  var query = data_table.Query { page_size: 10 }
  live table =
    data_table.table(rows, row => "{row.number}", @columns, @query, on.query: @query = value)

  <div class="stack">
    <data_table.Table
      table={@table}
      label="Field by field"
      empty="It hasn't been rated in a field that counts."
    >
      view cell(row, name) {
        match name {
          "name" if row.field_id.is_empty() => <span class="muted">{row.name}</span>
          "name" => <span>
            <a href="/seasons/{season_id}/fields/{row.field_id}">
              {row.name}
            </a> <small class="muted">" {row.grower}"</small>
          </span>
          "condition" => <StatusBadge status={Status.of(row.condition)}/>
          "standards" => "{row.standards.to_fixed(1)}"
          "rating" => "{row.rating}"
          else => <strong>{wording.lead(row.lead)}</strong>
        }
      }
    </data_table.Table>
    <data_table.Footer table={@table}/>
  </div>
}
