// An adviser's table of every field in a season.
import browser
import icons { Icon }
import extra/data_table { DataTable, FilterOption, column }
import ../../src/oversight
import ../../src/people
import ../../src/seasons
import ../../src/varieties
import ./badges { StatusBadge }
import ./field_rows { FieldRow }
import ./field_status { Status }
import ./season_layout { SeasonLayout }
import ./spread_chart { SpreadChart }
import ./spreadsheets

view AllFields(season_id: Text) at "/seasons/{season_id}/all-fields" in SeasonLayout {
  live season = await Server.seasons.one(season_id)
  live every_field = await Server.oversight.all_fields(season_id)
  live listed = await Server.varieties.list(season_id)

  // Addresses come from the list of people, so that no reply which a grower can get has any.
  live everyone = await Server.people.list()
  live emails = Map.of(@everyone, person => (person.id, person.email))
  live rows =
    @every_field.map(field => FieldRow(@season, field, @emails.get(field.grower_id) else ""))
  live columns = [
    column("name", "Field"),
    column("grower", "Grower", filter: true),
    column("email", "Email", filter: true),
    column("soil", "Soil", filter: true),
    column("status", "Judged", options: Status.all.map(status => FilterOption {
      value: status.name,
      label: status.label,
    })),
    column("standards", "Standards", also_shows: ["standards_shown"]),
    column("rated", "Others rated"),
  ]
  live table = data_table.table(@rows, row => row.id, @columns, default_sort: "grower,email,name")

  fn download() {
    text = spreadsheets.of_ratings(@season, @listed, @every_field, @emails)
    Files.download(File([text], "{@season.plan.title()}.csv"))
  }

  <div class="heading-row">
    <h2>"Everyone's fields"</h2>
    <button on.click={download()}><Icon name={icons.download}/>"Download all ratings"</button>
  </div>
  if not @rows.is_empty() {
    <SpreadChart rows={@rows} hard_below={@season.plan.hard_below}/>
  }
  <DataTable table={@table} label="Fields" empty="No grower has added a field yet.">
    view cell(row, name) {
      match name {
        "name" => <a class="row-link" href="/seasons/{season_id}/fields/{row.id}">{row.name}</a>
        "status" => <StatusBadge status={row.status}/>
        "standards" => "{row.standards_shown}"
        else => "{@table.cell_text(row, name)}"
      }
    }
  </DataTable>
}
