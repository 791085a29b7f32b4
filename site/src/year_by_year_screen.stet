// One variety's verdict in a record, and how it did in each of the chosen seasons.
import fields
import icons { Icon }
import extra/data_table { column }
import ../../share/names
import ../../share/scoring { Condition }
import ../../share/verdicts { Tally }
import ../../src/adding_up { PooledVariety }
import ../../src/records { ClosedSeason, Years }
import ./badges { Misses, VerdictLabel }
import ./layout { Shell }
import ./result_views { Leads, VerdictHeading }
import ./wording

// A variety has another id in each season, so `name` is any of its names, however it's written.
view YearByYear(
  season_id: Text,
  name: Text = "",
  from: Int? = none,
  to: Int? = none,
) at "/seasons/{season_id}/record/variety" in Shell {
  live record = await Server.records.one(season_id, from, to)
  live title = wording.record_title(@record.outline.crop)
  live wanted = names.key(name)
  live found = @record.totals.varieties.first_where(variety => variety.family.has(@wanted))

  Years { first, last } = @record.chosen

  <header>
    <hgroup>
      <p>
        <a class="back" href="/seasons/{season_id}/record?from={first}&to={last}">
          <Icon name={icons.chevron_left}/>{@title}
        </a>
      </p>
      <h1>{@found?.name else "Year by year"}</h1>
      if @found is some(variety) and wording.also_listed_as(variety) is some(other_names) {
        <p class="other-names">{other_names}</p>
      }
      <p>{wording.years(@record.chosen)}</p>
    </hgroup>
  </header>
  if @found is some(variety) {
    <title>{wording.record_title(variety.name)}</title>
    <VerdictHeading assessment={variety.judgment.assessment}/>
    <Misses misses={wording.misses(variety.judgment)}/>
    <Leads assessment={variety.judgment.assessment}/>
    <Seasons variety={variety} seasons={@record.seasons}/>
  } else {
    <title>{@title}</title>
    <p class="empty">"That variety wasn't on trial in a closed season in those years."</p>
  }
}

// `id` is that of the variety in one season, or of a season that didn't list it.
data Row { id: Text, title: Text }

Row is fields.Fields

fn rows_for(variety: PooledVariety, season: ClosedSeason) -> List<Row> {
  listed = variety.by_season.filter(own => own.season_id == season.id)
  if listed.is_empty() { return [Row { id: season.id, title: season.title }] }
  listed.map(own => Row { id: own.variety_id, title: season.title })
}

view Seasons(variety: PooledVariety, seasons: List<ClosedSeason>) {
  live rows = seasons.flat_map(season => rows_for(variety, season))
  live columns = [
    column("title", "Season", sortable: false, cell_class: "wrap"),
    column("verdict", "Verdict", cell_class: "card-top", has_data: false),
    column("hard", "In hard fields", cell_class: "wrap", has_data: false),
    column("kind", "In kind fields", cell_class: "wrap", has_data: false),
  ]
  live table = data_table.table(@rows, row => row.id, @columns)

  <div class="stack year-by-year">
    <h2>"Year by year"</h2>
    <data_table.Table table={@table} label="Year by year">
      view cell(row, name) {
        if variety.by_season.first_where(it => it.variety_id == row.id) is some(own) {
          match name {
            "title" => <a href="/seasons/{own.season_id}/results/{own.variety_id}">
              {row.title}
              if own.name_key != variety.name_key { ", as {own.name}" }
            </a>
            "verdict" => <VerdictLabel verdict={own.assessment.verdict}/>
            "hard" => <Figures condition={:hard} tally={own.assessment.hard}/>
            else => <Figures condition={:kind} tally={own.assessment.kind}/>
          }
        } else if name == "title" {
          {row.title}
        } else if name == "verdict" {
          <span class="muted">"Not on trial"</span>
        }
      }
    </data_table.Table>
    if @table.page_count > 1 { <data_table.Footer table={@table}/> }
    if @rows.size > seasons.size {
      <p class="counted-once muted">
        "Where a season listed it under more than one name, each field counts once in the figures at the top, with its lowest rating under those names."
      </p>
    }
  </div>
}

view Figures(condition: Condition, tally: Tally) {
  <div class="figures {condition.name}">
    if tally.averages() is some(averages) {
      <div><strong>{wording.lead(averages.lead)}</strong>", {wording.times_ahead(tally)}"</div>
    }
    <small class="muted">{wording.evidence(tally)}</small>
  </div>
}
