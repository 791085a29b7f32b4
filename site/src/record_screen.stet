// A record of several seasons. Its address has the chosen years.
import browser
import icons { Icon }
import ../../src/records { Record, Years }
import ./layout { Shell }
import ./lead_chart { ChartedVariety, LeadChart }
import ./result_views { Counts }
import ./spreadsheets
import ./wording

view RecordScreen(
  season_id: Text,
  edit from: Int? = none,
  edit to: Int? = none,
) at "/seasons/{season_id}/record" in Shell {
  live record = await Server.records.one(season_id, @from, @to)
  live title = wording.record_title(@record.outline.crop)

  // The record lags behind a choice while it's being fetched.
  live wanted = Years { first: @from else @record.chosen.first, last: @to else @record.chosen.last }
  live offered = Set.of(@record.outline.years + [@wanted.first, @wanted.last]).into_list().sorted()

  // Both years go in the address, so that it shows the same seasons after another has closed.
  fn choose(first: Int, last: Int) { (@from, @to) = (first, last) }

  fn download() {
    name = "{@title}, {wording.years(@record.chosen)}.csv"
    Files.download(File([spreadsheets.of_record(@record)], name))
  }

  <title>{@title}</title>
  <header>
    <hgroup>
      <h1>{@title}</h1>
      standards = @record.outline.standard_names.join(" and ")
      <p>
        "Closed seasons against {standards}. Each field is hard or kind by its own season's line."
      </p>
    </hgroup>
  </header>
  <div class="years">
    <YearInput
      label="First year"
      offered={@offered}
      year={@wanted.first}
      on.choose={choose(value, max(value, @wanted.last))}
    />
    <YearInput
      label="Last year"
      offered={@offered}
      year={@wanted.last}
      on.choose={choose(min(value, @wanted.first), value)}
    />
  </div>
  <SeasonsUsed record={@record}/>
  if not @record.seasons.is_empty() {
    <Counts progress={@record.totals.progress}/>
    <div class="heading-row">
      <h2>"Each variety against the standards"</h2>
      <button on.click={download()}><Icon name={icons.download}/>"Download these years"</button>
    </div>
    <LeadChart varieties={charted(season_id, @record)}/>
  }
}

fn charted(season_id: Str, record: Record) -> List<ChartedVariety> {
  Years { first, last } = record.chosen
  record.totals.varieties.map(variety => ChartedVariety {
    id: variety.name_key,
    name: variety.name,
    details: "/seasons/{season_id}/record/variety?name={variety.name_key}&from={first}&to={last}",
    assessment: variety.judgment.assessment,
    other_names: wording.also_listed_as(variety),
    misses: wording.misses(variety.judgment),
  })
}

view YearInput(label: Str, offered: List<Int>, year: Int, on.choose: Int) {
  <label>
    {label}
    <select aria-label={label} value={year} on.change={on.choose(value)}>
      for option in offered { <option value={option}>"{option}"</option> }
    </select>
  </label>
}

view SeasonsUsed(record: Record) {
  <div class="stack">
    if record.seasons.is_empty() {
      <p class="empty">"There are no closed seasons in those years."</p>
    } else {
      <p class="used">
        "This uses {record.seasons.size.with_noun("season", "seasons")}: "
        for at, season in record.seasons.reversed() {
          if at > 0 { ", " }
          <a href="/seasons/{season.id}/results">{season.title}</a>
        }
        "."
      </p>
    }
    for season in record.left_out {
      <p class="left-out muted">
        <a href="/seasons/{season.id}/record">{season.title}</a>
        " is left out, since its standards were {season.standard_names.join(" and ")}."
      </p>
    }
  </div>
}
