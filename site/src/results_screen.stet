// A season's results.
import icons { Icon }
import ../../src/results
import ../../src/seasons
import ./lead_chart { ChartedVariety, LeadChart }
import ./result_views { Counts }
import ./season_layout { SeasonLayout }

view Results(season_id: Text) at "/seasons/{season_id}/results" in SeasonLayout {
  live season = await Server.seasons.one(season_id)
  live overview = await Server.results.overview(season_id)
  live charted = @overview.varieties.map(variety => ChartedVariety {
    id: variety.id,
    name: variety.name,
    details: "/seasons/{season_id}/results/{variety.id}",
    assessment: variety.assessment,
  })

  <Counts progress={@overview.progress}/>
  <div class="heading-row">
    <hgroup>
      <h2>"Each variety against the standards"</h2>
      if @season.closed_at is none {
        <p>"These are the results so far. Growers will see them once the season is closed."</p>
      }
    </hgroup>
    if @season.closed_at is not none {
      <a class="button" href="/seasons/{season_id}/record">
        <Icon name={icons.calendar_range}/>"Across the years"
      </a>
    }
  </div>
  <LeadChart varieties={@charted}/>
}
