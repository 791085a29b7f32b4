// The first screen, which lists the seasons.
import icons { Icon }
import ../../src/account
import ../../src/seasons { ListedSeason }
import ./layout { Shell }

view Home() at "/" in Shell {
  live listed = await Server.seasons.list()
  live is_adviser = await Server.account.is_adviser()

  <title>"Seasons"</title>
  <header>
    <hgroup>
      <h1>"Seasons"</h1>
      <p>"Which varieties hold up in a hard field, and which need a good year?"</p>
    </hgroup>
    if @is_adviser {
      <a class="button primary" href="/new-season"><Icon name={icons.plus}/>"Start a season"</a>
    }
  </header>
  if @listed.is_empty() {
    <div class="empty">
      <Icon name={icons.sprout}/>
      <h2>"No seasons yet"</h2>
      <p>"Once an adviser has started one, growers can add their fields here."</p>
    </div>
  }
  <ul class="cards">
    for season in @listed { <SeasonCard season={season}/> }
  </ul>
}

view SeasonCard(season: ListedSeason) {
  <li class="card stack season">
    <h3><a class="cover" href="/seasons/{season.id}/my-fields">{season.plan.title()}</a></h3>
  </li>
}
