// The first screen, which lists the seasons.
import icons { Icon }
import ../../share/verdicts { enough_fields }
import ../../src/account
import ../../src/records { Outline }
import ../../src/seasons { ListedSeason }
import ./badges { SeasonStatus }
import ./layout { Shell }
import ./wording

view Home() at "/" in Shell {
  live listed = await Server.seasons.list()
  live outlines = await Server.records.list()
  live is_adviser = await Server.account.is_adviser()

  <title>"Seasons"</title>
  <header>
    <hgroup>
      <h1>"Seasons"</h1>
      <p>"Which varieties hold up in a hard field, and which need a good year?"</p>
    </hgroup>
    if @is_adviser {
      <a class="button primary" href="/new-season"><Icon name={icons.plus}/>"Start a season"</a>
    }
  </header>
  if @listed.is_empty() {
    <div class="empty">
      <Icon name={icons.sprout}/>
      <h2>"No seasons yet"</h2>
      <p>"Once an adviser has started one, growers can add their fields here."</p>
    </div>
  }
  <Seasons title="Open for ratings" listed={@listed.filter(it => it.season.closed_at is none)}/>
  <Records outlines={@outlines}/>
  <Seasons title="Final results" listed={@listed.filter(it => it.season.closed_at is not none)}/>
  <HowItWorks/>
}

view Seasons(title: Str, listed: List<ListedSeason>) {
  if not listed.is_empty() {
    <div class="stack season-group">
      <h2>{title}</h2>
      <ul class="cards">
        for one in listed { <SeasonCard listed={one}/> }
      </ul>
    </div>
  }
}

view SeasonCard(listed: ListedSeason) {
  live season = listed.season
  live section = if @season.may_see_results { "results" } else { "my-fields" }

  <li class="card stack season">
    <p><SeasonStatus closed_at={@season.closed_at}/></p>
    <h3><a class="cover" href="/seasons/{listed.id}/{@section}">{@season.plan.title()}</a></h3>
    standards = @season.standard_names.join(" and ")
    <p class="muted">"{listed.on_trial.with_noun("variety", "varieties")} against {standards}"</p>
    if listed.own_fields > 0 {
      <p class="own">
        "You have {listed.own_fields.with_noun("field", "fields")}."
        if listed.unfinished > 0 {
          <strong class="warning">
            " {listed.unfinished} won't count until both standards are rated."
          </strong>
        }
      </p>
    }
  </li>
}

view Records(outlines: List<Outline>) {
  if not outlines.is_empty() {
    <div class="stack season-group">
      <h2>"Across the years"</h2>
      <ul class="cards">
        for outline in outlines {
          <li class="card stack record">
            <h3>
              <a class="cover" href="/seasons/{outline.id}/record">
                {wording.record_title(outline.crop)}
              </a>
            </h3>
            seasons = outline.years.size.with_noun("closed season", "closed seasons")
            <p class="muted">"{seasons} against {outline.standard_names.join(" and ")}"</p>
          </li>
        }
      </ul>
    </div>
  }
}

view HowItWorks() {
  <section class="how-it-works" aria-label="How it works">
    <div class="columns">
      <hgroup>
        <h3>"1. Rate side by side"</h3>
        <p>
          "In each field, growers rate every variety that they planted from 1 to 9, including two standards that everyone grows."
        </p>
      </hgroup>
      <hgroup>
        <h3>"2. The standards judge the field"</h3>
        <p>
          "Where they did badly, the field was hard. Where they did well, it was kind. A field without both doesn't count."
        </p>
      </hgroup>
      <hgroup>
        <h3>"3. See what holds up"</h3>
        <p>
          "A variety that beats the standards on average across {enough_fields} or more hard fields, and in most of them, is dependable. One that's only ahead in kind fields needs a good year."
        </p>
      </hgroup>
    </div>
  </section>
}
