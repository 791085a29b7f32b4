// A grower's own fields in one season.
import icons { Icon }
import ../../src/fields
import ../../src/seasons
import ./badges { StatusBadge }
import ./field_forms { NewFieldDialog }
import ./field_rows { FieldRow }
import ./season_layout { SeasonLayout }

view MyFields(season_id: Text) at "/seasons/{season_id}/my-fields" in SeasonLayout {
  live season = await Server.seasons.one(season_id)
  live mine = await Server.fields.mine(season_id)
  var is_adding = false

  <div class="heading-row">
    <hgroup>
      <h2>"Your fields"</h2>
      <p>"Every field where the varieties grew side by side helps, and the poor ones help most."</p>
    </hgroup>
    if @season.closed_at is none {
      <button class="primary" on.click={@is_adding = true}>
        <Icon name={icons.plus}/>"Add a field"
      </button>
    }
  </div>
  if @mine.is_empty() { <p class="empty">"You have no fields in this season."</p> }
  <ul class="cards">
    for field in @mine {
      <FieldCard season_id={season_id} row={FieldRow(@season, field)}/>
    }
  </ul>
  if not @season.may_see_results {
    <p class="muted">
      "You'll see the results from everyone's fields once an adviser closes the season."
    </p>
  }
  if @is_adding {
    <NewFieldDialog season_id={season_id} on.close={@is_adding = false}/>
  }
}

view FieldCard(season_id: Text, row: FieldRow) {
  <li class="card stack">
    <h3><a class="cover" href="/seasons/{season_id}/fields/{row.id}">{row.name}</a></h3>
    <p class="muted">
      "{row.soil} · {row.rated.with_noun("trial variety", "trial varieties")} rated"
    </p>
    <p class="row">
      <StatusBadge status={row.status}/>
      <small>
        if row.standards is some(average) {
          "Standards average {average.to_fixed(1)}"
        } else if row.status is :unfinished {
          "Both standards need a rating"
        }
      </small>
    </p>
  </li>
}
