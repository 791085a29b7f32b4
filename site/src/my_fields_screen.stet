// A grower's own fields in one season.
import icons { Icon }
import ../../share/scoring
import ../../src/fields { ShownField }
import ../../src/seasons { ShownSeason }
import ./badges { ConditionBadge }
import ./field_forms { NewFieldDialog }
import ./season_layout { SeasonLayout }

view MyFields(season_id: Text) at "/seasons/{season_id}/my-fields" in SeasonLayout {
  live season = await Server.seasons.one(season_id)
  live mine = await Server.fields.mine(season_id)
  var is_adding = false

  <div class="heading-row">
    <hgroup>
      <h2>"Your fields"</h2>
      <p>"Every field where the varieties grew side by side helps, and the poor ones help most."</p>
    </hgroup>
    if @season.closed_at is none {
      <button class="primary" on.click={@is_adding = true}>
        <Icon name={icons.plus}/>"Add a field"
      </button>
    }
  </div>
  if @mine.is_empty() { <p class="empty">"You have no fields in this season."</p> }
  <ul class="cards">
    for field in @mine {
      <FieldCard season_id={season_id} season={@season} field={field}/>
    }
  </ul>
  if @is_adding {
    <NewFieldDialog season_id={season_id} on.close={@is_adding = false}/>
  }
}

view FieldCard(season_id: Text, season: ShownSeason, field: ShownField) {
  live yardstick = scoring.yardstick_of(field.ratings, season.standards)
  live on_trial = field.ratings.count((id, _) => not season.standards.has(id))

  <li class="card stack">
    <h3><a class="cover" href="/seasons/{season_id}/fields/{field.id}">{field.details.name}</a></h3>
    <p class="muted">
      "{field.details.soil.label()} · {@on_trial.with_noun("trial variety", "trial varieties")} rated"
    </p>
    <p class="row">
      <ConditionBadge condition={@yardstick?.condition(season.plan.hard_below)}/>
      <small>
        if @yardstick is some(yardstick) {
          "Standards average {yardstick.average().to_fixed(1)}"
        } else {
          "Both standards need a rating"
        }
      </small>
    </p>
  </li>
}
