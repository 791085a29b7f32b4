// One field, which its grower can change and an adviser can read.
import calls
import icons { Icon }
import router
import widgets/dialog
import ../../share/scoring
import ../../src/fields { ShownField }
import ../../src/seasons
import ../../src/varieties
import ./badges { SeasonStatus }
import ./field_forms { FieldEditor }
import ./layout { Shell }
import ./score_sheet { ScoreSheet }
import ./setting_aside { SetAsideButton }

view FieldScreen(season_id: Text, id: Text) at "/seasons/{season_id}/fields/{id}" in Shell {
  live season = await Server.seasons.one(season_id)
  live field = await Server.fields.one(season_id, id)
  live listed = await Server.varieties.list(season_id)
  live tap_times = await Server.fields.tap_times(season_id, id)
  live section = if @field.is_mine { "my-fields" } else { "all-fields" }

  <title>{@field.details.name}</title>
  <header>
    <hgroup>
      <p>
        <a class="back" href="/seasons/{season_id}/{@section}">
          <Icon name={icons.chevron_left}/>{@season.plan.title()}
        </a>
      </p>
      <h1>{@field.details.name}</h1>
      <p>"{@field.grower} · {@field.details.soil.label()}"</p>
    </hgroup>
    if @field.may_edit { <FieldButtons season_id={season_id} field={@field}/> }
    if @season.may_run { <SetAsideButton season_id={season_id} field={@field}/> }
    if @season.closed_at is not none { <SeasonStatus closed_at={@season.closed_at}/> }
  </header>
  if @field.set_aside_for is some(reason) {
    <div class="alert warning">
      <p><strong>"An adviser has left this field out of the results: "</strong>{reason}</p>
    </div>
  }
  if @field.may_edit and not @season.plan.guidance.is_blank() {
    <div class="alert primary">
      <p class="written"><strong>"From the advisers: "</strong>{@season.plan.guidance}</p>
    </div>
  }
  <div class="with-aside">
    <ScoreSheet
      season_id={season_id}
      season={@season}
      field={@field}
      listed={@listed}
      tap_times={@tap_times}
    />
    <aside class="stack">
      <NoteCard title="How the season went" text={@field.details.note}/>
      <div class="card stack">
        <h3>"The scale"</h3>
        <dl class="scale-key">
          for rating in reverse 1..=9 { <dt>"{rating}"</dt> <dd>{scoring.describe(rating)}</dd> }
        </dl>
        if @field.may_edit {
          <p class="muted">
            "Each rating is saved as you choose it. Without a signal, it waits on this device until there is one."
          </p>
        }
      </div>
    </aside>
  </div>
}

view NoteCard(title: Str, text: Str) {
  if not text.is_blank() {
    <div class="card stack"><h3>{title}</h3><p class="written">{text}</p></div>
  }
}

view FieldButtons(season_id: Text, field: ShownField) {
  live decision = calls.deciding_on(field)
  var is_editing = false

  action delete() {
    skip if running

    question: Text = "Delete {field.details.name} and its ratings?"
    if not await dialog.confirm(question, accept: "Delete", is_destructive: true) { return }
    await Server.fields.remove(season_id, @decision.seen)
    router.replace("/seasons/{season_id}/my-fields")
  }

  <button class="ghost" on.click={@is_editing = true}>
    <Icon name={icons.pencil}/>"Edit details"
  </button>
  <button class="ghost" on.click={delete()}><Icon name={icons.trash_2}/>"Delete field"</button>
  if @is_editing {
    <FieldEditor season_id={season_id} field={field} on.close={@is_editing = false}/>
  }
}
