// One field, which its grower can change and an adviser can read.
import calls
import icons { Icon }
import router
import widgets/dialog
import ../../src/fields { ShownField }
import ../../src/seasons
import ./field_forms { FieldEditor }
import ./layout { Shell }

view FieldScreen(season_id: Text, id: Text) at "/seasons/{season_id}/fields/{id}" in Shell {
  live season = await Server.seasons.one(season_id)
  live field = await Server.fields.one(season_id, id)

  <title>{@field.details.name}</title>
  <header>
    <hgroup>
      <p>
        <a class="back" href="/seasons/{season_id}/my-fields">
          <Icon name={icons.chevron_left}/>{@season.plan.title()}
        </a>
      </p>
      <h1>{@field.details.name}</h1>
      <p>"{@field.grower} · {@field.details.soil.label()}"</p>
    </hgroup>
    if @field.may_edit { <FieldButtons season_id={season_id} field={@field}/> }
  </header>
  if not @field.details.note.is_blank() { <p class="written">{@field.details.note}</p> }
}

view FieldButtons(season_id: Text, field: ShownField) {
  live decision = calls.deciding_on(field)
  var is_editing = false

  action delete() {
    skip if running

    question: Text = "Delete {field.details.name} and its ratings?"
    if not await dialog.confirm(question, accept: "Delete", is_destructive: true) { return }
    await Server.fields.remove(season_id, @decision.seen)
    router.replace("/seasons/{season_id}/my-fields")
  }

  <button class="ghost" on.click={@is_editing = true}>
    <Icon name={icons.pencil}/>"Edit details"
  </button>
  <button class="ghost" on.click={delete()}><Icon name={icons.trash_2}/>"Delete field"</button>
  if @is_editing {
    <FieldEditor season_id={season_id} field={field} on.close={@is_editing = false}/>
  }
}
