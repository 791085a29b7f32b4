// The dialogs that add a field and change its details.
import editing { Draft }
import router
import ../../share/trial { Soil }
import ../../src/fields { Details, ShownField }
import ./layout { FormDialog, Input }

pub view NewFieldDialog(season_id: Text, on.close) {
  var draft = Draft<Details>.blank()

  <FormDialog label="New field" on.close={on.close()}>
    <form
      edits={edit @draft}
      key={season_id}
      on.submit={
        id = await Server.fields.add(season_id, form)
        router.push("/seasons/{season_id}/fields/{id}")
      }
    >
      <h2>"New field"</h2>
      <FieldInputs details={edit @draft}/>
      <footer>
        <button type="button" on.click={on.close()}>"Cancel"</button>
        <button class="primary">"Add and rate it"</button>
      </footer>
    </form>
  </FormDialog>
}

pub view FieldEditor(season_id: Text, field: ShownField, on.close) {
  var draft = Draft.of(field.details)

  <FormDialog label="Edit the field" on.close={on.close()}>
    <form
      edits={edit @draft}
      key={field.id}
      on.submit={
        await Server.fields.change(season_id, field.id, form)
        on.close()
      }
    >
      <h2>"Edit the field"</h2>
      <FieldInputs details={edit @draft}/>
      <footer>
        <button type="button" on.click={on.close()}>"Cancel"</button>
        <button class="primary">"Save"</button>
      </footer>
    </form>
  </FormDialog>
}

view FieldInputs(edit details: Draft<Details>) {
  <Input label="Field name" value={edit @details.name} required autofocus autocomplete="off"/>
  <label>
    "Soil"
    <select value={edit @details.soil}>
      for soil in Soil.all { <option value={soil.name}>{soil.label()}</option> }
    </select>
  </label>
  <div>
    <label>
      "How the season went"
      <textarea
        placeholder="Drought, standing water, late frost…"
        value={edit @details.note}
      ></textarea>
    </label>
  </div>
  <p class="muted">"Only you and the advisers see these details."</p>
}
