// The list of the varieties on trial, which advisers keep.
import calls
import editing { Draft }
import icons { Icon }
import widgets/dialog
import widgets/toasts
import ../../src/seasons
import ../../src/varieties { Details, ListedVariety }
import ./layout { FormDialog, Input }
import ./season_layout { SeasonLayout }

view Varieties(season_id: Text) at "/seasons/{season_id}/varieties" in SeasonLayout {
  live season = await Server.seasons.one(season_id)
  live listed = await Server.varieties.list(season_id)

  <div class="with-aside">
    <div class="stack">
      <h2>"On trial this season"</h2>
      <ul class="list">
        for variety in @listed {
          <VarietyRow season_id={season_id} variety={variety} may_run={@season.may_run}/>
        }
      </ul>
      if @listed.all(variety => variety.is_standard) {
        <p class="empty">"Only the standards are listed so far."</p>
      }
    </div>
    if @season.may_run {
      <aside class="stack">
        <NewVarietyForm season_id={season_id}/><CopyListForm season_id={season_id}/>
      </aside>
    }
  </div>
}

view VarietyRow(season_id: Text, variety: ListedVariety, may_run: Bool) {
  live name = variety.details.name
  live decision = calls.deciding_on(variety.details)
  var is_editing = false

  <li>
    <div>
      <strong>{@name}</strong>
      if variety.details.former_name is some(former_name) {
        <small class="former-name">"Formerly called {former_name}"</small>
      }
      <small>{variety.details.note}</small>
    </div>
    if variety.is_standard {
      <span class="badge">"Standard"</span>
    } else if may_run {
      <button
        class="ghost icon"
        aria-label="Remove {@name}"
        on.click={
          if await dialog.confirm(
            "Take {@name} off the list?",
            accept: "Remove",
            is_destructive: true,
          ) {
            await Server.varieties.remove(season_id, variety.id, @decision.seen)
          }
        }
      >
        <Icon name={icons.trash_2}/>
      </button>
    }
    if may_run {
      <button class="ghost icon" aria-label="Edit {@name}" on.click={@is_editing = true}>
        <Icon name={icons.pencil}/>
      </button>
    }
    if @is_editing {
      <VarietyEditor season_id={season_id} variety={variety} on.close={@is_editing = false}/>
    }
  </li>
}

view NewVarietyForm(season_id: Text) {
  var draft = Draft<Details>.blank()

  <form
    class="card"
    edits={edit @draft}
    key={season_id}
    on.submit={
      _ = await Server.varieties.add(season_id, form)
      form.reset()
      Window.focus("new-variety")
    }
  >
    <h3>"Add a variety"</h3>
    <Input id="new-variety" label="Variety" value={edit @draft.name} required autocomplete="off"/>
    <Input label="Formerly called" value={edit @draft.former_name} autocomplete="off"/>
    <Input label="What growers should know" value={edit @draft.note} autocomplete="off"/>
    <button class="primary">"Add to the list"</button>
  </form>
}

view CopyListForm(season_id: Text) {
  live every_season = Server.seasons.list()
  live others = (@every_season else []).filter(listed => listed.id != season_id)

  if not @others.is_empty() {
    <form
      class="card"
      on.submit={
        added = await Server.varieties.copy_list(season_id, form)
        toasts.show("Added {added.with_noun("variety", "varieties")}.")
      }
    >
      <label>
        "Or copy another season's list"
        <select name="source_id" aria-label="Or copy another season's list" required>
          <option value="">"Choose a season"</option>
          for other in @others {
            <option value={other.id}>{other.season.plan.title()}</option>
          }
        </select>
      </label>
      <button>"Copy its varieties"</button>
    </form>
  }
}

view VarietyEditor(season_id: Text, variety: ListedVariety, on.close) {
  var draft = Draft.of(variety.details)

  <FormDialog label="Edit the variety" on.close={on.close()}>
    <form
      edits={edit @draft}
      key={variety.id}
      on.submit={
        await Server.varieties.change(season_id, variety.id, form)
        on.close()
      }
    >
      <h2>"Edit the variety"</h2>
      <p class="muted">"Its ratings stay with it, so only change the name to correct it."</p>
      <Input label="Name" value={edit @draft.name} required/>
      if not variety.is_standard {
        <Input label="Formerly called" value={edit @draft.former_name} autocomplete="off"/>
      }
      <Input label="Note" value={edit @draft.note}/>
      <footer>
        <button type="button" on.click={on.close()}>"Cancel"</button>
        <button class="primary">"Save"</button>
      </footer>
    </form>
  </FormDialog>
}
