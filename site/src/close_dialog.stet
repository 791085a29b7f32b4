// Closing can't be undone, so an adviser first sees what the results will rest on.
import calls
import router
import widgets/dialog
import widgets/toasts
import ../../share/verdicts { enough_fields }
import ../../src/closing { Contents, Preview }
import ../../src/varieties { ListedVariety }

pub view CloseDialog(season_id: Text, on.close) {
  live found = Server.closing.preview(season_id)
  live listed = Server.varieties.list(season_id)

  <dialog.AlertDialog aria-label="Close the season" on.close={on.close()}>
    if @found is some(preview) and @listed is some(listed) {
      <CloseForm season_id={season_id} preview={preview} listed={listed} on.close={on.close()}/>
    } else {
      <p aria-busy="true">"Counting the fields…"</p>
      <footer><button type="button" autofocus on.click={on.close()}>"Keep it open"</button></footer>
    }
  </dialog.AlertDialog>
}

view CloseForm(season_id: Text, preview: Preview, listed: List<ListedVariety>, on.close) {
  live decision = calls.deciding_on(preview)
  live deletion = calls.deciding_on(Contents { plan: preview.plan, varieties: listed })
  live progress = preview.progress
  live has_no_fields = @progress.hard + @progress.kind + @progress.uncounted == 0

  <form
    on.submit={
      await Server.closing.close(season_id, @decision.seen)
      toasts.show("{preview.plan.title()} is closed.", kind: :success)
      on.close()
    }
  >
    <h2>"Close {preview.plan.title()}?"</h2>
    <p>
      "The results will rest on {@progress.hard.with_noun("hard field", "hard fields")} and {@progress.kind.with_noun("kind field", "kind fields")}."
    </p>
    if @progress.hard < enough_fields {
      <p class="alert warning">
        "With fewer than {enough_fields} hard fields, no variety will get a verdict."
      </p>
    }
    if @progress.uncounted > 0 {
      <p class="alert warning">
        "{@progress.uncounted.with_noun("other field", "other fields")} won't count."
      </p>
    }
    <p>
      "Growers will see the results, and nobody will be able to change anything. This can't be undone."
    </p>
    if @has_no_fields {
      <p class="muted">
        "It has no fields, so you can delete it instead, along with its list of {listed.size} varieties."
      </p>
    }
    <footer>
      if @has_no_fields {
        <button
          type="button"
          on.click={
            await Server.closing.delete(season_id, @deletion.seen)
            router.replace("/")
          }
        >
          "Delete it instead"
        </button>
      }
      <button type="button" autofocus on.click={on.close()}>"Keep it open"</button>
      <button class="danger">"Close for good"</button>
    </footer>
  </form>
}
