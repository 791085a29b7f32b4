// An adviser's buttons for leaving a field out of the results, and for bringing it back.
import calls
import icons { Icon }
import ../../src/fields { ShownField }
import ../../src/oversight
import ./layout { FormDialog, Input }

pub view SetAsideButton(season_id: Text, field: ShownField) {
  live decision = calls.deciding_on(field)
  var is_asking = false

  if field.set_aside_for is none {
    <button class="ghost" on.click={@is_asking = true}><Icon name={icons.ban}/>"Set aside"</button>
  } else {
    <button on.click={await Server.oversight.bring_back(season_id, @decision.seen)}>
      "Bring it back"
    </button>
  }
  if @is_asking {
    <FormDialog label="Set the field aside" on.close={@is_asking = false}>
      <form
        on.submit={
          await Server.oversight.set_aside(season_id, @decision.seen, form)
          @is_asking = false
        }
      >
        <h2>"Set {field.details.name} aside?"</h2>
        <p>
          "Do this if the comparison wasn't fair, and not because the field was poor. Its ratings are kept, and {field.grower} will see your reason."
        </p>
        <Input
          label="Reason"
          name="reason"
          placeholder="Deer grazed two of the rows"
          required
          autofocus
        />
        <footer>
          <button type="button" on.click={@is_asking = false}>"Cancel"</button>
          <button class="primary">"Leave it out of the results"</button>
        </footer>
      </form>
    </FormDialog>
  }
}
