// Where an adviser starts a season.
import editing { Draft }
import locale
import router
import ../../share/trial { Plan, Year }
import ../../src/seasons
import ./layout { Input, Shell }
import ./plan_inputs { PlanInputs }

view NewSeason() at "/new-season" in Shell {
  var this_year = Year.of(locale.local_date(Clock.now())?.year else 0)
  var draft =
    Draft<Plan>.blank().preset((edit new) => if @this_year is some(year) { new.year.set(year) })

  <title>"Start a season"</title>
  <h1>"Start a season"</h1>
  <form
    class="card short-form"
    edits={edit @draft}
    key={1}
    on.submit={
      id = await Server.seasons.start(form)
      router.push("/seasons/{id}/varieties")
    }
  >
    <PlanInputs plan={edit @draft}/>
    <hgroup>
      <h2>"The two standards"</h2>
      <p>
        "Choose well-known varieties that everyone grows. They're the yardstick for each field, and can't be swapped later."
      </p>
    </hgroup>
    <div class="pair">
      <Input label="First standard" name="first_standard" required/>
      <Input label="Second standard" name="second_standard" required/>
    </div>
    <footer>
      <button type="button" on.click={router.push("/")}>"Cancel"</button>
      <button class="primary">"Start the season"</button>
    </footer>
  </form>
}
