// Where an adviser starts a season.
import editing { Draft }
import locale
import router
import ../../share/trial { Plan, Year }
import ../../src/seasons
import ./layout { Shell }
import ./plan_inputs { PlanInputs }

view NewSeason() at "/new-season" in Shell {
  var this_year = Year.of(locale.local_date(Clock.now())?.year else 0)
  var draft =
    Draft<Plan>.blank().preset((edit new) => if @this_year is some(year) { new.year.set(year) })

  <title>"Start a season"</title>
  <h1>"Start a season"</h1>
  <form
    class="card short-form"
    edits={edit @draft}
    key={1}
    on.submit={
      _ = await Server.seasons.start(form)
      router.push("/")
    }
  >
    <PlanInputs plan={edit @draft}/>
    <footer>
      <button class="primary">"Start the season"</button>
      <button type="button" on.click={router.push("/")}>"Cancel"</button>
    </footer>
  </form>
}
