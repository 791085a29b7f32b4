// A season's heading and tabs, which go around each of its screens.
import editing { Draft }
import icons { Icon }
import router
import widgets/tabs
import ../../share/trial { Plan }
import ../../src/account
import ../../src/seasons { ShownSeason }
import ./badges { SeasonStatus }
import ./close_dialog { CloseDialog }
import ./layout { FormDialog, Shell }
import ./plan_inputs { PlanInputs }

table Section | label: Str   | path: Str {
  results     | "Results"    | "results"
  all_fields  | "All fields" | "all-fields"
  my_fields   | "My fields"  | "my-fields"
  varieties   | "Varieties"  | "varieties"
}

fn is_offered(section: Section, season: ShownSeason, is_adviser: Bool) -> Bool {
  match section {
    :results => season.may_see_results
    :all_fields => is_adviser
    :my_fields | :varieties => true
  }
}

pub view SeasonLayout(season_id: Text, children: view()) at "/seasons/{season_id}" in Shell {
  live season = await Server.seasons.one(season_id)
  live is_adviser = await Server.account.is_adviser()
  live plan = @season.plan
  live current = Section.all.first_where(it => router.segments().get(2) == it.path) else :varieties
  var is_editing = false
  var is_closing = false

  <title>{@plan.title()}</title>
  <header>
    <hgroup>
      <div class="row"><h1>{@plan.title()}</h1><SeasonStatus closed_at={@season.closed_at}/></div>
      standards = @season.standard_names.join(" and ")
      <p>"A field is hard if {standards} average less than {@plan.hard_below} there."</p>
    </hgroup>
    if @season.may_run {
      <button class="ghost" on.click={@is_editing = true}>
        <Icon name={icons.pencil}/>"Edit season"
      </button>
      <button on.click={@is_closing = true}><Icon name={icons.lock}/>"Close season"</button>
    }
  </header>
  <tabs.Tabs
    id="season"
    aria-label="This season"
    items={Section.all.filter(section => is_offered(section, @season, @is_adviser))}
    selected={@current}
    on.select={router.push("/seasons/{season_id}/{value.path}")}
  >
    view label(section) { {section.label} }
  </tabs.Tabs>
  <tabs.Panel id="season" class="season-panel">children()</tabs.Panel>
  if @is_closing {
    <CloseDialog season_id={season_id} on.close={@is_closing = false}/>
  }
  if @is_editing {
    <PlanEditor season_id={season_id} plan={@plan} on.close={@is_editing = false}/>
  }
}

view PlanEditor(season_id: Text, plan: Plan, on.close) {
  var draft = Draft.of(plan)

  <FormDialog label="Edit the season" on.close={on.close()}>
    <form
      edits={edit @draft}
      key={season_id}
      on.submit={
        await Server.seasons.change(season_id, form)
        on.close()
      }
    >
      <h2>"Edit the season"</h2>
      <PlanInputs plan={edit @draft}/>
      <footer>
        <button type="button" on.click={on.close()}>"Cancel"</button>
        <button class="primary">"Save"</button>
      </footer>
    </form>
  </FormDialog>
}
