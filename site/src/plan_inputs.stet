// The inputs that the forms for starting and changing a season share.
import editing { Draft }
import ../../share/trial { Plan }
import ./layout { Input }

pub view PlanInputs(edit plan: Draft<Plan>) {
  <div class="pair">
    <Input label="Crop" value={edit @plan.crop} required autofocus/>
    <Input label="Year" inputmode="numeric" value={edit @plan.year} required/>
  </div>
  <label>
    "A field is hard if its standards average"
    <select aria-label="A field is hard if its standards average" value={edit @plan.hard_below}>
      for line in 2..=9 { <option value={line}>"less than {line}"</option> }
    </select>
    <small>"Ratings run from 1, a failed crop, through 5, a fair one, to 9."</small>
  </label>
  <div>
    <label>
      "Guidance for growers"
      <textarea placeholder="What to judge, and when" value={edit @plan.guidance}></textarea>
    </label>
  </div>
}
