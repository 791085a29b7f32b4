// A field's ratings. There's no Save button, and taps.stet sends each tap as soon as it can.
import icons { Icon }
import ../../share/scoring { Rating, Scorecard, Yardstick }
import ../../share/tap_order { TapTimes }
import ../../share/trial { HardLine }
import ../../src/fields { Plot, ShownField }
import ../../src/seasons { ShownSeason }
import ../../src/varieties { ListedVariety }
import ./badges { StatusBadge }
import ./field_status { Status }
import ./taps

pub view ScoreSheet(
  season_id: Text,
  season: ShownSeason,
  field: ShownField,
  listed: List<ListedVariety>,
  tap_times: TapTimes,
) {
  live waiting = taps.waiting.filter(tap => tap.plot.field_id == field.id)

  // A tap shows before it's saved, and goes back if the server refuses it.
  live card = {
    var ratings = copy field.ratings
    for tap in @waiting { set_rating(edit ratings, tap.plot.variety_id, tap.rating) }
    ratings
  }

  fn rate(variety: ListedVariety, rating: Rating?) {
    plot = Plot { season_id, field_id: field.id, variety_id: variety.id }
    taps.add(plot, rating, tap_times.get(variety.id), field.details.name, variety.details.name)
  }

  <div class="sheet">
    for is_standard in [true, false] {
      <div>
        <hgroup>
          if is_standard {
            <h2>"The standards"</h2>
            <p>"The field only counts if both are rated."</p>
          } else {
            <h2>"On trial"</h2>
            <p>"A variety that failed gets a 1. One that wasn't planted here stays blank."</p>
          }
        </hgroup>
        for variety in listed if variety.is_standard == is_standard {
          <RatingRow
            variety={variety}
            rating={@card.get(variety.id)}
            is_waiting={@waiting.any(tap => tap.plot.variety_id == variety.id)}
            may_edit={field.may_edit}
            on.rate={rate(variety, value)}
          />
        }
        if is_standard and field.set_aside_for is none {
          <HardOrKind
            yardstick={scoring.yardstick_of(@card, season.standards)}
            hard_below={season.plan.hard_below}
          />
        }
      </div>
    }
    if taps.needs_this_page {
      <p class="alert warning page-needed">
        "This device can't keep your ratings, so leave this page open until they're saved."
      </p>
    }
  </div>
}

fn set_rating(edit card: Scorecard, variety_id: Str, rating: Rating?) {
  match rating {
    some(given) => card[variety_id] = given
    none => _ = card.swap_remove(variety_id)
  }
}

view RatingRow(
  variety: ListedVariety,
  rating: Rating?,
  is_waiting: Bool,
  may_edit: Bool,
  on.rate: Rating?,
) {
  live name = variety.details.name

  <div class="rating-row">
    <div class="variety">
      <strong>{@name}</strong>
      <small class="muted">
        if rating is some(given) { {scoring.describe(given)} } else { "Not rated" }
        if is_waiting { " " <b class="not-saved warning">"Not saved yet"</b> }
      </small>
    </div>
    <div class="scale" role="radiogroup" aria-label={@name}>
      for score in 1..=9 {
        <label>
          // The number that's shown may be out of date, so a tap on it counts too. The browser
          // sends no change for that, and with the space bar, no click either.
          <input
            type="radio"
            name="rating-{variety.id}"
            aria-label="{@name} {score}"
            checked={rating == score}
            disabled={not may_edit}
            on.click={on.rate(score)}
            on.keydown.space.prevent={on.rate(score)}
          />
          "{score}"
        </label>
      }
    </div>
    if may_edit and rating is not none {
      <button class="ghost icon" aria-label="Clear {@name}" on.click={on.rate(none)}>
        <Icon name={icons.eraser}/>
      </button>
    }
  </div>
}

view HardOrKind(yardstick: Yardstick?, hard_below: HardLine) {
  live longest = explain(Yardstick { first: 9, second: 9 }, hard_below)

  <p class="hard-or-kind" role="status" data-longest={@longest}>
    <StatusBadge status={Status.of(yardstick?.condition(hard_below))}/>
    <span class="sentence">{explain(yardstick, hard_below)}</span>
  </p>
}

fn explain(yardstick: Yardstick?, hard_below: HardLine) -> Text {
  found = yardstick else return "Both standards need a rating."
  relation = if found.condition(hard_below) is :hard { "is" } else { "isn't" }
  "The standards average {found.average().to_fixed(1)}, which {relation} below {hard_below}."
}
