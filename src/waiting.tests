// Ratings that are tapped without a signal, from the grower's page to the server.
import test_tabs { BrowserTab, css, open_blank_tab }
import server/scenarios { TestClient, becomes_true, kill, start, wait }
import ../share/scoring { Rating }
import ./account { joined }
import ./fields { add_rated_field }
import ./main { play }
import ./seasons { Trial, start_trial }
import ./varieties { add_variety }

with scenarios, test_tabs

// Ann's field Top, where Cara is saved as 2 and Sarpo as 5.
data Top { trial: Trial, ann: TestClient, id: Text }

fn Top.new() -> Top {
  (trial, ann) = (start_trial(), joined("ann"))
  _ = add_variety(trial, "Orla")
  id = add_rated_field(trial, ann, "Top", [("Cara", 2), ("Sarpo", 5)])
  Top { trial, ann, id }
}

fn Top.address(self) -> Text { @trial.address("fields/{@id}") }

// What an adviser sees for Cara, Desiree, Orla and Sarpo, with 0 for a blank.
fn Top.saved(self) -> List<Int> {
  ratings = @trial.adviser.send(Server.fields.one(@trial.id, @id)).ratings
  listed = @trial.adviser.send(Server.varieties.list(@trial.id))
  listed.map(variety => if ratings.get(variety.id) is some(rating) { Int(rating) } else { 0 })
}

const varieties_on_sheet: [Str] = ["Cara", "Desiree", "Orla", "Sarpo"]

// The same, as a sheet shows it.
fn shown(tab: BrowserTab) -> List<Int> {
  scores = [1, 2, 3, 4, 5, 6, 7, 8, 9]
  varieties_on_sheet.map(
    name => scores.first_where(score => tab.is_checked("{name} {score}")) else 0
  )
}

fn count_marks(tab: BrowserTab) -> Int { tab.count(css(".variety *", text: "Not saved yet")) }

// For a device whose page has been closed.
fn give_signal(device: Str) {
  blank = open_blank_tab(browser: device)
  blank.set_network(:ok)
  blank.close()
}

test "ratings that are tapped without a signal stay on the sheet, and are saved when it's back" {
  play(() => {
    top = Top()
    tab = top.ann.open_tab(top.address())
    tab.set_network(:offline)
    for tap in ["Cara 3", "Desiree 4", "Orla 7", "Orla 6", "Clear Sarpo"] { tab.click(tap) }
    wait(10m)
    expect shown(tab) == [3, 4, 6, 0] and count_marks(tab) == 4
    expect top.saved() == [2, 0, 0, 5]

    tab.set_network(:ok)
    expect becomes_true(5s, () => count_marks(tab) == 0)
    expect shown(tab) == [3, 4, 6, 0] and top.saved() == [3, 4, 6, 0]
  })
}

// ## Any taps, through any mishaps

table Place  | device: Str {
  first_tab  | "phone"
  second_tab | "phone"
  laptop     | "laptop"
}

type Mishap =
  | nothing
  | no_signal
  | closed_without_signal
  | lost_request
  | lost_reply
  | late_request
  | closed_with_late_request
  | repeat
  | server_down

// There are just two varieties to tap, so that taps often land on the same one.
data Step { place: Place, mishap: Mishap, is_orla: Bool, rating: Rating?, is_long: Bool }
type Steps = List<Step> where it.size <= 8

fn set_connection(tab: BrowserTab, mishap: Mishap) {
  match mishap {
    :nothing | :server_down => tab.set_network(:ok)
    :no_signal | :closed_without_signal => tab.set_network(:offline)
    :lost_request => tab.set_network(:lost_request(1), optional: true)
    :lost_reply => tab.set_network(:lost_reply(1), optional: true)
    :late_request | :closed_with_late_request => tab.set_network(:late_request(20s), optional: true)
    :repeat => tab.set_network(:repeat(20s), optional: true)
  }
}

fn Top.open_in(self, place: Place) -> BrowserTab {
  @ann.open_tab(@address(), browser: place.device)
}

test "whatever goes wrong on the way, each variety ends up with its last tap" (steps: Steps) {
  set_time_limit(5m)
  play(() => {
    top = Top()
    var tabs = Place.all.map(place => top.open_in(place))
    var expected = top.saved()
    for Step { place, mishap, is_orla, rating, is_long } in steps {
      (tab, row) = (copy tabs[Int(place)], if is_orla { 2 } else { 0 })
      (name, score) = (varieties_on_sheet[row], if rating is some(given) { Int(given) } else { 0 })
      if shown(tab)[row] == score { continue }

      set_connection(tab, mishap)
      if mishap is :server_down { kill() }
      tab.click(if score == 0 { "Clear {name}" } else { "{name} {score}" })
      expected[row] = score
      is_closed = mishap is :closed_without_signal | :closed_with_late_request
      if is_closed { tab.close() }
      wait(if is_long { 2m } else { 2s })

      if mishap is :server_down { start([]) }
      if is_closed {
        give_signal(place.device)
        tabs[Int(place)] = top.open_in(place)
      }

      wait(1s)
    }

    for tab in tabs { tab.set_network(:ok) }
    wait(2m)
    expect top.saved() == expected
    for tab in tabs { expect shown(tab) == expected and count_marks(tab) == 0 }
  })
}
