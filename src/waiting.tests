// Ratings that are tapped without a signal, from the grower's page to the server.
import calls { Seen }
import test_tabs { BrowserTab, css, open_blank_tab, open_tab }
import server/scenarios { TestClient, becomes_true, kill, start, wait }
import ../share/scoring { Rating }
import ./account { joined, sign_in_by_form }
import ./fields { Plot }
import ./helpers { Trial, add_rated_field, add_variety, close_trial, start_trial, variety_named }
import ./main { play }
import ./results
import ./varieties

with scenarios, test_tabs

// Ann's field Top, where Cara is saved as 2 and Sarpo as 5.
data Top { trial: Trial, ann: TestClient, id: Text }

fn Top.new() -> Top {
  (trial, ann) = (start_trial(), joined("ann"))
  _ = add_variety(trial, "Orla")
  id = add_rated_field(trial, ann, "Top", [("Cara", 2), ("Sarpo", 5)])
  Top { trial, ann, id }
}

fn Top.address(self) -> Text { @trial.address("fields/{@id}") }

// What an adviser sees for Cara, Desiree, Orla and Sarpo, with 0 for a blank.
fn Top.saved(self) -> List<Int> {
  ratings = @trial.adviser.send(Server.fields.one(@trial.id, @id)).ratings
  listed = @trial.adviser.send(Server.varieties.list(@trial.id))
  listed.map(variety => if ratings.get(variety.id) is some(rating) { Int(rating) } else { 0 })
}

const varieties_on_sheet: [Str] = ["Cara", "Desiree", "Orla", "Sarpo"]

// The same, as a sheet shows it.
fn shown(tab: BrowserTab) -> List<Int> {
  (screen, scores) = (tab.screen(), [1, 2, 3, 4, 5, 6, 7, 8, 9])
  varieties_on_sheet.map(
    name => scores.first_where(score => screen.contains("[{name} {score}, on")) else 0
  )
}

fn count_marks(tab: BrowserTab) -> Int { tab.count(css(".variety *", text: "Not saved yet")) }

fn Top.tap_without_signal(self, taps: [Str]) -> BrowserTab {
  tab = @ann.open_tab(@address())
  tab.set_network(:offline)
  for tap in taps { tab.click(tap) }
  wait(10s)
  tab
}

const closed = "Potatoes 2027 has been closed, so nothing in it can change."

// For a device whose page has been closed.
fn give_signal(device: Str) {
  blank = open_blank_tab(browser: device)
  blank.set_network(:ok)
  blank.close()
}

test "ratings that are tapped without a signal stay on the sheet, and are saved when it's back" {
  play(() => {
    top = Top()
    tab = top.tap_without_signal(["Cara 3", "Desiree 4", "Orla 7", "Orla 6", "Clear Sarpo"])
    wait(10m)
    expect shown(tab) == [3, 4, 6, 0] and count_marks(tab) == 4
    expect top.saved() == [2, 0, 0, 5]

    tab.set_network(:ok)
    expect becomes_true(5s, () => count_marks(tab) == 0)
    expect shown(tab) == [3, 4, 6, 0] and top.saved() == [3, 4, 6, 0]
  })
}

test "a rating outlasts its page, and is saved when its grower next opens the app" {
  play(() => {
    top = Top()
    top.tap_without_signal(["Cara 3"]).close()
    wait(24h)
    give_signal("ann")
    tab = top.ann.open_tab("/")
    expect becomes_true(5s, () => top.saved() == [3, 0, 0, 5])

    // Stet says of an ordinary call that it was lost with its page.
    wait(15s)
    expect not tab.screen().contains("saved") and tab.browser_messages() == []
  })
}

test "a rating that waits is neither shown to the device's next user nor sent as them" {
  play(() => {
    (top, bo) = (Top(), joined("bo"))
    bos_field = add_rated_field(top.trial, bo, "Marsh", [])
    tab = top.tap_without_signal(["Cara 3"])
    is_closed = each(true, false)
    if is_closed { tab.close() }

    // Ann's session ends, and Bo signs in on her device, where her page may still be open.
    expect top.ann.post("/_calls/sign_out", "").status() == 204
    give_signal("ann")
    next = open_tab(top.trial.address("fields/{bos_field}"), browser: "ann")
    sign_in_by_form(next, "bo", "a-password")
    wait(2m)
    expect shown(next) == [0, 0, 0, 0]
      and count_marks(next) == 0
      and not next.screen().contains("Top")
    expect is_closed or not tab.screen().contains("Top")
    expect bo.send(Server.fields.one(top.trial.id, bos_field)).ratings.is_empty()
    expect top.saved() == [2, 0, 0, 5]

    next.click("Sign out")
    sign_in_by_form(next, "ann", "a-password")
    expect becomes_true(5s, () => top.saved() == [3, 0, 0, 5])
  })
}

test "a rating that waits while the season is closed is taken back, with the reason" {
  play(() => {
    top = Top()
    tab = top.tap_without_signal(["Cara 8"])
    close_trial(top.trial)
    at_closing = top.trial.adviser.send(Server.results.overview(top.trial.id))
    tab.set_network(:ok)
    expect becomes_true(5s, () => tab.is_visible("Cara in Top wasn't saved. {closed}"))
    expect shown(tab) == [2, 0, 0, 5] and count_marks(tab) == 0 and top.saved() == [2, 0, 0, 5]
    expect top.trial.adviser.send(Server.results.overview(top.trial.id)) == at_closing

    // The news is kept until she has read it.
    wait(1h)
    tab.reload()
    expect tab.is_visible("Cara in Top wasn't saved. {closed}")
    tab.click("OK")
    expect tab.stored_keys(:unsent) == [] and tab.count(css(".toast")) == 0
  })
}

test "a rating waits through its grower's sign-out" {
  play(() => {
    top = Top()
    top.tap_without_signal(["Cara 3"]).click("Sign out")
    wait(1m)
    give_signal("ann")
    tab = open_tab("/", browser: "ann")
    wait(1m)
    expect top.saved() == [2, 0, 0, 5]
    sign_in_by_form(tab, "ann", "a-password")
    expect becomes_true(5s, () => top.saved() == [3, 0, 0, 5])
  })
}

test "a rating waits through the end of a session, however long ago it was tapped" {
  play(() => {
    top = Top()
    tab = top.tap_without_signal(["Cara 3"])
    is_closed = each(true, false)
    if is_closed {
      tab.close()
      wait(600h)
    }

    expect top.ann.post("/_calls/sign_out", "").status() == 204
    give_signal("ann")
    current = if is_closed { open_tab("/", browser: "ann") } else { tab }
    wait(1m)
    sign_in_by_form(current, "ann", "a-password")
    expect becomes_true(5s, () => top.saved() == [3, 0, 0, 5])
  })
}

test "a rating that was saved just before the closing isn't said to be lost" {
  play(() => {
    top = Top()
    tab = top.ann.open_tab(top.address())
    tab.set_network(:lost_reply(1))
    tab.click("Cara 8")
    tab.close()
    close_trial(top.trial)
    wait(each(1m, 72h))
    again = top.ann.open_tab(top.address())
    wait(1m)
    expect shown(again) == [8, 0, 0, 5] and not again.screen().contains("saved")
  })
}

test "a variety that's been taken off the list is named, and holds up no other rating" {
  play(() => {
    top = Top()
    tab = top.tap_without_signal(["Orla 7", "Cara 3"])
    seen = Seen.of(varieties.Details { name: "Orla" })
    top.trial.adviser.send(
      Server.varieties.remove(top.trial.id, variety_named(top.trial, "Orla"), seen)
    )
    tab.set_network(:ok)
    wait(5s)
    expect tab.is_visible("Orla in Top wasn't saved. That variety isn't on this season's list.")
    expect top.saved() == [3, 0, 5] and count_marks(tab) == 0
  })
}

test "ratings for a field that's been deleted are named together, even on the page that says so" {
  play(() => {
    top = Top()
    top.tap_without_signal(["Cara 3", "Orla 7"]).close()
    seen = Seen.of(top.ann.send(Server.fields.one(top.trial.id, top.id)))
    top.ann.send(Server.fields.remove(top.trial.id, seen))
    give_signal("ann")
    tab = top.ann.open_tab(top.address())
    wait(5s)
    expect tab.count(css(".toast")) == 1
    expect tab.is_visible(
      "Cara, Orla in Top weren't saved. There's no such field. It may have been deleted."
    )
  })
}

test "an old tap on a phone doesn't undo a later one on a laptop" {
  play(() => {
    top = Top()
    phone = top.tap_without_signal(["Cara 3", "Orla 7", "Sarpo 9"])
    laptop = top.ann.open_tab(top.address(), browser: "laptop")
    for tap in ["Cara 5", "Clear Sarpo"] { laptop.click(tap) }
    phone.set_network(:ok)
    wait(5s)
    expect top.saved() == [5, 0, 7, 0] and shown(phone) == [5, 0, 7, 0] and count_marks(phone) == 0
  })
}

// What the phone, the laptop and the adviser have for Cara, once the phone has a signal again.
fn Top.settled(self, phone: BrowserTab, laptop: BrowserTab) -> List<Int> {
  phone.set_network(:ok)
  wait(1m)
  [shown(phone)[0], shown(laptop)[0], @saved()[0]]
}

test "a tap on the number that's shown wins, if it's the last" {
  play(() => {
    top = Top()
    (phone, laptop) = (top.tap_without_signal([]), top.open_in(:laptop))
    laptop.click("Cara 7")
    wait(1m)
    phone.click("Cara 2")
    expect shown(phone)[0] == 2 and count_marks(phone) == 1
    expect top.settled(phone, laptop) == [2, 2, 2]
  })
}

test "a tap on the number that's shown loses to a later one" {
  play(() => {
    top = Top()
    (phone, laptop) = (top.tap_without_signal(["Cara 2"]), top.open_in(:laptop))
    wait(1m)
    laptop.click("Cara 7")
    expect top.settled(phone, laptop) == [7, 7, 7]
  })
}

test "passing over a sheet's buttons with the Tab key is no tap" {
  play(() => {
    top = Top()
    (phone, laptop) = (top.tap_without_signal([]), top.open_in(:laptop))
    laptop.click("Cara 7")
    wait(1m)
    phone.press_in("Delete field", "tab")
    expect phone.is_focused("Cara 2")
    for _ in 0..4 { phone.press("tab") }
    expect count_marks(phone) == 0
    expect top.settled(phone, laptop) == [7, 7, 7] and top.saved() == [7, 0, 0, 5]
  })
}

test "taps replace a rating from a device whose clock is ahead" {
  play(() => {
    top = Top()
    plot = Plot {
      season_id: top.trial.id,
      field_id: top.id,
      variety_id: variety_named(top.trial, "Cara"),
    }

    top.ann.send(Server.fields.rate(plot, 9, Clock.now() + 24h))
    tab = top.ann.open_tab(top.address())
    tab.click("Cara 3")
    tab.set_network(:late_reply(1s))
    for tap in ["Cara 4", "Cara 5"] { tab.click(tap) }
    wait(5s)
    expect top.saved() == [5, 0, 0, 5]
  })
}

test "a rating is saved soon after the server is back, and never flickers" {
  set_time_limit(2m)
  play(() => {
    top = Top()
    tab = top.ann.open_tab(top.address())
    kill()
    tab.click("Cara 3")
    wait(10m)
    always(
      () => tab.is_checked("Cara 3"),
      () => {
        start([])
        expect becomes_true(40s, () => count_marks(tab) == 0)
      },
    )

    tab.set_network(:late_reply(1s))
    tab.click("Cara 4")
    always(() => tab.is_checked("Cara 4"), () => wait(5s))
    expect top.saved() == [4, 0, 0, 5]
  })
}

test "a grower whose device is full is told to keep the page open" {
  play(() => {
    top = Top()
    tab = top.ann.open_tab(top.address())
    tab.set_storage_full(true)
    tab.set_network(:offline)
    tab.click("Cara 3")
    wait(1m)
    expect tab.screen().contains("leave this page open") and count_marks(tab) == 1
    tab.set_network(:ok)
    wait(5s)
    expect top.saved() == [3, 0, 0, 5] and not tab.screen().contains("leave this page open")
  })
}

type Means = mouse | finger | space_bar

fn push_button(tab: BrowserTab, button: Str, means: Means) {
  match means {
    :mouse => tab.click(button)
    :finger => tab.tap(button)
    :space_bar => tab.press_in(button, "space")
  }
}

// The finger moves this to Chromium, which decides for itself what events a radio button gets.
test "a mouse, a finger and the keys each make a tap, whatever the row showed" {
  set_time_limit(3m)
  play(() => {
    top = Top()
    (phone, laptop) = (top.open_in(:first_tab), top.open_in(:laptop))
    for means in Means.all {
      for score in [2, 4, 4, 2] {
        phone.set_network(:offline)
        laptop.click("Cara 7")
        wait(1s)
        push_button(phone, "Cara {score}", means)
        expect shown(phone)[0] == score and count_marks(phone) == 1
        expect top.settled(phone, laptop) == [score, score, score]
      }
    }

    phone.press_in("Cara 2", "right")
    expect top.settled(phone, laptop) == [3, 3, 3]
  })
}

// ## Any taps, through any mishaps

table Place  | device: Str {
  first_tab  | "phone"
  second_tab | "phone"
  laptop     | "laptop"
}

type Mishap =
  | nothing
  | no_signal
  | closed_without_signal
  | lost_request
  | lost_reply
  | late_request
  | closed_with_late_request
  | repeat
  | server_down

type Choice = number(Rating) | shown_number | clearing

// There are just two varieties to tap, so that taps often land on the same one.
data Step { place: Place, mishap: Mishap, is_orla: Bool, choice: Choice, is_long: Bool }
type Steps = List<Step> where it.size <= 8

fn set_connection(tab: BrowserTab, mishap: Mishap) {
  match mishap {
    :nothing | :server_down => tab.set_network(:ok)
    :no_signal | :closed_without_signal => tab.set_network(:offline)
    :lost_request => tab.set_network(:lost_request(1), optional: true)
    :lost_reply => tab.set_network(:lost_reply(1), optional: true)
    :late_request | :closed_with_late_request => tab.set_network(:late_request(20s), optional: true)
    :repeat => tab.set_network(:repeat(20s), optional: true)
  }
}

fn Top.open_in(self, place: Place) -> BrowserTab {
  @ann.open_tab(@address(), browser: place.device)
}

test "whatever goes wrong on the way, each variety ends up with its last tap" (steps: Steps) {
  set_time_limit(5m)
  play(() => {
    top = Top()
    var tabs = Place.all.map(place => top.open_in(place))
    var expected = top.saved()
    for Step { place, mishap, is_orla, choice, is_long } in steps {
      (tab, row) = (copy tabs[Int(place)], if is_orla { 2 } else { 0 })
      (name, showing) = (varieties_on_sheet[row], shown(tab)[row])
      score = match choice {
        :number(rating) => Int(rating)
        :shown_number => showing
        :clearing => 0
      }

      // A blank row has no eraser.
      if score == 0 and showing == 0 { continue }

      set_connection(tab, mishap)
      if mishap is :server_down { kill() }
      tab.click(if score == 0 { "Clear {name}" } else { "{name} {score}" })
      expected[row] = score
      is_closed = mishap is :closed_without_signal | :closed_with_late_request
      if is_closed { tab.close() }
      wait(if is_long { 45s } else { 2s })

      if mishap is :server_down { start([]) }
      if is_closed {
        give_signal(place.device)
        tabs[Int(place)] = top.open_in(place)
      }

      wait(1s)
    }

    for tab in tabs { tab.set_network(:ok) }
    wait(1m)
    expect top.saved() == expected
    for tab in tabs { expect shown(tab) == expected and count_marks(tab) == 0 }
  })
}
