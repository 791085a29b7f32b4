// What has to be true of every screen and dialog. These need a layout, so they run in Chromium.
import test_tabs { BrowserTab, css }
import server/scenarios { becomes_true }
import ../share/trial { Name, Plan }
import ./account { joined }
import ./fields
import ./helpers {
  Trial, add_field, add_rated_field, add_variety, close_trial, closed, open_year, set_aside,
  start_trial, three_growers,
}
import ./main { play }
import ./people
import ./varieties

with scenarios, test_tabs

fn click_beside_dialog(tab: BrowserTab) {
  tab.point_at(css("dialog"), -10.0, -10.0)
  tab.pointer_down()
  tab.pointer_up()
}

test "a stray tap beside the form for a new field doesn't lose its note" {
  play(() => {
    trial = start_trial()
    tab = joined("ann").open_tab(trial.address("my-fields"))
    tab.click("Add a field")
    tab.type("How the season went", "Flooded in May")
    click_beside_dialog(tab)
    expect tab.value("How the season went") == "Flooded in May"
  })
}

// Each dialog that's typed in, with its screen, the button that opens it, and one of its inputs.
table Form   | screen: Str | button: Str      | input: Str {
  new_field  | "my-fields" | "Add a field"    | "Field name"
  field      | "field"     | "Edit details"   | "How the season went"
  set_aside  | "field"     | "Set aside"      | "Reason"
  season     | "varieties" | "Edit season"    | "Guidance for growers"
  variety    | "varieties" | "Edit Cara"      | "Note"
  invitation | "people"    | "Invite someone" | "Their name"
}

fn address_of(screen: Str, trial: Trial, field_id: Str) -> Text {
  match screen {
    "people" => "/people"
    "field" => trial.address("fields/{field_id}")
    else => trial.address(screen)
  }
}

test "every form in a dialog keeps its typing until it's canceled on purpose" {
  set_time_limit(3m)
  play(() => {
    trial = start_trial()
    field_id = add_field(trial, trial.adviser, "Top")
    tab = trial.adviser.open_tab("/")
    for form in Form.all {
      tab.visit(address_of(form.screen, trial, field_id))
      tab.click(form.button)
      tab.type(form.input, "Not saved yet")
      click_beside_dialog(tab)
      expect tab.count(css("dialog")) == 1 and tab.value(form.input) == "Not saved yet"
      tab.click("Cancel")
      tab.click(form.button)
      tab.press("escape")
      expect tab.count(css("dialog")) == 0
    }
  })
}

// The dialogs that only ask, each with the button that says no.
table Question   | screen: Str | button: Str    | way_out: Str {
  close_season   | "varieties" | "Close season" | "Keep it open"
  remove_variety | "varieties" | "Remove Orla"  | "Cancel"
  delete_field   | "field"     | "Delete field" | "Cancel"
}

test "every dialog has a button that shuts it from the start, with a signal or without" {
  set_time_limit(3m)
  play(() => {
    trial = start_trial()
    _ = add_variety(trial, "Orla")
    field_id = add_field(trial, trial.adviser, "Top")
    tab = trial.adviser.open_tab("/")
    dialogs = Form.all.map(it => (it.screen, it.button, "Cancel"))
      + Question.all.map(it => (it.screen, it.button, it.way_out))
    is_offline = each(true, false)
    for (screen, button, way_out) in dialogs {
      tab.visit(address_of(screen, trial, field_id))
      if is_offline { tab.set_network(:offline) }
      tab.click(button)
      expect tab.count(css("dialog")) == 1 and tab.is_visible(way_out)
      tab.click(way_out)
      expect tab.count(css("dialog")) == 0
      tab.set_network(:ok)
    }
  })
}

test "a variety's long name doesn't push its chart off a phone" {
  play(() => {
    trial = start_trial()
    tab = trial.adviser.open_tab(trial.address("results/{add_variety(trial, "W".repeat(60))}"))
    tab.resize(360, 740)
    expect not tab.overflows_horizontally(css("html"))
  })
}

test "a record and a variety's years fit a phone, with the longest names" {
  set_time_limit(3m)
  play(() => {
    (growers, name) = (three_growers(), "W".repeat(60))
    standards: (Name, Name) = ("M".repeat(60), "N".repeat(60))
    _ = closed(open_year(2024, growers, [], crop: name, standards: (standards.0, name)))
    _ = closed(open_year(2025, growers, [], crop: name, standards: standards))
    code: Name = "X".repeat(60)
    _ = closed(open_year(2023, growers, [4], variety: code, crop: name, standards: standards))
    trial = open_year(
      2026,
      growers,
      [4, 4, 3],
      variety: name,
      formerly: code,
      crop: name,
      standards: standards,
    )
    close_trial(trial)
    tab = growers[0].open_tab("/")
    tab.resize(360, 740)
    expect not tab.overflows_horizontally(css("html"))
    tab.visit(trial.address("results"))
    for link in [css("a", text: "Across the years"), css(".name")] {
      expect not tab.overflows_horizontally(css("html"))
      tab.click(link)
    }

    expect tab.is_visible("Not on trial") and not tab.overflows_horizontally(css("html"))
    expect not tab.overflows_horizontally(css("table"))
  })
}

test "every screen fits a phone, with the longest text that each form takes" {
  set_time_limit(3m)
  play(() => {
    (name, note) = ("W".repeat(60), "W".repeat(500))
    (first, second) = ("M".repeat(60), "N".repeat(60))
    plan = Plan { crop: name, year: 2027, guidance: note }
    trial = start_trial(plan, (first, second))
    adviser = trial.adviser
    _ = start_trial(Plan { ..plan, year: 2026 })
    details = varieties.Details { name, note, former_name: first }
    variety_id = adviser.send(Server.varieties.add(trial.id, details))
    adviser.send(Server.people.invite("W".repeat(100), "{"w".repeat(60)}@example.com", :grower))
    _ = add_field(trial, joined("m".repeat(60), called: "M".repeat(100)), name)
    _ = add_rated_field(trial, adviser, first, [(first, 3), (second, 3), (name, 9)])
    field_id = adviser.send(Server.fields.add(trial.id, fields.Details { name, note }))
    _ = set_aside(trial, field_id, "W".repeat(200))

    tab = adviser.open_tab("/")
    tab.resize(360, 740)
    sections: List<Text> = [
      "results",
      "all-fields",
      "my-fields",
      "varieties",
      "fields/{field_id}",
      "results/{variety_id}",
    ]
    outside: List<Text> = ["/", "/people"]
    too_wide = (outside + sections.map(section => trial.address(section))).filter(address => {
      tab.visit(address)
      tab.overflows_horizontally(css("html"))
    })

    expect too_wide == []

    // A refusal has the longest names, and its button still has to be in reach.
    tab.visit(trial.address("fields/{field_id}"))
    tab.set_network(:offline)
    for variety in [first, second, name] { tab.click("{variety} 5") }
    expect not tab.overflows_horizontally(css("html"))
    close_trial(trial)
    tab.set_network(:ok)
    expect becomes_true(20s, () => tab.count(css(".not-saved")) == 0 and tab.is_visible("OK"))
    button = tab.bounding_box("OK")
    expect button.x + button.width <= 360.0 and button.y >= 0.0
  })
}
