import test_tabs { BrowserTab, css, role }
import server/scenarios
import ../share/scoring { Rating }
import ../share/trial { Soil }
import ./account { joined }
import ./helpers {
  add_counted_field, add_rated_field, cells_not_found, close_trial, rate_by_name, rated_county,
  search, set_aside, start_trial, variety_named,
}
import ./main { play }
import ./people { id_of }

with scenarios

test "an adviser sees how every field was judged, and how they're spread" with test_tabs {
  play(() => {
    county = rated_county()
    _ = add_rated_field(county.trial, county.ann, "Ley", [("Cara", 7), ("Desiree", 9)])
    tab = county.trial.adviser.open_tab(county.trial.address("results"))
    tab.click("All fields")
    expect tab.texts(css("td a"))
      == ["Bank", "Home", "Ley", "Top", "Holme", "Lea", "Marsh", "Scar", "Strip"]
    expect tab.texts(css("td"))[..7]
      == ["Bank", "ann", "ann@example.com", "Soil not noted", "Hard field", "4.0", "3"]
    expect tab.texts(css("td"))[56..]
      == ["Strip", "bo", "bo@example.com", "Soil not noted", "Not counted", "–", "1"]
    expect tab.texts(css("li.hard b")) == ["1", "1", "1", "1"]
      and tab.texts(css("li.kind b")) == ["1", "1", "2"]
    expect tab.texts(css(`[data-average="8.0"] b`)) == ["2"]
    for (average, height) in [("8.0", 75), ("4.5", 37)] {
      style = tab.attribute(css("[data-average='{average}'] .fill"), "style")
      expect style?.contains("height: {height}%") == true
    }
  })
}

test "an adviser finds a field by its standards' average, as the table shows it" with test_tabs {
  play(() => {
    (trial, ann) = (start_trial(), joined("ann"))
    _ = add_rated_field(trial, ann, "Top", [("Cara", 3), ("Desiree", 3)])
    _ = add_rated_field(trial, ann, "Low", [("Cara", 2), ("Desiree", 3)])
    _ = add_rated_field(trial, ann, "Bank", [("Cara", 3)])
    tab = trial.adviser.open_tab(trial.address("all-fields"))
    expect fields_found(tab, "3.0") == ["Top"] and fields_found(tab, "2.5") == ["Low"]
    expect fields_found(tab, "4.0") == []
  })
}

fn fields_found(tab: BrowserTab, typed: Str) -> List<Text> {
  search(tab, typed)
  tab.texts(css("td a"))
}

test "a search of all the fields finds one by whatever any of its cells shows" with test_tabs {
  set_time_limit(3m)
  play(() => {
    (trial, growers) = (start_trial(), [joined("ann", called: "Ann O’Neill"), joined("bo")])

    // There's a field for every average, and they have every soil between them.
    for total in 2..=18 {
      grower = growers[total % 2]
      details = fields.Details { name: "Plot {total}", soil: Soil.all[total % Soil.all.size] }
      id = grower.send(Server.fields.add(trial.id, details))
      rate_by_name(trial, grower, id, "Cara", Rating(total / 2))
      rate_by_name(trial, grower, id, "Desiree", Rating(total - total / 2))
    }

    _ = add_rated_field(trial, growers[0], "Bank", [("Orla", 3)])
    _ = set_aside(trial, add_counted_field(trial, growers[1], []))
    tab = trial.adviser.open_tab(trial.address("all-fields"))
    expect cells_not_found(tab) == []

    // A field with no average stays last, whichever way they're sorted.
    search(tab, "")
    for ends in [("1.0", "9.0"), ("9.0", "1.0")] {
      tab.click(css("th button", text: "Standards"))
      averages = tab.texts(css("td:nth-child(6)"))
      expect (averages[0][..], averages[17][..]) == ends and averages[18] == "–"
    }
  })
}

test "an adviser tells two growers of one name apart by their addresses" with test_tabs {
  play(() => {
    trial = start_trial()
    _ = add_rated_field(trial, joined("other", called: "Ann"), "Bank", [("Cara", 3)])
    _ = add_rated_field(trial, joined("ann", called: "Ann"), "Top", [("Cara", 3), ("Desiree", 3)])
    tab = trial.adviser.open_tab(trial.address("all-fields"))
    expect tab.texts(css("td:nth-child(-n+3)"))
      == ["Top", "Ann", "ann@example.com", "Bank", "Ann", "other@example.com"]

    tab.click("Download all ratings")
    expect tab.downloads()[0].text().lines()[1..] == [
      `"Ann","other@example.com","Bank","Soil not noted","","Not counted","3",""`,
      `"Ann","ann@example.com","Top","Soil not noted","","Hard field","3","3"`,
    ]

    toggle_account(tab, "ann@example.com")
    expect tab.texts(css("td a")) == ["Top"]
  })
}

// Each holds another, or differs only in punctuation.
const look_alikes: [Str] = ["ann", "joann", "a.nn", "ann+1", "o'ann"]

test "however alike accounts are, each field has its own grower's address, for advisers alone"
    with test_tabs {
  play(() => {
    trial = start_trial()
    growers = look_alikes.map(name => joined(name, called: "Ann"))
    card: [(Str, Rating)] = [("Cara", 2), ("Desiree", 2), ("Orla", 5)]
    var ids = List<Text>()
    for i, name in look_alikes { ids.push(add_rated_field(trial, growers[i], name, card)) }
    trial.adviser.send(Server.people.set_disabled(id_of(trial.adviser, "joann"), true))

    tab = trial.adviser.open_tab(trial.address("all-fields"))
    tab.click("Download all ratings")
    for name in look_alikes {
      email: Text = "{name}@example.com"
      expect tab.downloads()[0].text().contains("\"Ann\",\"{email}\",\"{name}\",")
      toggle_account(tab, email)
      expect tab.texts(css("td:nth-child(-n+3)")) == [name, "Ann", email]
      toggle_account(tab, email)
    }

    close_trial(trial)
    anns = growers[0].open_tab("/people")
    report: Text = "results/{variety_named(trial, "Orla")}"
    for section in [
      "all-fields",
      "my-fields",
      "results",
      report,
      "fields/{ids[0]}",
      "fields/{ids[1]}",
    ] {
      anns.visit(trial.address(section))
      expect not anns.received_text().contains("@example.com")
    }

    expect tab.received_text().contains("@example.com")
  })
}

fn toggle_account(tab: BrowserTab, email: Str) {
  tab.click(css(`button[aria-label^="Filter by Email"]`))
  tab.click(role(:checkbox, email))
  tab.press("escape")
}

test "a grower can't list everyone's fields" with test_tabs {
  play(() => {
    (trial, ann) = (start_trial(), joined("ann"))
    expect not ann.open_tab(trial.address("my-fields")).is_visible("All fields")
    expect ann.open_tab(trial.address("all-fields")).is_visible("Only an adviser can do that.")
    expect ann.send(Server.oversight.all_fields(trial.id)) fails e and e.kind is :forbidden
  })
}

test "a field that's set aside stops counting until it's brought back, and its grower sees why"
    with test_tabs {
  play(() => {
    county = rated_county()
    (trial, top) = (county.trial, county.trial.address("fields/{county.field_id("Top")}"))
    tab = trial.adviser.open_tab(top)
    tab.click("Set aside")
    tab.type("Reason", "Deer ate the Cara")
    tab.click("Leave it out of the results")
    rate_by_name(trial, county.ann, county.field_id("Top"), "Sarpo", 6)
    tab.visit(trial.address("results"))
    expect tab.texts(css(".stats dd")) == ["3", "3", "2", "2"] and not tab.is_visible("Dependable")
    tab.click("All fields")
    expect tab.texts(css("li.hard b")) == ["1", "1", "1"] and tab.is_visible("Set aside")

    anns = county.ann.open_tab(top)
    expect anns.has_text(css(".alert"), "Deer ate the Cara")
      and not anns.is_visible("Bring it back")

    tab.visit(top)
    tab.click("Bring it back")
    tab.visit(trial.address("results"))
    expect tab.texts(css(".stats dd")) == ["4", "3", "1", "2"] and tab.is_visible("Dependable")
  })
}

test "only an adviser sets a field aside, as they saw it, and while the season is open" {
  play(() => {
    (trial, ann) = (start_trial(), joined("ann"))
    id = add_rated_field(trial, ann, "Top", [("Cara", 2)])
    seen = Seen.of(trial.adviser.send(Server.fields.one(trial.id, id)))
    call = each(
      Server.oversight.set_aside(trial.id, seen, "Deer"),
      Server.oversight.bring_back(trial.id, seen),
    )
    expect ann.send(call) fails e and e.kind is :forbidden
    rate_by_name(trial, ann, id, "Cara", 3)
    expect trial.adviser.send(call) fails e and e.code == "changed_elsewhere"
    close_trial(trial)
    expect trial.adviser.send(call) fails e and e.message.contains("has been closed")
  })
}

test "a grower isn't told that rating its standards will make a set-aside field count"
    with test_tabs {
  play(() => {
    (trial, ann) = (start_trial(), joined("ann"))
    _ = set_aside(trial, add_rated_field(trial, ann, "Top", [("Cara", 2)]), "Deer ate the Desiree")
    tab = ann.open_tab("/")
    expect tab.texts(css(".own")) == ["You have 1 field."]
    tab.click("Potatoes 2027")
    expect tab.texts(css(".card .badge")) == ["Set aside"]
    expect not tab.is_visible("Both standards need a rating")
  })
}
