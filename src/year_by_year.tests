// A variety's page in a record.
import test_tabs { css }
import server/scenarios
import ./account { joined }
import ./helpers {
  add_variety, close_trial, closed, misses, open_year, orla_from_one_grower, three_growers,
  variety_named,
}
import ./main { play }

with scenarios, test_tabs

test "a variety's page has its verdict in the record, and each season's own, latest first" {
  play(() => {
    growers = three_growers()
    earlier = closed(open_year(2025, growers, [5, 4]))
    tab = growers[0].open_tab(closed(open_year(2026, growers, [2])).address("record"))
    tab.click("Orla")
    expect tab.texts(css("h2 .verdict")) == ["Dependable"] and misses(tab).size == 4
    expect tab.texts(css("td a")) == ["Potatoes 2026", "Potatoes 2025"]
    expect tab.texts(css("td .verdict")) == ["Too few fields to say", "Too few fields to say"]
    expect tab.texts(css("td .hard div")) == ["−1.0, ahead in 0 of 1", "+1.5, ahead in 2 of 2"]
    expect tab.texts(css("td .hard small"))
      == ["2.0 against 3.0 in 1 field", "4.5 against 3.0 in 2 fields"]
    expect tab.texts(css("td .kind")) == ["No fields", "No fields"]

    tab.click("Potatoes 2025")
    expect tab.address() == earlier.address("results/{variety_named(earlier, "Orla")}")
  })
}

test "a season that didn't list the variety says so, and one that did gives its kind fields" {
  play(() => {
    ann = [joined("ann")]
    earlier = open_year(2025, ann, [7], standards_rated: (5, 5), hard_below: 6)
    _ = add_variety(earlier, "Piper")
    close_trial(earlier)
    tab = ann[0].open_tab(
      closed(open_year(2026, ann, [4], standards_rated: (5, 5))).address("record")
    )
    tab.click("Piper")
    expect tab.has_text(css(".reason"), "Lacks 3 hard fields.")
    expect tab.texts(css("td")) == [
      "Potatoes 2026", "Not on trial", "", "",
      "Potatoes 2025", "Too few fields to say", "No fields", "No fields",
    ]
    expect tab.texts(css("td a")) == ["Potatoes 2025"]

    tab.back()
    tab.click("Orla")
    expect tab.texts(css("td .kind div")) == ["−1.0, ahead in 0 of 1"]

    tab.visit(earlier.address("record/variety?name=piper&from=2026&to=2026"))
    expect tab.is_visible("That variety wasn't on trial in a closed season in those years.")
  })
}

test "the chosen years go to a variety's page and come back, whatever it's called" {
  play(() => {
    (ann, name) = ([joined("ann")], each("Orla", "..", "A&to=1 #2/b+%"))
    _ = closed(open_year(2025, ann, [5], variety: name))
    tab = ann[0].open_tab(closed(open_year(2026, ann, [4], variety: name)).address("record"))
    tab.type("Last year", "2025")
    tab.click(css(".name"))
    tab.reload()
    expect tab.texts(css("td a")) == ["Potatoes 2025"]
    tab.click("Potatoes across the years")
    expect tab.texts(css(".used a")) == ["Potatoes 2025"]
  })
}

test "a variety's page opens by any of its names, in any case" {
  play(() => {
    growers = three_growers()
    _ = closed(open_year(2025, growers, [5, 4, 4], variety: "T18"))
    trial = closed(open_year(2026, growers, [4, 4, 3], formerly: "t18"))
    tab = growers[0].open_tab("/")
    for name in ["Orla", "ORLA", "orla", "T18", "t18"] {
      tab.visit(trial.address("record/variety?name={name}&from=2025&to=2026"))
      expect tab.texts(css("h1, h2 .verdict")) == ["Orla", "Proven"]
      expect tab.texts(css(".stats .hard dd"))[0] == "+1.0"
    }

    tab.visit(trial.address("record/variety?name=T19&from=2025&to=2026"))
    expect tab.is_visible("That variety wasn't on trial in a closed season in those years.")
  })
}

test "a variety's page gives the tests that it misses, in place of its report's remarks" {
  play(() => {
    trial = closed(orla_from_one_grower())
    tab = trial.adviser.open_tab(trial.address("record"))
    expect tab.texts(css(".stats dd")) == ["4", "0", "1", "2"]
    tab.click("Orla")
    expect tab.texts(css("h2 .verdict, .stats .hard dd"))[..2] == ["Dependable", "+1.7"]
    expect tab.texts(css(".reason")) == [
      "Ahead of the standards on average across 3 or more hard fields, and in more than half of them.",
    ]
    expect misses(tab) == [
      "It has 3 hard fields, and needs 6.",
      "Its hard fields come from 1 grower, and it needs 3.",
      "It was ahead in the hard fields of 1 season, and needs 2.",
    ]
  })
}
