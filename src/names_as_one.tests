import test_tabs { css }
import server/scenarios
import ./account { joined }
import ./helpers {
  add_counted_field, add_rated_field, closed, headline, misses, names_shown, open_year,
  three_growers, years_shown,
}
import ./main { play }

with scenarios, test_tabs

test "where a season lists both names, each field counts once, with its lower rating" {
  play(() => {
    ann = joined("ann")
    trial = open_year(2026, [], [], formerly: "A1")
    _ = add_counted_field(trial, ann, [("A1", 9), ("Orla", 4)])
    _ = add_counted_field(trial, ann, [("A1", 2), ("Orla", 8)])
    _ = add_counted_field(trial, ann, [("A1", 7)])
    _ = add_counted_field(trial, ann, [("Orla", 5)])
    _ = add_counted_field(trial, ann, [])
    tab = ann.open_tab(closed(trial).address("record"))
    expect names_shown(tab) == ["Orla", "Also listed as A1"]
    expect headline(tab) == ["Dependable", "+1.5", "ahead in 3 of 4"]
    expect misses(tab) == [
      "It has 4 hard fields, and needs 6.",
      "Its hard fields come from 1 grower, and it needs 3.",
      "It was ahead in the hard fields of 1 season, and needs 2.",
    ]

    tab.click("Orla")
    expect years_shown(tab) == [
      "Potatoes 2026", "+2.7, ahead in 3 of 3",
      "Potatoes 2026, as A1", "+3.0, ahead in 2 of 3",
    ]
    expect tab.has_text(css(".counted-once"), "each field counts once")
  })
}

test "two fields that were each rated under both names don't make a variety dependable" {
  play(() => {
    ann = joined("ann")
    trial = open_year(2026, [], [], formerly: "A1")
    for _ in 0..2 { _ = add_counted_field(trial, ann, [("A1", 9), ("Orla", 9)]) }
    tab = ann.open_tab(closed(trial).address("record"))
    expect headline(tab) == ["Too few fields to say", "+6.0", "ahead in 2 of 2"]
  })
}

test "under two names, a field is still hard, kind or not counted by its standards" {
  play(() => {
    (growers, trial) = (three_growers(), open_year(2026, [], [], formerly: "T18"))
    _ = add_counted_field(trial, growers[0], [("Orla", 8), ("T18", 5)], standards_rated: (6, 6))
    _ = add_counted_field(trial, growers[1], [("T18", 5)])
    _ = add_rated_field(trial, growers[2], "Top", [("Cara", 3), ("Orla", 9), ("T18", 9)])
    tab = growers[0].open_tab(closed(trial).address("record"))
    expect tab.texts(css(".stats dd")) == ["1", "1", "1", "2"]
    expect names_shown(tab) == ["Orla", "Also listed as T18"]
    expect tab.texts(css(".hard .bar b")) == ["+2.0"] and tab.texts(css(".kind .bar b")) == ["−1.0"]
    expect tab.texts(css(".lack")) == ["Lacks 2 hard fields."]
  })
}
