// What a record's chart says of each variety, including the tests that keep it from being proven.
import test_tabs { css }
import server/scenarios
import ./account { joined }
import ./fields
import ./helpers { closed, headline, misses, open_year, proven_orla, set_aside, three_growers }
import ./main { play }

with scenarios, test_tabs

test "two thin seasons add up to a dependable variety, which misses all four tests" {
  play(() => {
    growers = three_growers()
    trials = [closed(open_year(2025, growers, [5, 4])), closed(open_year(2026, growers, [2]))]
    tab = growers[0].open_tab("/")
    for trial in trials {
      tab.visit(trial.address("results"))
      expect tab.texts(css(".verdict")) == ["Too few fields to say"]
    }

    tab.click("Across the years")
    expect tab.texts(css(".stats dd")) == ["3", "0", "0", "2"]
    expect headline(tab) == ["Dependable", "+0.7", "ahead in 2 of 3"]
    expect misses(tab) == [
      "It has 3 hard fields, and needs 6.",
      "Its hard fields come from 2 growers, and it needs 3.",
      "It was ahead in the hard fields of 1 season, and needs 2.",
      "Its exact lead in hard fields is under 1 point.",
    ]
    expect tab.has_text(css("figcaption"), "Each figure is rounded by itself")
  })
}

test "a variety is proven in its record, and still dependable in each season" {
  play(() => {
    growers = three_growers()
    tab = growers[0].open_tab("/")
    for trial in proven_orla(growers) {
      tab.visit(trial.address("results"))
      expect tab.texts(css(".verdict")) == ["Dependable"] and misses(tab) == []
      tab.click("Across the years")
      expect headline(tab) == ["Proven", "+1.0", "ahead in 5 of 6"] and misses(tab) == []
    }
  })
}

test "with one point less, it misses only the lead" {
  play(() => {
    growers = three_growers()
    _ = closed(open_year(2025, growers, [4, 4, 4]))
    tab = growers[0].open_tab(closed(open_year(2026, growers, [4, 4, 3])).address("record"))
    expect headline(tab) == ["Dependable", "+0.8", "ahead in 5 of 6"]
    expect misses(tab) == ["Its exact lead in hard fields is under 1 point."]
  })
}

test "with Cy's fields as Bo's, it misses only the three growers" {
  play(() => {
    (ann, bo) = (joined("ann"), joined("bo"))
    tab = ann.open_tab(proven_orla([copy ann, copy bo, copy bo])[1].address("record"))
    expect headline(tab) == ["Dependable", "+1.0", "ahead in 5 of 6"]
    expect misses(tab) == ["Its hard fields come from 2 growers, and it needs 3."]
  })
}

test "with a field set aside, it misses only the six fields" {
  play(() => {
    growers = three_growers()
    _ = closed(open_year(2025, growers, [5, 4, 4]))
    trial = open_year(2026, growers, [4, 4, 3])
    _ = set_aside(trial, growers[2].send(Server.fields.mine(trial.id))[0].id)
    tab = growers[0].open_tab(closed(trial).address("record"))
    expect headline(tab) == ["Dependable", "+1.2", "ahead in 5 of 5"]
    expect misses(tab) == ["It has 5 hard fields, and needs 6."]
    expect tab.texts(css(".stats dd")) == ["5", "0", "1", "3"]
  })
}

test "a level season isn't one that it was ahead in" {
  play(() => {
    growers = three_growers()
    _ = closed(open_year(2025, growers, [7, 7, 7], variety: "Sarpo"))
    trial = closed(open_year(2026, growers, [4, 3, 2], variety: "Sarpo"))
    tab = growers[0].open_tab(trial.address("record"))
    expect headline(tab) == ["Dependable", "+2.0", "ahead in 4 of 6"]
    expect misses(tab) == ["It was ahead in the hard fields of 1 season, and needs 2."]
  })
}
