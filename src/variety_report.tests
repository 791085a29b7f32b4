import test_tabs { css }
import server/scenarios
import ./helpers {
  add_rated_field, close_trial, orla_from_one_grower, rated_county, start_trial, variety_named,
}
import ./main { play }

with scenarios

test "a variety's report lists the fields behind its verdict, hardest first" with test_tabs {
  play(() => {
    trial = rated_county().trial
    tab = trial.adviser.open_tab(trial.address("results"))
    tab.click("Sarpo")
    expect tab.texts(css("h2 .verdict")) == ["Dependable"]
    expect tab.has_text(css(".reason"), "come from 2 growers")
    expect tab.texts(css(".stats dd")) == [
      "+1.7",
      "5.3 against 3.7 in 3 fields",
      "ahead in 3 of 3",
      "−0.5",
      "6.0 against 6.5 in 3 fields",
      "ahead in 0 of 3",
    ]
    expect tab.texts(css("td a")) == ["Top", "Bank", "Marsh", "Home", "Holme", "Lea"]
    expect tab.texts(css("td"))[..5] == ["Top ann", "Hard field", "2.5", "5", "+2.5"]
    expect tab.texts(css("td strong")) == ["+2.5", "+2.0", "+0.5", "level", "−0.5", "−1.0"]
  })
}

// A field where the standards averaged s and the variety got r is at (28 + 44s, 418 - 44r).
test "each field is drawn where its ratings put it, and those on one spot are counted"
    with test_tabs {
  play(() => {
    county = rated_county()
    trial = county.trial
    _ = add_rated_field(trial, county.ann, "Ley", [("Cara", 7), ("Desiree", 9), ("Sarpo", 7)])
    tab = trial.adviser.open_tab(trial.address("results/{variety_named(trial, "Sarpo")}"))
    expect tab.count(css(".dot.hard")) == 3 and tab.count(css(".dot.kind")) == 3
    expect tab.count(css(`.dot.hard circle[cx="138"][cy="198"]`)) == 1
    expect tab.texts(css(`.dot.kind circle[cx="380"][cy="110"] + text`)) == ["2"]
    expect tab.attribute(css(".zone.kind rect"), "x") == "237"
    ends = ["x1", "y1", "x2", "y2"].map(name => tab.attribute(css(".trend"), name) else "")
    expect ends == ["189", "183", "331", "143"]
    expect tab.count(css(`.level[x1="50"][y1="396"][x2="446"][y2="0"]`)) == 1
  })
}

test "a grower is told which fields are their own, and nothing of whose the rest are"
    with test_tabs {
  play(() => {
    county = rated_county()
    close_trial(county.trial)
    tab = county.ann.open_tab(county.trial.address("results"))
    tab.click("Sarpo")
    expect tab.texts(css("td a")) == ["Top", "Bank", "Home"] and tab.count(css(".dot")) == 6
    expect not tab.received_text().contains("Marsh")
    expect not tab.received_text().contains(county.field_id("Marsh"))
  })
}

test "a grower whose fields were all kind isn't counted among those with hard ones" {
  play(() => {
    county = rated_county()
    trial = county.trial
    _ = add_rated_field(trial, county.ann, "Dry", [("Cara", 2), ("Desiree", 2), ("Vale", 7)])
    _ = add_rated_field(trial, county.bo, "Lush", [("Cara", 7), ("Desiree", 9), ("Vale", 7)])
    report = trial.adviser.send(Server.variety_report.one(trial.id, variety_named(trial, "Vale")))
    expect report.hard_field_growers == 1
  })
}

test "an unrated variety has an empty report, and a standard has none" with test_tabs {
  play(() => {
    trial = start_trial()
    tab = trial.adviser.open_tab(trial.address("results/{variety_named(trial, "Orla")}"))
    expect tab.is_visible("It hasn't been rated in a field that counts.")
    tab.visit(trial.address("results/{variety_named(trial, "Cara")}"))
    expect tab.is_visible("Cara is a standard, so it has no verdict of its own.")
  })
}

test "a report counts fewer growers than the results, if one didn't rate its variety"
    with test_tabs {
  play(() => {
    trial = orla_from_one_grower()
    tab = trial.adviser.open_tab(trial.address("results"))
    expect tab.texts(css(".stats dd")) == ["4", "0", "1", "2"]
    tab.click("Orla")
    expect tab.texts(css("h2 .verdict, .stats .hard dd"))[..2] == ["Dependable", "+1.7"]
    expect tab.texts(css(".reason")) == [
      "Ahead of the standards on average across 3 or more hard fields, and in more than half of them. Its results in hard fields come from 1 grower. The season is still open.",
    ]
  })
}
