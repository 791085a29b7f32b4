import calls { Edit }
import test_tabs { BrowserTab, css }
import server/scenarios { becomes_true }
import ../share/scoring { Rating }
import ../share/trial { Plan }
import ./account { joined }
import ./helpers {
  County, add_counted_field, add_rated_field, add_variety, close_trial, closed, open_year, potatoes,
  rate_by_name, rated_county, set_aside, start_trial,
}
import ./main { play }
import ./records
import ./seasons

with scenarios

fn with_verdict(tab: BrowserTab, verdict: verdicts.Verdict) -> List<Text> {
  tab.texts(css("[data-verdict={verdict.name}] .name"))
}

test "the chart gives each variety's verdict, leads and evidence" with test_tabs {
  play(() => {
    trial = rated_county().trial
    _ = add_variety(trial, "Acoustic")
    tab = trial.adviser.open_tab(trial.address("results"))
    expect tab.texts(css(".stats dd")) == ["4", "3", "1", "2"]
    expect tab.texts(css(".verdict")) == [
      "Dependable",
      "Needs a good year",
      "No better than the standards",
      "Too few fields to say",
    ]
    expect with_verdict(tab, :dependable) == ["Sarpo"]
    expect with_verdict(tab, :needs_good_year) == ["Piper"]
    expect with_verdict(tab, :no_better) == ["Pink"]
    expect with_verdict(tab, :too_early) == ["Orla", "Acoustic"]

    expect tab.texts(css(".hard .bar b")) == ["+1.7", "−1.0", "−0.7", "+3.0"]
    expect tab.texts(css(".kind .bar b")) == ["−0.5", "+1.5", "−0.8", "level"]
    expect tab.texts(css(".hard .evidence")) == [
      "5.3 against 3.7 in 3 fields",
      "2.0 against 3.0 in 4 fields",
      "3.0 against 3.7 in 3 fields",
      "6.5 against 3.5 in 2 fields",
      "No fields",
    ]
    expect tab.texts(css(".kind .evidence"))[1] == "8.0 against 6.5 in 3 fields"
    expect tab.texts(css(".lack")) == ["Lacks 1 hard field.", "Lacks 3 hard fields."]
    expect tab.has_text(css("figcaption"), "Each figure is rounded by itself")
  })
}

test "a bar's side and length show its lead, and it's hollow on thin evidence" with test_tabs {
  play(() => {
    trial = rated_county().trial
    tab = trial.adviser.open_tab(trial.address("results"))
    expect tab.texts(css(".behind b")) == ["−0.5", "−1.0", "−0.7", "−0.8"]
    expect tab.texts(css(".hollow b")) == ["+3.0", "level"]
    expect tab.attribute(css(".bar", text: "+3.0"), "style")?.contains("width: 40%") == true
    expect tab.attribute(css(".bar", text: "+1.5"), "style")?.contains("width: 20%") == true
  })
}

test "an adviser watches a variety become dependable as its third hard field is completed"
    with test_tabs {
  play(() => {
    county = rated_county()
    tab = county.trial.adviser.open_tab(county.trial.address("results"))
    rate_by_name(county.trial, county.bo, county.field_id("Strip"), "Desiree", 3)
    expect becomes_true(5s, () => with_verdict(tab, :dependable) == ["Orla", "Sarpo"])
  })
}

test "moving the line judges the fields again, on every screen" with test_tabs {
  play(() => {
    County { trial, ann, .. } = rated_county()
    _ = trial.adviser.send(Server.seasons.change(trial.id, Edit.of(potatoes, Plan {
      ..potatoes,
      hard_below: 4,
    })))

    tab = trial.adviser.open_tab(trial.address("results"))
    expect tab.texts(css(".stats dd")) == ["2", "5", "1", "2"]
    expect with_verdict(tab, :too_early).size == 4
    tab.click("Sarpo")
    expect tab.count(css(".dot.hard")) == 1 and tab.count(css("td .badge.hard")) == 1

    anns = ann.open_tab(trial.address("my-fields"))
    expect anns.texts(css(".card .badge")) == ["Hard field", "Kind field", "Kind field"]
    anns.click("Bank")
    expect anns.is_visible("The standards average 4.0, which isn't below 4.")
  })
}

test "a grower sees the results once the season is closed, and not before" with test_tabs {
  play(() => {
    County { trial, ann, .. } = rated_county()
    tab = ann.open_tab(trial.address("results"))
    expect tab.is_visible("The results will be here once an adviser has closed the season.")
    expect not tab.is_visible("Results")

    close_trial(trial)
    tab.visit(trial.address("my-fields"))
    tab.click("Results")
    expect tab.texts(css(".hard .bar b")) == ["+1.7", "−1.0", "−0.7", "+3.0"]
  })
}

test "one lucky field makes a variety hit and miss, whatever it does in kind ones" with test_tabs {
  play(() => {
    (trial, ann) = (start_trial(), joined("ann"))
    for rating in [Rating(1), 1, 8] { _ = add_counted_field(trial, ann, [("Sarpo", rating)]) }
    tab = trial.adviser.open_tab(trial.address("results"))
    expect tab.texts(css(".verdict")) == ["Hit and miss"] and tab.texts(css(".bar b")) == ["+0.3"]

    for _ in 0..3 {
      _ = add_counted_field(trial, ann, [("Sarpo", 8)], standards_rated: (6, 6))
    }

    tab.reload()
    expect tab.texts(css(".verdict")) == ["Hit and miss"]
    expect tab.texts(css(".hard .times-ahead")) == ["ahead in 1 of 3"]
    expect tab.texts(css(".kind .times-ahead")) == ["ahead in 3 of 3"]
    tab.click("Sarpo")
    expect tab.texts(css(".verdict")) == ["Hit and miss"]
    expect tab.texts(css(".times-ahead")) == ["ahead in 1 of 3", "ahead in 3 of 3"]
  })
}

test "a level field makes a variety hit and miss, until it's set aside" with test_tabs {
  play(() => {
    (trial, ann) = (start_trial(), joined("ann"))
    for rating in [Rating(4), 4, 3] { _ = add_counted_field(trial, ann, [("Sarpo", rating)]) }
    tab = trial.adviser.open_tab(trial.address("results"))
    expect tab.texts(css(".verdict")) == ["Dependable"] and tab.texts(css(".bar b")) == ["+0.7"]
    expect tab.texts(css(".times-ahead")) == ["ahead in 2 of 3"]

    fourth = add_counted_field(trial, ann, [("Sarpo", 3)])
    tab.reload()
    expect tab.texts(css(".verdict")) == ["Hit and miss"] and tab.texts(css(".bar b")) == ["+0.5"]
    expect tab.texts(css(".times-ahead")) == ["ahead in 2 of 4"]

    _ = set_aside(trial, fourth)
    tab.reload()
    expect tab.texts(css(".verdict")) == ["Dependable"]
  })
}

test "hit and miss comes straight after dependable, even with the larger lead" with test_tabs {
  play(() => {
    County { trial, ann, .. } = rated_county()
    for rating in [Rating(1), 1, 9] {
      _ = add_counted_field(trial, ann, [("Vale", rating)], standards_rated: (1, 1))
    }

    close_trial(trial)
    tab = ann.open_tab(trial.address("results"))
    expect tab.texts(css(".verdict"))[..3] == ["Dependable", "Hit and miss", "Needs a good year"]
    expect tab.texts(css(".name"))[..3] == ["Sarpo", "Vale", "Piper"]
  })
}

test "a variety with too few fields is said to lack hard ones, or else kind ones" with test_tabs {
  play(() => {
    (trial, ann) = (start_trial(), joined("ann"))
    _ = add_counted_field(trial, ann, [("Orla", 4), ("Piper", 1)], standards_rated: (3, 4))
    for rating in [Rating(4), 1] {
      _ = add_counted_field(trial, ann, [("Orla", rating)], standards_rated: (3, 4))
    }

    tab = trial.adviser.open_tab(trial.address("results"))
    expect with_verdict(tab, :too_early) == ["Orla", "Piper"]
    expect tab.texts(css(".lack")) == ["Lacks 3 kind fields.", "Lacks 2 hard fields."]
    expect tab.texts(css(".bar b"))[0] == "−0.5"
      and tab.texts(css(".times-ahead"))[0] == "ahead in 2 of 3"

    for _ in 0..2 {
      _ = add_counted_field(trial, ann, [("Orla", 7)], standards_rated: (6, 6))
    }

    tab.click("Orla")
    expect tab.has_text(css(".reason"), "Lacks 1 kind field.")

    _ = add_counted_field(trial, ann, [("Orla", 7)], standards_rated: (6, 6))
    tab.visit(trial.address("results"))
    expect with_verdict(tab, :needs_good_year) == ["Orla"]
    expect tab.texts(css(".lack")) == ["Lacks 2 hard fields."]
  })
}

test "a grower is counted only once they have a field that counts" with test_tabs {
  play(() => {
    trial = start_trial()
    _ = add_rated_field(trial, joined("other"), "Top", [("Cara", 3)])
    tab = trial.adviser.open_tab(trial.address("results"))
    expect tab.texts(css(".stats dd")) == ["0", "0", "1", "0"]
    tab.click("Close season")
    expect tab.is_visible("1 other field won't count.") and not tab.screen().contains("instead")

    _ = add_rated_field(trial, joined("ann"), "Top", [("Cara", 3), ("Desiree", 3)])
    tab.reload()
    expect tab.texts(css(".stats dd")) == ["1", "0", "1", "1"]
  })
}

test "varieties that tie in a closed season's results stay in the order that they had" {
  play(() => {
    trial = open_year(2026, [], [])
    for name in ["O’Brien", "Orla", "O'Neill"] { _ = add_variety(trial, name) }
    overview = trial.adviser.send(Server.results.overview(closed(trial).id))
    expect overview.varieties.map(it => it.name) == ["O'Neill", "Orla", "O’Brien"]

    // Everywhere else, the two apostrophes sort alike.
    by_name: List<Text> = ["O’Brien", "O'Neill", "Orla"]
    listed = trial.adviser.send(Server.varieties.list(trial.id))
    expect listed[2..].map(it => Text(it.details.name)) == by_name
    record = trial.adviser.send(Server.records.one(trial.id, none, none))
    expect record.totals.varieties.map(it => it.name) == by_name
  })
}
