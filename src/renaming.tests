import test_tabs { css }
import server/scenarios
import ../share/trial { Name }
import ./account { joined }
import ./helpers {
  call_formerly, close_trial, closed, downloaded, headline, misses, names_shown, open_year,
  three_growers, variety_named, years_shown,
}
import ./main { play }
import ./varieties

// ## Families of names

fn sorted_families(listed: [Text], pairs: [(Str, Str)]) -> List<Text> {
  renames = pairs.map(((name, former)) => Rename { name, former })
  families(listed, renames).map(family => family.sorted().join("")).sorted()
}

test "names are joined through a chain, a fork or a circle, from whichever end" {
  listed: List<Text> = each(["a", "b", "c", "d"], ["d", "c", "b", "a"], ["b", "d", "a", "c"])
  expect sorted_families(listed, []) == ["a", "b", "c", "d"]
  expect sorted_families(listed, [("c", "b"), ("b", "a")]) == ["abc", "d"]
  expect sorted_families(listed, [("b", "a"), ("d", "c")]) == ["ab", "cd"]
  expect sorted_families(listed, [("b", "a"), ("d", "c"), ("d", "a")]) == ["abcd"]
  expect sorted_families(listed, [("b", "a"), ("c", "a"), ("b", "a")]) == ["abc", "d"]
  expect sorted_families(listed, [("b", "a"), ("c", "b"), ("a", "c")]) == ["abc", "d"]
}

type Letter = a | b | c | d | e | f | g

test "the families are those that merging two groups for each rename gives" (
  pairs: List<(Letter, Letter)>,
) {
  listed = Letter.all.map(letter => Text(letter.name))
  var groups = copy listed
  for (name, former) in pairs {
    merged = groups.filter(group => group.contains(name.name) or group.contains(former.name))
    groups = groups.filter(group => not merged.has(group)) + [merged.join("")]
  }

  expected = groups.map(group => listed.filter(name => group.contains(name)).join("")).sorted()
  expect sorted_families(listed, pairs.map(it => (it.0.name, it.1.name))) == expected
}

// ## Former names in a record

test "a variety is proven under two names together, once its new name's season is closed"
    with scenarios, test_tabs {
  play(() => {
    growers = three_growers()
    earlier = closed(open_year(2025, growers, [5, 4, 4], variety: "T18"))
    trial = open_year(2026, growers, [4, 4, 3], formerly: "t18")
    tab = growers[0].open_tab(trial.address("varieties"))
    expect tab.texts(css(".list li"))[2] == "Orla Formerly called t18"
    tab.visit(earlier.address("record"))
    expect tab.texts(css(".variety")) == ["T18"] and not tab.screen().contains("Orla")
    expect headline(tab) == ["Dependable", "+1.3", "ahead in 3 of 3"]

    close_trial(trial)
    tab.reload()
    expect names_shown(tab) == ["Orla", "Also listed as T18"]
    expect headline(tab) == ["Proven", "+1.0", "ahead in 5 of 6"]
    expect downloaded(tab)[1..] == ["Orla,Proven,2025 to 2026,6,5,1.0,0,0,"]

    tab.click("Orla")
    expect tab.texts(css("h1, .other-names, h2 .verdict"))
      == ["Orla", "Also listed as T18", "Proven"]
    expect years_shown(tab) == [
      "Potatoes 2026", "+0.7, ahead in 2 of 3",
      "Potatoes 2025, as T18", "+1.3, ahead in 3 of 3",
    ]
    expect tab.count(css(".counted-once")) == 0
    tab.click("Potatoes 2025, as T18")
    expect tab.address() == earlier.address("results/{variety_named(earlier, "T18")}")

    // A link that was saved before the change of name still finds it.
    tab.visit(earlier.address("record/variety?name=t18"))
    expect tab.texts(css("h1")) == ["Orla"]

    tab.visit(earlier.address("results"))
    expect tab.texts(css(".variety")) == ["T18"] and tab.texts(css(".verdict")) == ["Dependable"]
  })
}

test "with the former name left blank, they're two varieties" with scenarios, test_tabs {
  play(() => {
    growers = three_growers()
    _ = closed(open_year(2025, growers, [5, 4, 4], variety: "T18"))
    trial = open_year(2026, growers, [4, 4, 3])
    call_formerly(trial, "Orla", none)
    tab = growers[0].open_tab(closed(trial).address("record"))
    expect tab.texts(css(".verdict")) == ["Dependable"]
    expect tab.texts(css(".variety")) == ["T18", "Orla"]
    expect tab.texts(css(".bar b")) == ["+1.3", "+0.7"]
  })
}

test "a variety that was renamed twice has all three names joined" with scenarios, test_tabs {
  play(() => {
    growers = three_growers()
    _ = closed(open_year(2024, growers, [5], variety: "T18"))
    _ = closed(open_year(2025, growers[1..], [4], variety: "Orla Red", formerly: "T18"))
    trial = closed(open_year(2026, growers[2..], [6], formerly: "Orla Red"))
    tab = growers[0].open_tab(trial.address("record"))
    expect names_shown(tab) == ["Orla", "Also listed as Orla Red and T18"]
    expect headline(tab) == ["Dependable", "+2.0", "ahead in 3 of 3"]
    expect misses(tab) == ["It has 3 hard fields, and needs 6."]

    tab.type("Last year", "2025")
    expect names_shown(tab) == ["Orla Red", "Also listed as T18"]
    expect tab.texts(css(".bar b")) == ["+1.5"]
    expect tab.texts(css(".lack")) == ["Lacks 1 hard field."]
  })
}

test "a former name joins the names in all the chosen seasons, but only if its own is chosen"
    with scenarios, test_tabs {
  play(() => {
    ann = [joined("ann")]
    _ = closed(open_year(2024, ann, [5], variety: "T18"))
    _ = closed(open_year(2025, ann, [4]))
    trial = closed(open_year(2026, ann, [6], formerly: "T18"))
    tab = ann[0].open_tab(trial.address("record"))
    shown = css(".name, .other-names, .bar b, .hard .evidence")
    expect tab.texts(shown) == ["Orla", "Also listed as T18", "+2.0", "5.0 against 3.0 in 3 fields"]

    tab.visit(trial.address("record?from=2024&to=2025"))
    expect tab.texts(shown) == [
      "T18", "+2.0", "5.0 against 3.0 in 1 field",
      "Orla", "+1.0", "4.0 against 3.0 in 1 field",
    ]
    tab.visit(trial.address("record?from=2025&to=2026"))
    expect tab.texts(shown) == ["Orla", "+2.0", "5.0 against 3.0 in 2 fields"]
  })
}

test "each other name is given once, as it was last spelled, even if the variety went back to one"
    with scenarios, test_tabs {
  play(() => {
    ann = [joined("ann")]
    _ = closed(open_year(2021, ann, [4], variety: "ORLA"))
    _ = closed(open_year(2022, ann, [4], variety: "A1", formerly: "orla"))
    _ = closed(open_year(2023, ann, [4], variety: "z9", formerly: "a1"))
    _ = closed(open_year(2024, ann, [4], variety: "M5", formerly: "Z9"))
    _ = closed(open_year(2025, ann, [4], variety: "Z9"))
    tab = ann[0].open_tab(
      closed(open_year(2026, ann, [4], formerly: "M5")).address("record?from=2021")
    )
    expect names_shown(tab) == ["Orla", "Also listed as Z9, M5 and A1"]
    tab.click("Orla")
    expect tab.texts(css("td a")) == [
      "Potatoes 2026", "Potatoes 2025, as Z9", "Potatoes 2024, as M5",
      "Potatoes 2023, as z9", "Potatoes 2022, as A1", "Potatoes 2021",
    ]
  })
}

test "a former name is copied to the next year, and joins nothing in another crop's record"
    with scenarios, test_tabs {
  play(() => {
    growers = three_growers()
    _ = closed(open_year(2025, growers, [5, 4, 4], variety: "T18"))
    source = closed(open_year(2026, growers, [4, 4, 3], formerly: "t18"))
    trial = open_year(2027, growers, [])
    _ = trial.adviser.send(Server.varieties.copy_list(trial.id, source.id))
    tab = growers[0].open_tab(trial.address("varieties"))
    expect tab.texts(css(".list li"))[2..] == ["Orla Formerly called t18"]

    _ = closed(open_year(2025, growers, [5], variety: "T18", crop: "Oats"))
    tab.visit(closed(open_year(2026, growers, [4], crop: "Oats")).address("record"))
    expect tab.texts(css(".name")) == ["T18", "Orla"]
  })
}

test "two varieties with one former name are joined only if a chosen season had it on trial"
    with scenarios, test_tabs {
  play(() => {
    (ann, former_name) = ([joined("ann")], each(Name("T18"), "Cara"))
    _ = closed(open_year(2024, ann, [6], variety: "T18"))
    _ = closed(open_year(2025, ann, [5], variety: "Sarpo", formerly: former_name))
    trial = closed(open_year(2026, ann, [4], formerly: former_name))
    tab = ann[0].open_tab(trial.address("record?from=2025"))
    expect tab.texts(css(".name")) == ["Sarpo", "Orla"]
    tab.type("First year", "2024")
    expected: List<Text> = if former_name == "T18" { ["Orla"] } else { ["T18", "Sarpo", "Orla"] }
    expect tab.texts(css(".name")) == expected
  })
}
