import csv
import test_tabs { BrowserTab, css }
import server/scenarios { TestClient, becomes_true }
import ../share/trial { Name }
import ./account { joined }
import ./fields
import ./helpers {
  add_counted_field, add_variety, call_formerly, close_trial, closed, headline, names_shown,
  open_year, proven_orla, rated_county, set_aside, three_growers, variety_named,
}
import ./main { play }

with scenarios, test_tabs

fn misses(tab: BrowserTab) -> List<Text> { tab.texts(css(".misses li")) }

// The rows, without any quotes around their cells.
fn downloaded(tab: BrowserTab) -> List<Text> {
  tab.click("Download these years")
  csv.rows(tab.downloads()[0].text(), ',').map(cells => cells.join(","))
}

test "two thin seasons add up to a dependable variety, which misses all four tests" {
  play(() => {
    growers = three_growers()
    trials = [closed(open_year(2025, growers, [5, 4])), closed(open_year(2026, growers, [2]))]
    tab = growers[0].open_tab("/")
    for trial in trials {
      tab.visit(trial.address("results"))
      expect tab.texts(css(".verdict")) == ["Too few fields to say"]
    }

    tab.click("Across the years")
    expect tab.texts(css(".stats dd")) == ["3", "0", "0", "2"]
    expect headline(tab) == ["Dependable", "+0.7", "ahead in 2 of 3"]
    expect misses(tab) == [
      "It has 3 hard fields, and needs 6.",
      "Its hard fields come from 2 growers, and it needs 3.",
      "It was ahead in the hard fields of 1 season, and needs 2.",
      "Its exact lead in hard fields is under 1 point.",
    ]
    expect tab.has_text(css("figcaption"), "Each figure is rounded by itself")
  })
}

test "a variety is proven in its record, and still dependable in each season" {
  play(() => {
    growers = three_growers()
    tab = growers[0].open_tab("/")
    for trial in proven_orla(growers) {
      tab.visit(trial.address("results"))
      expect tab.texts(css(".verdict")) == ["Dependable"] and misses(tab) == []
      tab.click("Across the years")
      expect headline(tab) == ["Proven", "+1.0", "ahead in 5 of 6"] and misses(tab) == []
    }
  })
}

test "with one point less, it misses only the lead" {
  play(() => {
    growers = three_growers()
    _ = closed(open_year(2025, growers, [4, 4, 4]))
    tab = growers[0].open_tab(closed(open_year(2026, growers, [4, 4, 3])).address("record"))
    expect headline(tab) == ["Dependable", "+0.8", "ahead in 5 of 6"]
    expect misses(tab) == ["Its exact lead in hard fields is under 1 point."]
  })
}

test "with Cy's fields as Bo's, it misses only the three growers" {
  play(() => {
    (ann, bo) = (joined("ann"), joined("bo"))
    tab = ann.open_tab(proven_orla([copy ann, copy bo, copy bo])[1].address("record"))
    expect headline(tab) == ["Dependable", "+1.0", "ahead in 5 of 6"]
    expect misses(tab) == ["Its hard fields come from 2 growers, and it needs 3."]
  })
}

test "three growers of one name are three growers" {
  play(() => {
    growers = ["ann", "bo", "cy"].map(account => joined(account, called: "Ann"))
    tab = growers[0].open_tab(proven_orla(growers)[1].address("record"))
    expect tab.texts(css(".verdict")) == ["Proven"] and tab.texts(css(".stats dd"))[3] == "3"
  })
}

test "with a field set aside, it misses only the six fields" {
  play(() => {
    growers = three_growers()
    _ = closed(open_year(2025, growers, [5, 4, 4]))
    trial = open_year(2026, growers, [4, 4, 3])
    _ = set_aside(trial, growers[2].send(Server.fields.mine(trial.id))[0].id)
    tab = growers[0].open_tab(closed(trial).address("record"))
    expect headline(tab) == ["Dependable", "+1.2", "ahead in 5 of 5"]
    expect misses(tab) == ["It has 5 hard fields, and needs 6."]
    expect tab.texts(css(".stats dd")) == ["5", "0", "1", "3"]
  })
}

test "a level season isn't one that it was ahead in" {
  play(() => {
    growers = three_growers()
    _ = closed(open_year(2025, growers, [7, 7, 7], variety: "Sarpo"))
    trial = closed(open_year(2026, growers, [4, 3, 2], variety: "Sarpo"))
    tab = growers[0].open_tab(trial.address("record"))
    expect headline(tab) == ["Dependable", "+2.0", "ahead in 4 of 6"]
    expect misses(tab) == ["It was ahead in the hard fields of 1 season, and needs 2."]
  })
}

test "a field is hard or kind by its own season's line, and an unrated variety is there too" {
  play(() => {
    ann = [joined("ann")]
    earlier = open_year(2025, ann, [7], standards_rated: (5, 5), hard_below: 6)
    _ = add_variety(earlier, "Piper")
    close_trial(earlier)
    tab = ann[0].open_tab(
      closed(open_year(2026, ann, [4], standards_rated: (5, 5))).address("record")
    )
    expect tab.texts(css(".stats dd")) == ["1", "1", "0", "1"]
    expect tab.texts(css(".name")) == ["Orla", "Piper"]
    expect tab.texts(css(".hard .bar b")) == ["+2.0"] and tab.texts(css(".kind .bar b")) == ["−1.0"]
    expect tab.texts(css(".lack")) == ["Lacks 2 hard fields.", "Lacks 3 hard fields."]
  })
}

test "an open season plays no part until it's closed, and earlier years can still be chosen" {
  play(() => {
    growers = three_growers()
    address = proven_orla(growers)[1].address("record")
    tab = growers[0].open_tab(address)
    as_it_was = tab.texts(css("main"))
    trial = open_year(2027, growers, [1, 1, 1])
    tab.reload()
    expect tab.texts(css("main")) == as_it_was
    expect trial.adviser.open_tab(address).texts(css("main")) == as_it_was

    close_trial(trial)
    expect becomes_true(
      5s,
      () => headline(tab) == ["Too few fields to say", "level", "ahead in 5 of 9"],
    )
    expect tab.texts(css(".lack")) == ["Lacks 3 kind fields."]
    tab.type("Last year", "2026")
    expect headline(tab) == ["Proven", "+1.0", "ahead in 5 of 6"]
    tab.reload()
    expect headline(tab) == ["Proven", "+1.0", "ahead in 5 of 6"]
    expect downloaded(tab)[1..] == ["Orla,Proven,2025 to 2026,6,5,1.0,0,0,"]
  })
}

test "proven comes before dependable, and a name is spelled as the latest chosen season has it" {
  play(() => {
    growers = three_growers()
    earlier = open_year(2025, growers, [5, 4, 4], variety: "ORLA")
    for grower in growers { _ = add_counted_field(earlier, grower, [("Sarpo", 9)]) }
    close_trial(earlier)
    tab = growers[0].open_tab(closed(open_year(2026, growers, [4, 4, 3])).address("record"))
    expect tab.texts(css(".verdict")) == ["Proven", "Dependable"]
    expect tab.texts(css(".name")) == ["Orla", "Sarpo"]
    tab.type("Last year", "2025")
    expect tab.texts(css(".name")) == ["Sarpo", "ORLA"]
  })
}

// ## Year by year

test "a variety's page has its verdict in the record, and each season's own, latest first" {
  play(() => {
    growers = three_growers()
    earlier = closed(open_year(2025, growers, [5, 4]))
    tab = growers[0].open_tab(closed(open_year(2026, growers, [2])).address("record"))
    tab.click("Orla")
    expect tab.texts(css("h2 .verdict")) == ["Dependable"] and misses(tab).size == 4
    expect tab.texts(css("td a")) == ["Potatoes 2026", "Potatoes 2025"]
    expect tab.texts(css("td .verdict")) == ["Too few fields to say", "Too few fields to say"]
    expect tab.texts(css("td .hard div")) == ["−1.0, ahead in 0 of 1", "+1.5, ahead in 2 of 2"]
    expect tab.texts(css("td .hard small"))
      == ["2.0 against 3.0 in 1 field", "4.5 against 3.0 in 2 fields"]
    expect tab.texts(css("td .kind")) == ["No fields", "No fields"]

    tab.click("Potatoes 2025")
    expect tab.address() == earlier.address("results/{variety_named(earlier, "Orla")}")
  })
}

test "a season that didn't list the variety says so, and one that did gives its kind fields" {
  play(() => {
    ann = [joined("ann")]
    earlier = open_year(2025, ann, [7], standards_rated: (5, 5), hard_below: 6)
    _ = add_variety(earlier, "Piper")
    close_trial(earlier)
    tab = ann[0].open_tab(
      closed(open_year(2026, ann, [4], standards_rated: (5, 5))).address("record")
    )
    tab.click("Piper")
    expect tab.has_text(css(".reason"), "Lacks 3 hard fields.")
    expect tab.texts(css("td")) == [
      "Potatoes 2026", "Not on trial", "", "",
      "Potatoes 2025", "Too few fields to say", "No fields", "No fields",
    ]
    expect tab.texts(css("td a")) == ["Potatoes 2025"]

    tab.back()
    tab.click("Orla")
    expect tab.texts(css("td .kind div")) == ["−1.0, ahead in 0 of 1"]

    tab.visit(earlier.address("record/variety?name=piper&from=2026&to=2026"))
    expect tab.is_visible("That variety wasn't on trial in a closed season in those years.")
  })
}

test "the chosen years go to a variety's page and come back, whatever it's called" {
  play(() => {
    (ann, name) = ([joined("ann")], each("Orla", "..", "A&to=1 #2/b+%"))
    _ = closed(open_year(2025, ann, [5], variety: name))
    tab = ann[0].open_tab(closed(open_year(2026, ann, [4], variety: name)).address("record"))
    tab.type("Last year", "2025")
    tab.click(css(".name"))
    tab.reload()
    expect tab.texts(css("td a")) == ["Potatoes 2025"]
    tab.click("Potatoes across the years")
    expect tab.texts(css(".used a")) == ["Potatoes 2025"]
  })
}

// ## The spreadsheet

test "the spreadsheet has the page's varieties in its order, and no name runs as a formula" {
  play(() => {
    county = rated_county()
    _ = add_variety(county.trial, "=1+1")
    close_trial(county.trial)
    _ = closed(open_year(2028, [copy county.ann], [4]))
    tab = county.bo.open_tab(county.trial.address("record"))
    expect tab.texts(css(".name")) == ["Orla", "Sarpo", "Piper", "Pink", "=1+1"]
    rows = downloaded(tab)
    expect rows[0].ends_with(
      "Variety,Verdict,Years,Hard fields,Ahead in hard fields,Lead in hard fields,Kind fields,Ahead in kind fields,Lead in kind fields"
    )
    expect rows[1..5] == [
      "Orla,Dependable,2027 to 2028,3,3,2.3,1,0,0.0",
      "Sarpo,Dependable,2027 to 2028,3,3,1.7,3,0,-0.5",
      "Piper,Needs a good year,2027 to 2028,4,0,-1.0,3,3,1.5",
      "Pink,No better than the standards,2027 to 2028,3,0,-0.7,3,0,-0.8",
    ]
    expect rows.size == 6 and rows[5].contains("'=1+1")
  })
}

// ## Former names

fn rows_shown(tab: BrowserTab) -> List<Text> { tab.texts(css("td a, td .hard div")) }

test "a variety is proven under two names together, once its new name's season is closed" {
  play(() => {
    growers = three_growers()
    earlier = closed(open_year(2025, growers, [5, 4, 4], variety: "T18"))
    trial = open_year(2026, growers, [4, 4, 3], formerly: "t18")
    tab = growers[0].open_tab(trial.address("varieties"))
    expect tab.texts(css(".list li"))[2] == "Orla Formerly called t18"
    tab.visit(earlier.address("record"))
    expect tab.texts(css(".variety")) == ["T18"] and not tab.screen().contains("Orla")
    expect headline(tab) == ["Dependable", "+1.3", "ahead in 3 of 3"]

    close_trial(trial)
    tab.reload()
    expect names_shown(tab) == ["Orla", "Also listed as T18"]
    expect headline(tab) == ["Proven", "+1.0", "ahead in 5 of 6"]
    expect downloaded(tab)[1..] == ["Orla,Proven,2025 to 2026,6,5,1.0,0,0,"]

    tab.click("Orla")
    expect tab.texts(css("h1, .other-names, h2 .verdict"))
      == ["Orla", "Also listed as T18", "Proven"]
    expect rows_shown(tab) == [
      "Potatoes 2026", "+0.7, ahead in 2 of 3",
      "Potatoes 2025, as T18", "+1.3, ahead in 3 of 3",
    ]
    expect tab.count(css(".counted-once")) == 0
    tab.click("Potatoes 2025, as T18")
    expect tab.address() == earlier.address("results/{variety_named(earlier, "T18")}")

    // A link that was saved before the change of name still finds it.
    tab.visit(earlier.address("record/variety?name=t18"))
    expect tab.texts(css("h1")) == ["Orla"]

    tab.visit(earlier.address("results"))
    expect tab.texts(css(".variety")) == ["T18"] and tab.texts(css(".verdict")) == ["Dependable"]
  })
}

test "a variety's page opens by any of its names, in any case" {
  play(() => {
    growers = three_growers()
    _ = closed(open_year(2025, growers, [5, 4, 4], variety: "T18"))
    trial = closed(open_year(2026, growers, [4, 4, 3], formerly: "t18"))
    tab = growers[0].open_tab("/")
    for name in ["Orla", "ORLA", "orla", "T18", "t18"] {
      tab.visit(trial.address("record/variety?name={name}&from=2025&to=2026"))
      expect tab.texts(css("h1, h2 .verdict")) == ["Orla", "Proven"]
      expect tab.texts(css(".stats .hard dd"))[0] == "+1.0"
    }

    tab.visit(trial.address("record/variety?name=T19&from=2025&to=2026"))
    expect tab.is_visible("That variety wasn't on trial in a closed season in those years.")
  })
}

test "with the former name left blank, they're two varieties" {
  play(() => {
    growers = three_growers()
    _ = closed(open_year(2025, growers, [5, 4, 4], variety: "T18"))
    trial = open_year(2026, growers, [4, 4, 3])
    call_formerly(trial, "Orla", none)
    tab = growers[0].open_tab(closed(trial).address("record"))
    expect tab.texts(css(".verdict")) == ["Dependable"]
    expect tab.texts(css(".variety")) == ["T18", "Orla"]
    expect tab.texts(css(".bar b")) == ["+1.3", "+0.7"]
  })
}

test "a variety that was renamed twice has all three names joined" {
  play(() => {
    growers = three_growers()
    _ = closed(open_year(2024, growers, [5], variety: "T18"))
    _ = closed(open_year(2025, growers[1..], [4], variety: "Orla Red", formerly: "T18"))
    trial = closed(open_year(2026, growers[2..], [6], formerly: "Orla Red"))
    tab = growers[0].open_tab(trial.address("record"))
    expect names_shown(tab) == ["Orla", "Also listed as Orla Red and T18"]
    expect headline(tab) == ["Dependable", "+2.0", "ahead in 3 of 3"]
    expect misses(tab) == ["It has 3 hard fields, and needs 6."]

    tab.type("Last year", "2025")
    expect names_shown(tab) == ["Orla Red", "Also listed as T18"]
    expect tab.texts(css(".bar b")) == ["+1.5"]
    expect tab.texts(css(".lack")) == ["Lacks 1 hard field."]
  })
}

test "a former name joins the names in all the chosen seasons, but only if its own is chosen" {
  play(() => {
    ann = [joined("ann")]
    _ = closed(open_year(2024, ann, [5], variety: "T18"))
    _ = closed(open_year(2025, ann, [4]))
    trial = closed(open_year(2026, ann, [6], formerly: "T18"))
    tab = ann[0].open_tab(trial.address("record"))
    shown = css(".name, .other-names, .bar b, .hard .evidence")
    expect tab.texts(shown) == ["Orla", "Also listed as T18", "+2.0", "5.0 against 3.0 in 3 fields"]

    tab.visit(trial.address("record?from=2024&to=2025"))
    expect tab.texts(shown) == [
      "T18", "+2.0", "5.0 against 3.0 in 1 field",
      "Orla", "+1.0", "4.0 against 3.0 in 1 field",
    ]
    tab.visit(trial.address("record?from=2025&to=2026"))
    expect tab.texts(shown) == ["Orla", "+2.0", "5.0 against 3.0 in 2 fields"]
  })
}

test "each other name is given once, as it was last spelled, even if the variety went back to one" {
  play(() => {
    ann = [joined("ann")]
    _ = closed(open_year(2021, ann, [4], variety: "ORLA"))
    _ = closed(open_year(2022, ann, [4], variety: "A1", formerly: "orla"))
    _ = closed(open_year(2023, ann, [4], variety: "z9", formerly: "a1"))
    _ = closed(open_year(2024, ann, [4], variety: "M5", formerly: "Z9"))
    _ = closed(open_year(2025, ann, [4], variety: "Z9"))
    tab = ann[0].open_tab(
      closed(open_year(2026, ann, [4], formerly: "M5")).address("record?from=2021")
    )
    expect names_shown(tab) == ["Orla", "Also listed as Z9, M5 and A1"]
    tab.click("Orla")
    expect tab.texts(css("td a")) == [
      "Potatoes 2026", "Potatoes 2025, as Z9", "Potatoes 2024, as M5",
      "Potatoes 2023, as z9", "Potatoes 2022, as A1", "Potatoes 2021",
    ]
  })
}

test "a former name is copied to the next year, and joins nothing in another crop's record" {
  play(() => {
    growers = three_growers()
    _ = closed(open_year(2025, growers, [5, 4, 4], variety: "T18"))
    source = closed(open_year(2026, growers, [4, 4, 3], formerly: "t18"))
    trial = open_year(2027, growers, [])
    _ = trial.adviser.send(Server.varieties.copy_list(trial.id, source.id))
    tab = growers[0].open_tab(trial.address("varieties"))
    expect tab.texts(css(".list li"))[2..] == ["Orla Formerly called t18"]

    _ = closed(open_year(2025, growers, [5], variety: "T18", crop: "Oats"))
    tab.visit(closed(open_year(2026, growers, [4], crop: "Oats")).address("record"))
    expect tab.texts(css(".name")) == ["T18", "Orla"]
  })
}

test "two varieties with one former name are joined only if a chosen season had it on trial" {
  play(() => {
    (ann, former_name) = ([joined("ann")], each(Name("T18"), "Cara"))
    _ = closed(open_year(2024, ann, [6], variety: "T18"))
    _ = closed(open_year(2025, ann, [5], variety: "Sarpo", formerly: former_name))
    trial = closed(open_year(2026, ann, [4], formerly: former_name))
    tab = ann[0].open_tab(trial.address("record?from=2025"))
    expect tab.texts(css(".name")) == ["Sarpo", "Orla"]
    tab.type("First year", "2024")
    expected: List<Text> = if former_name == "T18" { ["Orla"] } else { ["T18", "Sarpo", "Orla"] }
    expect tab.texts(css(".name")) == expected
  })
}

test "where a season lists both names, each field counts once, with its lower rating" {
  play(() => {
    ann = joined("ann")
    trial = open_year(2026, [], [], formerly: "A1")
    _ = add_counted_field(trial, ann, [("A1", 9), ("Orla", 4)])
    _ = add_counted_field(trial, ann, [("A1", 2), ("Orla", 8)])
    _ = add_counted_field(trial, ann, [("A1", 7)])
    _ = add_counted_field(trial, ann, [("Orla", 5)])
    _ = add_counted_field(trial, ann, [])
    tab = ann.open_tab(closed(trial).address("record"))
    expect names_shown(tab) == ["Orla", "Also listed as A1"]
    expect headline(tab) == ["Dependable", "+1.5", "ahead in 3 of 4"]
    expect misses(tab) == [
      "It has 4 hard fields, and needs 6.",
      "Its hard fields come from 1 grower, and it needs 3.",
      "It was ahead in the hard fields of 1 season, and needs 2.",
    ]

    tab.click("Orla")
    expect rows_shown(tab) == [
      "Potatoes 2026", "+2.7, ahead in 3 of 3",
      "Potatoes 2026, as A1", "+3.0, ahead in 2 of 3",
    ]
    expect tab.has_text(css(".counted-once"), "each field counts once")
  })
}

test "two fields that were each rated under both names don't make a variety dependable" {
  play(() => {
    ann = joined("ann")
    trial = open_year(2026, [], [], formerly: "A1")
    for _ in 0..2 { _ = add_counted_field(trial, ann, [("A1", 9), ("Orla", 9)]) }
    tab = ann.open_tab(closed(trial).address("record"))
    expect headline(tab) == ["Too few fields to say", "+6.0", "ahead in 2 of 2"]
  })
}
