import test_tabs { BrowserTab, css }
import server/scenarios { TestClient, anonymous, becomes_true, wait }
import ../share/trial { Year }
import ./account { joined }
import ./fields
import ./helpers {
  Trial, close_trial, closed, downloaded, edit_variety, headline, open_year, proven_orla,
  three_growers,
}
import ./main { play }
import ./people { id_of }

with scenarios, test_tabs

fn seasons_used(tab: BrowserTab) -> List<Text> { tab.texts(css(".used a")) }

test "a record takes the closed seasons of one crop and two standards, however they're spelled" {
  play(() => {
    ann = [joined("ann")]
    other = closed(open_year(2024, ann, [5], standards: ("Cara", "Estima")))
    _ = closed(
      open_year(2025, ann, [5], variety: "ORLA", crop: "potatoes", standards: ("desiree", "CARA"))
    )
    latest = closed(open_year(2026, ann, [5]))
    oats = closed(open_year(2026, ann, [5], crop: "Oats"))
    _ = open_year(2027, ann, [5], standards: ("Cara", "Piper"))

    tab = ann[0].open_tab(latest.address("results"))
    tab.click("Across the years")
    expect tab.texts(css("h1")) == ["Potatoes across the years"]
    expect seasons_used(tab) == ["potatoes 2025", "Potatoes 2026"]
    expect tab.texts(css(".left-out"))
      == ["Potatoes 2024 is left out, since its standards were Cara and Estima."]
    expect tab.texts(css(".name")) == ["Orla"]
    expect tab.texts(css(".hard .evidence")) == ["5.0 against 3.0 in 2 fields"]

    tab.click("Potatoes 2024")
    expect tab.address() == other.address("record") and seasons_used(tab) == ["Potatoes 2024"]
    expect tab.texts(css(".left-out a")) == ["Potatoes 2026", "potatoes 2025"]

    tab.visit(oats.address("record"))
    expect seasons_used(tab) == ["Oats 2026"] and tab.count(css(".left-out")) == 0

    tab.visit("/")
    expect tab.texts(css(".record h3"))
      == ["Oats across the years", "Potatoes across the years", "Potatoes across the years"]
    expect tab.texts(css(".record p")) == [
      "1 closed season against Cara and Desiree",
      "2 closed seasons against Cara and Desiree",
      "1 closed season against Cara and Estima",
    ]
    tab.click("Oats across the years")
    expect seasons_used(tab) == ["Oats 2026"]
  })
}

test "a corrected standard joins the record, which names the two as its latest season does" {
  play(() => {
    ann = [joined("ann")]
    _ = closed(open_year(2025, ann, [5]))
    trial = open_year(2026, ann, [4], standards: ("Desiree", "Kara"))
    edit_variety(trial, "Kara", varieties.Details { name: "Cara" })
    tab = ann[0].open_tab(closed(trial).address("varieties"))
    expect tab.is_visible("A field is hard if Desiree and Cara average less than 5 there.")
    expect tab.texts(css(".list strong")) == ["Cara", "Desiree", "Orla"]

    tab.visit(trial.address("record"))
    expect seasons_used(tab) == ["Potatoes 2025", "Potatoes 2026"]
    expect tab.count(css(".left-out")) == 0 and tab.texts(css(".bar b")) == ["+1.5"]
    expect tab.has_text(css("h1 + p"), "Closed seasons against Desiree and Cara.")
    tab.type("Last year", "2025")
    expect seasons_used(tab) == ["Potatoes 2025"]
    expect tab.has_text(css("h1 + p"), "Closed seasons against Desiree and Cara.")
  })
}

// The seasons are started out of order.
fn seven_years(ann: TestClient) -> Trial {
  years: [Year] = [2023, 2026, 2021, 2025, 2022, 2024]
  for year in years { _ = closed(open_year(year, [copy ann], [4])) }
  closed(open_year(2019, [copy ann], [4]))
}

test "a record opens on its latest five seasons, and its address keeps another choice" {
  play(() => {
    ann = joined("ann")
    earliest = seven_years(ann)
    tab = ann.open_tab(earliest.address("record"))
    expect seasons_used(tab) == [2022, 2023, 2024, 2025, 2026].map(year => "Potatoes {year}")
    expect tab.value("First year") == "2022" and tab.value("Last year") == "2026"
    expect tab.texts(css(".stats dd")) == ["5", "0", "0", "1"]

    tab.type("First year", "2019")
    expect tab.address() == earliest.address("record?from=2019&to=2026")
    tab.reload()
    expect seasons_used(tab).size == 7 and tab.texts(css(".stats dd")) == ["7", "0", "0", "1"]
    expect tab.texts(css(".verdict")) == ["Dependable"] and tab.texts(css(".bar b")) == ["+1.0"]
    expect tab.texts(css(".misses li")) == ["Its hard fields come from 1 grower, and it needs 3."]

    tab.visit(earliest.address("record?from=2020&to=2020"))
    expect tab.is_visible("There are no closed seasons in those years.") and seasons_used(tab) == []
    expect tab.value("First year") == "2020" and tab.value("Last year") == "2020"
    expect tab.count(css(".stats")) == 0 and not tab.is_visible("Download these years")

    tab.visit(earliest.address("record?from=soon&to="))
    expect seasons_used(tab).size == 5
  })
}

test "the chosen years never cross, and a slow signal loses neither choice" {
  play(() => {
    ann = joined("ann")
    tab = ann.open_tab(seven_years(ann).address("record"))
    tab.type("Last year", "2021")
    expect seasons_used(tab) == ["Potatoes 2021"]
    tab.type("First year", "2025")
    expect seasons_used(tab) == ["Potatoes 2025"]

    tab.set_network(:late_request(5s), only: "records/one")
    tab.type("First year", "2019")
    tab.type("Last year", "2021")
    wait(20s)
    expect seasons_used(tab) == ["Potatoes 2019", "Potatoes 2021"]
  })
}

test "an address may give one year, or years that are crossed or far off" {
  play(() => {
    ann = joined("ann")
    trial = seven_years(ann)
    cases: [(Int?, Int?, [Int])] = [
      (2025, none, [2026, 2025]),
      (none, 2024, [2024, 2023, 2022, 2021, 2019]),
      (none, 2021, [2021, 2019]),
      (none, 2018, []),
      (2030, none, []),
      (2026, 2022, []),
      (-1, 99999, [2026, 2025, 2024, 2023, 2022, 2021, 2019]),
    ]
    for (first, last, years) in cases {
      expect ann.send(Server.records.one(trial.id, first, last)).seasons.map(it => it.year) == years
    }
  })
}

test "an open season plays no part until it's closed, and earlier years can still be chosen" {
  play(() => {
    growers = three_growers()
    address = proven_orla(growers)[1].address("record")
    tab = growers[0].open_tab(address)
    as_it_was = tab.texts(css("main"))
    trial = open_year(2027, growers, [1, 1, 1])
    tab.reload()
    expect tab.texts(css("main")) == as_it_was
    expect trial.adviser.open_tab(address).texts(css("main")) == as_it_was

    close_trial(trial)
    expect becomes_true(
      5s,
      () => headline(tab) == ["Too few fields to say", "level", "ahead in 5 of 9"],
    )
    expect tab.texts(css(".lack")) == ["Lacks 3 kind fields."]
    tab.type("Last year", "2026")
    expect headline(tab) == ["Proven", "+1.0", "ahead in 5 of 6"]
    tab.reload()
    expect headline(tab) == ["Proven", "+1.0", "ahead in 5 of 6"]
    expect downloaded(tab)[1..] == ["Orla,Proven,2025 to 2026,6,5,1.0,0,0,"]
  })
}

test "an open season leads to no record, even for an adviser, and a visitor gets none" {
  play(() => {
    trial = open_year(2026, [joined("ann")], [5])
    tab = trial.adviser.open_tab(trial.address("results"))
    expect not tab.is_visible("Across the years")
    tab.visit("/")
    expect not tab.is_visible("Across the years")
    tab.visit(trial.address("record"))
    expect tab.is_visible("There's no such closed season.")

    close_trial(trial)
    expect anonymous().send(Server.records.list()) fails e and e.kind is :signed_out
    expect anonymous().send(Server.records.one(trial.id, none, none)) fails e
      and e.kind is :signed_out
  })
}

test "every reader gets the same record, which names no field and no grower" {
  play(() => {
    growers = [joined("ann", called: "Annabel"), joined("bo")]
    trial = closed(open_year(2026, growers, [5, 4]))
    asking = Server.records.one(trial.id, none, none)
    reply = trial.adviser.post_call(asking)
    field_id = growers[0].send(Server.fields.mine(trial.id))[0].id
    secrets: List<Text> = ["Annabel", "Field 0", field_id, id_of(trial.adviser, "ann")]
    expect reply.contains("Orla") and not secrets.any(secret => reply.contains(secret))
    for reader in growers[..] + [joined("cy")] {
      expect reader.post_call(asking).body == reply.body
    }
  })
}
