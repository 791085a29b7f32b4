import tasks
import test_tabs { BrowserTab, css }
import server/scenarios
import ../share/trial { Plan }
import ./account { joined }
import ./helpers {
  Trial, add_variety, call_formerly, close_trial, rated_county, start_trial, variety_named,
}
import ./main { play }
import ./results
import ./variety_report

with scenarios

test "an adviser adds, corrects and removes varieties, which follow the standards" with test_tabs {
  play(() => {
    trial = start_trial()
    tab = trial.adviser.open_tab(trial.address("varieties"))
    for name in ["Sarpo", "alouette", "Orla", " orla "] {
      tab.type("Variety", name)
      tab.click("Add to the list")
    }

    expect tab.is_visible("Orla is already on the list.")
    tab.click("Edit Sarpo")
    tab.type("Name", "Sarpo Mira")
    tab.click("Save")
    tab.click("Remove Orla")
    tab.click("Remove")
    expect tab.texts(css(".list strong")) == ["Cara", "Desiree", "alouette", "Sarpo Mira"]
  })
}

test "a renamed variety needs a free name, keeps its ratings, and isn't removed by its old name" {
  play(() => {
    trial = rated_county().trial
    (id, sarpo) = (variety_named(trial, "Sarpo"), Details { name: "Sarpo" })
    clash = Server.varieties.change(trial.id, id, Edit.of(sarpo, Details { name: "cara" }))
    expect trial.adviser.send(clash) fails e and e.message == "Cara is already on the list."

    correction = Edit.of(sarpo, Details { name: "Mira" })
    _ = trial.adviser.send(Server.varieties.change(trial.id, id, correction))
    report = trial.adviser.send(Server.variety_report.one(trial.id, id))
    expect report.name == "Mira" and report.findings.size == 6
    expect report.assessment.verdict == :dependable
    expect trial.adviser.send(Server.varieties.remove(trial.id, id, Seen.of(sarpo))) fails e
      and e.code == "changed_elsewhere"
  })
}

test "a standard can't be removed" with test_tabs {
  play(() => {
    (trial, name) = (start_trial(), each("Cara", "Desiree"))
    expect not trial.adviser.open_tab(trial.address("varieties")).is_visible("Remove {name}")
    removal =
      Server.varieties.remove(trial.id, variety_named(trial, name), Seen.of(Details { name }))
    expect trial.adviser.send(removal) fails e
      and e.message == "{name} is a standard, so it has to stay."
  })
}

test "a grower reads the list, and can't change it" with test_tabs {
  play(() => {
    (trial, ann, orla) = (start_trial(), joined("ann"), Details { name: "Orla" })
    id = add_variety(trial, "Orla")
    tab = ann.open_tab(trial.address("varieties"))
    expect tab.is_visible("Orla") and tab.count(css(".season-panel button")) == 0
    expect ann.send(Server.varieties.copy_list(trial.id, trial.id)) fails e and e.kind is :forbidden
    expect ann.send(Server.varieties.add(trial.id, Details { name: "Mine" })) fails e
      and e.kind is :forbidden
    expect ann.send(Server.varieties.change(trial.id, id, Edit.of(orla, orla))) fails e
      and e.kind is :forbidden
    expect ann.send(Server.varieties.remove(trial.id, id, Seen.of(orla))) fails e
      and e.kind is :forbidden
  })
}

test "a variety that's added three times at once is listed once" {
  play(() => {
    trial = start_trial()
    adding = Server.varieties.add(trial.id, Details { name: "Orla" })
    simulate(only: [], () => {
      replies = tasks.map_index(3, _ => trial.adviser.post_call(adding))
      expect replies.count(reply => reply.status() == 200) == 1
      expect trial.adviser.send(Server.varieties.list(trial.id)).size == 3
    })
  })
}

test "last year's list is copied, without the varieties that are already there" with test_tabs {
  play(() => {
    (last_year, trial) = (start_trial(Plan { crop: "Potatoes", year: 2026 }), start_trial())
    for name in ["Orla", "Sarpo"] { _ = add_variety(last_year, name) }
    _ = add_variety(trial, "ORLA")
    tab = trial.adviser.open_tab(trial.address("varieties"))
    tab.type("Or copy another season's list", "Potatoes 2026")
    tab.click("Copy its varieties")
    expect tab.is_visible("Added 1 variety.")
    expect tab.texts(css(".list strong")) == ["Cara", "Desiree", "ORLA", "Sarpo"]
  })
}

// ## Former names

fn saved_former_names(trial: Trial) -> List<Text> {
  trial.adviser.send(Server.varieties.list(trial.id))
    .filter_map(variety => variety.details.former_name.map(name => Text(name)))
}

fn save_former_name(tab: BrowserTab, typed: Str) {
  tab.type("Formerly called", typed)
  tab.click("Save")
}

test "a former name is refused if it's the variety's own or too long, and a blank removes it"
    with test_tabs {
  play(() => {
    trial = start_trial()
    _ = add_variety(trial, "Orla")
    tab = trial.adviser.open_tab(trial.address("varieties"))
    tab.click("Edit Orla")
    save_former_name(tab, " ORLA ")
    expect tab.is_visible("A former name has to differ from its name.")
    save_former_name(tab, "é".repeat(61))
    expect tab.is_visible("Enter a name of up to 60 characters.")
    expect saved_former_names(trial) == []

    save_former_name(tab, "T18")
    expect tab.texts(css(".former-name")) == ["Formerly called T18"]
    tab.click("Edit Orla")
    save_former_name(tab, each("", "  "))
    expect tab.count(css("dialog")) == 0 and tab.count(css(".former-name")) == 0
    expect saved_former_names(trial) == []
  })
}

test "a variety is added with a former name, which a grower sees and an edit keeps" with test_tabs {
  play(() => {
    (trial, longest) = (start_trial(), "é".repeat(60))
    tab = trial.adviser.open_tab(trial.address("varieties"))
    for (name, former_name) in [("Orla", "orla"), ("Orla", "T18"), ("Sarpo", longest[..])] {
      tab.type("Variety", name)
      tab.type("Formerly called", former_name)
      tab.click("Add to the list")
    }

    tab.type("Variety", "Piper")
    tab.click("Add to the list")
    tab.click("Edit Orla")
    tab.type("Name", "t18")
    tab.click("Save")
    expect tab.is_visible("A former name has to differ from its name.")
    tab.type("Name", "Orla Red")
    tab.click("Save")

    anns = joined("ann").open_tab(trial.address("varieties"))
    expect anns.texts(css(".list strong, .former-name")) == [
      "Cara", "Desiree", "Orla Red", "Formerly called T18",
      "Piper", "Sarpo", "Formerly called {longest}",
    ]
  })
}

test "a standard has no former name" with test_tabs {
  play(() => {
    (trial, name) = (start_trial(), each("Cara", "Desiree"))
    tab = trial.adviser.open_tab(trial.address("varieties"))
    tab.click("Edit {name}")
    expect tab.texts(css("dialog label")) == ["Name", "Note"]
    expect call_formerly(trial, name, "T18") fails e
      and e.message == "{name} is a standard, so it can't have a former name."
  })
}

test "a grower can't set a former name, and once the season is closed, nor can an adviser" {
  play(() => {
    trial = start_trial()
    _ = add_variety(trial, "Orla")
    expect call_formerly(Trial { ..trial, adviser: joined("ann") }, "Orla", "T18") fails e
      and e.kind is :forbidden
    close_trial(trial)
    expect call_formerly(trial, "Orla", "T18") fails e and e.message.contains("has been closed")
    expect saved_former_names(trial) == []
  })
}

test "of two former names that are given at once, one is saved and the other is stopped" {
  play(() => {
    (trial, orla) = (start_trial(), Details { name: "Orla" })
    id = add_variety(trial, "Orla")
    given: List<Name> = ["T18", "T19"]
    simulate(only: [], () => {
      replies = tasks.map_index(2, at => {
        change = Edit.of(orla, Details { ..orla, former_name: given[at] })
        trial.adviser.post_call(Server.varieties.change(trial.id, id, change))
      })

      accepted = [0, 1].filter(at => replies[at].status() == 200)
      expect accepted.size == 1 and saved_former_names(trial) == [Text(given[accepted[0]])]
    })
  })
}

test "a former name doesn't change a byte of its season's results, even if it's on the same list" {
  play(() => {
    trial = rated_county().trial
    as_it_was = results_replies(trial)
    call_formerly(trial, "Sarpo", each(Name("T18"), "Piper", "Cara"))
    expect results_replies(trial) == as_it_was
    close_trial(trial)
    expect results_replies(trial) == as_it_was
  })
}

fn results_replies(trial: Trial) -> List<Text> {
  reports = ["Sarpo", "Piper"].map(name => {
    Text(
      trial.adviser.post_call(Server.variety_report.one(trial.id, variety_named(trial, name))).body
    )
  })

  reports + [trial.adviser.post_call(Server.results.overview(trial.id)).body]
}

test "copying a list brings its former names along, but not to a variety that's already there" {
  play(() => {
    (last_year, trial) = (start_trial(Plan { crop: "Potatoes", year: 2026 }), start_trial())
    call_formerly(last_year, "Orla", "t18")
    call_formerly(last_year, "Sarpo", "K4")
    _ = add_variety(trial, "Sarpo")
    expect trial.adviser.send(Server.varieties.copy_list(trial.id, last_year.id)) == 1
    expect saved_former_names(trial) == ["t18"]
  })
}
