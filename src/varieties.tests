import tasks
import test_tabs { css }
import server/scenarios
import ../share/trial { Plan }
import ./account { joined }
import ./main { play }
import ./results { rated_county }
import ./seasons { Trial, start_trial }
import ./variety_report

with scenarios

pub fn add_variety(trial: Trial, name: Str) -> Text {
  trial.adviser.send(Server.varieties.add(trial.id, Details { name }))
}

// Adds the variety if it isn't listed yet.
pub fn variety_named(trial: Trial, name: Str) -> Text {
  listed = trial.adviser.send(Server.varieties.list(trial.id))
  listed.first_where(variety => variety.details.name == name)?.id else add_variety(trial, name)
}

test "an adviser adds, corrects and removes varieties, which follow the standards" with test_tabs {
  play(() => {
    trial = start_trial()
    tab = trial.adviser.open_tab(trial.address("varieties"))
    for name in ["Sarpo", "alouette", "Orla", " orla "] {
      tab.type("Variety", name)
      tab.click("Add to the list")
    }

    expect tab.is_visible("Orla is already on the list.")
    tab.click("Edit Sarpo")
    tab.type("Name", "Sarpo Mira")
    tab.click("Save")
    tab.click("Remove Orla")
    tab.click("Remove")
    expect tab.texts(css(".list strong")) == ["Cara", "Desiree", "alouette", "Sarpo Mira"]
  })
}

test "a renamed variety needs a free name, keeps its ratings, and isn't removed by its old name" {
  play(() => {
    trial = rated_county().trial
    (id, sarpo) = (variety_named(trial, "Sarpo"), Details { name: "Sarpo" })
    clash = Server.varieties.change(trial.id, id, Edit.of(sarpo, Details { name: "cara" }))
    expect trial.adviser.send(clash) fails e and e.message == "Cara is already on the list."

    correction = Edit.of(sarpo, Details { name: "Mira" })
    _ = trial.adviser.send(Server.varieties.change(trial.id, id, correction))
    report = trial.adviser.send(Server.variety_report.one(trial.id, id))
    expect report.name == "Mira" and report.findings.size == 6
    expect report.assessment.verdict == :dependable
    expect trial.adviser.send(Server.varieties.remove(trial.id, id, Seen.of(sarpo))) fails e
      and e.code == "changed_elsewhere"
  })
}

test "a standard can't be removed" with test_tabs {
  play(() => {
    (trial, name) = (start_trial(), each("Cara", "Desiree"))
    expect not trial.adviser.open_tab(trial.address("varieties")).is_visible("Remove {name}")
    removal =
      Server.varieties.remove(trial.id, variety_named(trial, name), Seen.of(Details { name }))
    expect trial.adviser.send(removal) fails e
      and e.message == "{name} is a standard, so it has to stay."
  })
}

test "a grower reads the list, and can't change it" with test_tabs {
  play(() => {
    (trial, ann, orla) = (start_trial(), joined("ann"), Details { name: "Orla" })
    id = add_variety(trial, "Orla")
    tab = ann.open_tab(trial.address("varieties"))
    expect tab.is_visible("Orla") and tab.count(css(".season-panel button")) == 0
    expect ann.send(Server.varieties.copy_list(trial.id, trial.id)) fails e and e.kind is :forbidden
    expect ann.send(Server.varieties.add(trial.id, Details { name: "Mine" })) fails e
      and e.kind is :forbidden
    expect ann.send(Server.varieties.change(trial.id, id, Edit.of(orla, orla))) fails e
      and e.kind is :forbidden
    expect ann.send(Server.varieties.remove(trial.id, id, Seen.of(orla))) fails e
      and e.kind is :forbidden
  })
}

test "a variety that's added three times at once is listed once" {
  play(() => {
    trial = start_trial()
    adding = Server.varieties.add(trial.id, Details { name: "Orla" })
    simulate(only: [], () => {
      replies = tasks.map_index(3, _ => trial.adviser.post_call(adding))
      expect replies.count(reply => reply.status() == 200) == 1
      expect trial.adviser.send(Server.varieties.list(trial.id)).size == 3
    })
  })
}

test "last year's list is copied, without the varieties that are already there" with test_tabs {
  play(() => {
    (last_year, trial) = (start_trial(Plan { crop: "Potatoes", year: 2026 }), start_trial())
    for name in ["Orla", "Sarpo"] { _ = add_variety(last_year, name) }
    _ = add_variety(trial, "ORLA")
    tab = trial.adviser.open_tab(trial.address("varieties"))
    tab.type("Or copy another season's list", "Potatoes 2026")
    tab.click("Copy its varieties")
    expect tab.is_visible("Added 1 variety.")
    expect tab.texts(css(".list strong")) == ["Cara", "Desiree", "ORLA", "Sarpo"]
  })
}

test "a stray space doesn't get a variety listed twice" {
  play(() => {
    trial = start_trial()
    _ = add_variety(trial, "Maris Piper")
    expect add_variety(trial, "Maris  Piper") fails e
      and e.message == "Maris Piper is already on the list."
  })
}
