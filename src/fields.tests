import tasks
import test_tabs { css }
import server/scenarios { kill, start, wait }
import ../share/trial { Plan }
import ./account { joined }
import ./helpers {
  Trial, add_field, add_rated_field, add_variety, rate_by_name, start_trial, variety_named,
}
import ./main { play }
import ./varieties

with scenarios

test "a grower adds, edits and deletes a field" with test_tabs {
  play(() => {
    trial = start_trial()
    tab = joined("ann").open_tab("/")
    tab.click("Potatoes 2027")
    tab.click("Add a field")
    tab.type("Field name", "Top")
    tab.type("Soil", "Clay")
    tab.click("Add and rate it")
    expect tab.texts(css("h1")) == ["Top"] and tab.is_visible("ann · Clay")

    tab.click("Edit details")
    tab.type("How the season went", "Flooded in May")
    tab.click("Save")
    expect tab.is_visible("Flooded in May")

    tab.click("Delete field")
    tab.click("Delete")
    expect tab.address() == trial.address("my-fields")
    expect tab.is_visible("You have no fields in this season.")
  })
}

test "a grower can't enter one field twice, though a neighbor may use its name" {
  play(() => {
    (trial, ann, bo) = (start_trial(), joined("ann"), joined("bo"))
    (_, bottom) = (add_field(trial, ann, "Top"), add_field(trial, ann, "Bottom"))
    _ = add_field(trial, bo, "Top")
    renaming = Edit.of(Details { name: "Bottom" }, Details { name: "TOP" })
    expect add_field(trial, ann, " top") fails e
      and e.message == "You already have a field called Top."
    expect ann.send(Server.fields.change(trial.id, bottom, renaming)) fails e and e.kind is :invalid
    expect ann.send(Server.fields.mine(trial.id)).map(it => it.details.name) == ["Top", "Bottom"]
  })
}

test "a grower has at most 100 fields in a season" {
  play(() => {
    (trial, ann) = (start_trial(), joined("ann"))
    for number in 1..=100 { _ = add_field(trial, ann, "Plot {number}") }
    expect add_field(trial, ann, "Top") fails e
      and e.message == "You can have up to 100 fields in a season."
  })
}

test "an adviser can read a field but not change it, and a neighbor can do neither" with test_tabs {
  play(() => {
    (trial, ann, bo) = (start_trial(), joined("ann"), joined("bo"))
    id = add_field(trial, ann, "Top")
    tab = trial.adviser.open_tab(trial.address("fields/{id}"))
    expect tab.is_visible("Top")
      and not tab.is_visible("Edit details")
      and tab.is_disabled("Cara 9")
    expect bo.send(Server.fields.one(trial.id, id)) fails e and e.kind is :not_found

    seen = trial.adviser.send(Server.fields.one(trial.id, id))
    renaming = Server.fields.change(trial.id, id, Edit.of(seen.details, Details { name: "Mine" }))
    removal = Server.fields.remove(trial.id, Seen.of(seen))
    expect trial.adviser.send(renaming) fails e
      and e.message == "Only its grower can change a field."
    expect trial.adviser.send(removal) fails e and e.kind is :forbidden
    expect bo.send(renaming) fails e and e.kind is :not_found
    expect rate_by_name(trial, trial.adviser, id, "Cara", 9) fails e and e.kind is :forbidden
    expect rate_by_name(trial, bo, id, "Cara", 9) fails e and e.kind is :not_found
    expect bo.send(removal) fails e and e.kind is :not_found
  })
}

test "a field isn't deleted from a screen that hasn't shown its latest rating" {
  play(() => {
    (trial, ann) = (start_trial(), joined("ann"))
    id = add_field(trial, ann, "Top")
    seen = Seen.of(ann.send(Server.fields.one(trial.id, id)))
    rate_by_name(trial, ann, id, "Cara", 3)
    expect ann.send(Server.fields.remove(trial.id, seen)) fails e and e.code == "changed_elsewhere"
  })
}

test "a field is added once, whatever the network does" with test_tabs {
  play(() => {
    (trial, ann) = (start_trial(), joined("ann"))
    tab = ann.open_tab(trial.address("my-fields"))
    tab.click("Add a field")
    tab.type("Field name", "Top")
    tab.set_network(each(:lost_request(1), :lost_reply(1), :repeat(5s)))
    tab.click("Add and rate it")
    wait(45s)
    expect ann.send(Server.fields.mine(trial.id)).size == 1 and tab.texts(css("h1")) == ["Top"]
  })
}

// ## Ratings

test "a field is judged as its standards are rated, and stops counting if one is cleared"
    with test_tabs {
  play(() => {
    (trial, ann) = (start_trial(), joined("ann"))
    tab = ann.open_tab(trial.address("fields/{add_rated_field(trial, ann, "Top", [("Orla", 9)])}"))
    hard_or_kind = css(".hard-or-kind > span")
    tab.click("Cara 3")
    expect tab.texts(hard_or_kind) == ["Not counted", "Both standards need a rating."]
    tab.click("Desiree 6")
    expect tab.texts(hard_or_kind) == ["Hard field", "The standards average 4.5, which is below 5."]
    tab.click("Desiree 7")
    expect tab.texts(hard_or_kind)
      == ["Kind field", "The standards average 5.0, which isn't below 5."]
    tab.click("Clear Cara")
    tab.reload()
    expect tab.texts(hard_or_kind)[0] == "Not counted" and tab.is_checked("Desiree 7")
    expect tab.texts(css(".variety small")) == ["Not rated", "Good", "Outstanding"]
  })
}

test "a grower's list has just their own fields, and says how each was judged" with test_tabs {
  play(() => {
    (trial, ann) = (start_trial(), joined("ann"))
    _ = add_rated_field(trial, ann, "Top", [("Cara", 2), ("Desiree", 5), ("Orla", 9)])
    _ = add_rated_field(trial, joined("bo"), "Marsh", [("Cara", 2), ("Desiree", 2)])
    _ = add_rated_field(trial, ann, "Home", [("Cara", 7), ("Desiree", 5)])
    _ = add_rated_field(trial, ann, "Bank", [("Cara", 7), ("Orla", 5), ("Sarpo", 5)])
    tab = ann.open_tab(trial.address("my-fields"))
    expect tab.texts(css(".card h3")) == ["Top", "Home", "Bank"]
    expect tab.texts(css(".card .badge")) == ["Hard field", "Kind field", "Not counted"]
    expect tab.texts(css(".card small"))[..2] == ["Standards average 3.5", "Standards average 6.0"]
    expect tab.texts(css(".card .muted"))[2] == "Soil not noted · 2 trial varieties rated"
  })
}

test "a rating is from 1 to 9, and of one of this season's varieties" {
  play(() => {
    (trial, oats, ann) =
      (start_trial(), start_trial(Plan { crop: "Oats", year: 2027 }), joined("ann"))
    field_id = add_field(trial, ann, "Top")
    stray = Plot { season_id: trial.id, field_id, variety_id: add_variety(oats, "Merlin") }
    expect ann.send(Server.fields.rate(stray, 5)) fails e
      and e.message == "That variety isn't on this season's list."

    reply = ann.post("/_calls/fields/rate", each(`{"rating":0}`, `{"rating":10}`))
    expect reply.contains("A rating is a number from 1 to 9.")
  })
}

test "a rated variety stays on the list until its last field is deleted" {
  play(() => {
    (trial, ann) = (start_trial(), joined("ann"))
    id = add_rated_field(trial, ann, "Top", [("Orla", 6)])
    expect trial.adviser.send(remove_orla(trial)) fails e
      and e.message == "Orla has been rated, so it has to stay."
    ann.send(Server.fields.remove(trial.id, Seen.of(ann.send(Server.fields.one(trial.id, id)))))
    trial.adviser.send(remove_orla(trial))
  })
}

test "if a variety is rated and removed at once, just one of those happens" {
  play(() => {
    (trial, ann) = (start_trial(), joined("ann"))
    plot = Plot {
      season_id: trial.id,
      field_id: add_field(trial, ann, "Top"),
      variety_id: add_variety(trial, "Orla"),
    }

    racers = [(ann, Server.fields.rate(plot, 6)), (trial.adviser, remove_orla(trial))]
    simulate(only: [], () => {
      replies = tasks.map_index(2, i => racers[i].0.post_call(racers[i].1))
      expect replies.count(reply => reply.status() < 300) == 1
    })
  })
}

test "of taps that arrive at once, the latest wins, even if it's a clearing" {
  play(() => {
    (trial, ann) = (start_trial(), joined("ann"))
    field_id = add_field(trial, ann, "Top")
    plot = Plot { season_id: trial.id, field_id, variety_id: variety_named(trial, "Cara") }
    taps: List<Rating?> = [3, 8, each(some(5), none)]
    simulate(only: [], () => {
      _ = tasks.map_index(
        3,
        i => ann.post_call(Server.fields.rate(plot, taps[i], Clock.now() - 1h + 1m * i)),
      )
      expect ann.send(Server.fields.one(trial.id, field_id)).ratings.get(plot.variety_id) == taps[2]
    })
  })
}

test "a rating with no time replaces one from a clock that's ahead" {
  play(() => {
    (trial, ann) = (start_trial(), joined("ann"))
    field_id = add_field(trial, ann, "Top")
    plot = Plot { season_id: trial.id, field_id, variety_id: variety_named(trial, "Cara") }
    early = Server.fields.rate(plot, 3, Clock.now() + 24h)
    for call in [copy early, Server.fields.rate(plot, 8), copy early] { ann.send(call) }
    expect ann.send(Server.fields.one(trial.id, field_id)).ratings.values() == [8]
  })
}

test "ratings outlast a restart" {
  play(() => {
    (trial, ann) = (start_trial(), joined("ann"))
    id = add_rated_field(trial, ann, "Top", [("Cara", 3), ("Orla", 6)])
    kill()
    start([])
    expect ann.send(Server.fields.one(trial.id, id)).ratings.values() == [3, 6]
  })
}

fn remove_orla(trial: Trial) -> calls.ExportCall<()> {
  seen = Seen.of(varieties.Details { name: "Orla" })
  Server.varieties.remove(trial.id, variety_named(trial, "Orla"), seen)
}
