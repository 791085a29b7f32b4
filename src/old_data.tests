// Seasons that an earlier release saved, with names that no mutation would take now.
import test_tabs { css }
import server/members
import server/saved_state
import server/scenarios
import ../share/scoring { Rating }
import ../share/trial { Name, Plan, Standards }
import ../share/verdicts { Tally }
import ./account { joined, signed_in }
import ./helpers {
  Trial, add_counted_field, close_trial, closed, headline, names_shown, open_year, three_growers,
}
import ./main { scene_settings }
import ./records
import ./roles { Role }
import ./seasons
import ./state { Season, State, Variety, database }
import ./varieties

with scenarios, test_tabs

fn list_old_seasons(edit db: State) {
  list_season(edit db, "oats", Plan { crop: "Oats", year: 2026 }, [
    Variety { name: "Kerr's Pink" },
    Variety { name: "Kerr’s Pink" },
  ])
  list_season(edit db, "potatoes", Plan { crop: "Potatoes", year: 2026 }, [
    Variety { name: "Sharpe’s Express", former_name: "Sharpe's Express" },
  ])
  list_season(edit db, "rye", Plan { crop: "Rye", year: 2026 }, [
    Variety { name: "King Edward" },
    Variety { name: "King  Edward" },
  ])
  list_season(edit db, "straight", Plan { crop: "Lamb's lettuce", year: 2026 }, [])
  list_season(edit db, "curly", Plan { crop: "Lamb’s lettuce", year: 2026 }, [])
  list_season(
    edit db,
    "kale",
    Plan { crop: "Kale", year: 2026 },
    [Variety { name: "Kerr’s Pink" }],
    second_standard: "Kerr's Pink",
  )
}

fn list_season(
  edit db: State,
  id: Str,
  plan: Plan,
  on_trial: [Variety],
  second_standard: Name = "Desiree",
) {
  db.seasons.insert(id, Season { plan, standards: Standards { first: "0", second: "1" } })
  for at, variety in [Variety { name: "Cara" }, Variety { name: second_standard }][..] + on_trial {
    db.varieties.insert((id, "{at}"), variety)
  }
}

// Adding the admin is the one change that's made as an adviser without a mutation.
fn save_old_data() {
  with saved_state.Store = database.open(state.store_options) {
    members.add_admin_from_env_with(
      "ADMIN_EMAIL",
      "ADMIN_PASSWORD",
      database,
      Role.admin.rank(),
      (draft, _) => list_old_seasons(edit draft.state),
    )
    database.close()
  }
}

fn start_on_old_data() -> u8 {
  save_old_data() catch _ { return 1 }
  main.main()
}

fn play_on_old_data(scene: fn()) {
  scenarios.run(start_on_old_data, settings: scene_settings().map(it => it[..]), scene)
}

fn old_season(id: Str) -> Trial {
  adviser = signed_in("admin")
  names = adviser.send(Server.seasons.one(id)).standard_names
  Trial { adviser, id, standards: (Name(names[0]), Name(names[1])) }
}

test "a season that already lists both spellings keeps both, and its record takes the first" {
  play_on_old_data(() => {
    (growers, oats) = (three_growers(), old_season("oats"))
    for grower in growers {
      _ = add_counted_field(oats, grower, [("Kerr's Pink", 5), ("Kerr’s Pink", 1)])
    }

    tab = growers[0].open_tab(closed(oats).address("results"))
    expect tab.texts(css(".name, .bar b")) == ["Kerr's Pink", "+2.0", "Kerr’s Pink", "−2.0"]

    tab.click("Across the years")
    expect names_shown(tab) == ["Kerr's Pink"]
    expect headline(tab) == ["Dependable", "+2.0", "ahead in 3 of 3"]
  })
}

test "a field counts once, even if an early release let its season list a name twice" {
  play_on_old_data(() => {
    (ann, rye) = (joined("ann"), old_season("rye"))
    _ = add_counted_field(rye, ann, [("King Edward", 5), ("King  Edward", 5)])
    pooled = ann.send(Server.records.one(closed(rye).id, none, none)).totals.varieties
    hard = Tally { fields: 1, ahead_in: 1, points: 5, standard_points: 6 }
    expect pooled.map(it => it.judgment.assessment) == [verdicts.weigh(hard, Tally {})]
  })
}

test "two seasons of one year whose crops are now the same count as two in one record" {
  play_on_old_data(() => {
    growers = three_growers()
    for (id, rating) in [("straight", Rating(5)), ("curly", Rating(4))] {
      season = old_season(id)
      for grower in growers { _ = add_counted_field(season, grower, [("Orla", rating)]) }
      close_trial(season)
    }

    tab = growers[0].open_tab(old_season("curly").address("record"))
    expect tab.texts(css(".used a")).sorted() == ["Lamb's lettuce 2026", "Lamb’s lettuce 2026"]
    expect headline(tab) == ["Proven", "+1.5", "ahead in 6 of 6"]
  })
}

test "a variety whose name is now a standard's stays in the record" {
  play_on_old_data(() => {
    (growers, kale) = (three_growers(), old_season("kale"))
    for grower in growers { _ = add_counted_field(kale, grower, [("Kerr’s Pink", 5)]) }
    tab = growers[0].open_tab(closed(kale).address("record"))
    expect names_shown(tab) == ["Kerr’s Pink"]
    expect headline(tab) == ["Dependable", "+2.0", "ahead in 3 of 3"]
  })
}

test "a saved former name that's now the variety's own counts no field twice" {
  play_on_old_data(() => {
    (growers, later) = (three_growers(), old_season("potatoes"))
    _ = closed(open_year(2025, growers, [5, 4, 4], variety: "Sharpe's Express"))
    for at, rating in [Rating(4), 4, 3] {
      _ = add_counted_field(later, growers[at], [("Sharpe’s Express", rating)])
    }

    tab = growers[0].open_tab(closed(later).address("record"))
    expect names_shown(tab) == ["Sharpe’s Express"]
    expect headline(tab) == ["Proven", "+1.0", "ahead in 5 of 6"]
  })
}

test "copying an old list brings one spelling, and no former name that's the variety's own" {
  play_on_old_data(() => {
    trial = open_year(2027, [], [])
    for id in ["oats", "potatoes"] {
      expect trial.adviser.send(Server.varieties.copy_list(trial.id, id)) == 1
    }

    expect trial.adviser.send(Server.varieties.list(trial.id))[2..].map(it => it.details)
      == [varieties.Details { name: "Kerr's Pink" }, varieties.Details { name: "Sharpe’s Express" }]
  })
}
