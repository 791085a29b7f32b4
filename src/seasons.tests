import test_tabs { css }
import server/scenarios { anonymous }
import ./account { joined, signed_in }
import ./helpers { Trial, close_trial, potatoes, rated_county, start_trial }
import ./main { play }

with scenarios

test "an adviser starts seasons, and growers see them with the latest first" with test_tabs {
  play(() => {
    tab = signed_in("admin").open_tab("/")
    expect tab.is_visible("No seasons yet")
    for (crop, year) in [("Oats", "2026"), ("Potatoes", "2027"), ("barley", "2027")] {
      tab.visit("/")
      tab.click("Start a season")
      tab.type("Crop", crop)
      tab.type("Year", year)
      tab.type("First standard", "Cara")
      tab.type("Second standard", "Desiree")
      tab.click("Start the season")
    }

    titles = joined("ann").open_tab("/").texts(css(".season h3"))
    expect titles == ["barley 2027", "Potatoes 2027", "Oats 2026"]
  })
}

test "a grower or a visitor can't start a season" with test_tabs {
  play(() => {
    (ann, starting) = (joined("ann"), Server.seasons.start(potatoes, "Cara", "Desiree"))
    expect not ann.open_tab("/").is_visible("Start a season")
    expect ann.send(starting) fails e and e.message == "Only an adviser can do that."
    expect anonymous().send(starting) fails e and e.kind is :signed_out
  })
}

test "a season needs a title of its own and two different standards" with test_tabs {
  play(() => {
    tab = start_trial().adviser.open_tab("/new-season")
    tab.type("Crop", " potatoes")
    tab.type("First standard", "Cara")
    tab.type("Second standard", "CARA ")
    tab.click("Start the season")
    expect tab.is_visible("There's already a season called Potatoes 2027.")
    tab.type("Year", "2028")
    tab.click("Start the season")
    expect tab.is_visible("Choose two different standards.")
  })
}

test "an adviser changes a season's plan, and a grower can't" with test_tabs {
  play(() => {
    (trial, ann) = (start_trial(), joined("ann"))
    tab = trial.adviser.open_tab(trial.address("varieties"))
    tab.click("Edit season")
    tab.type("A field is hard if its standards average", "less than 4")
    tab.click("Save")

    anns = ann.open_tab(trial.address("varieties"))
    expect anns.is_visible("A field is hard if Cara and Desiree average less than 4 there.")
    expect not anns.is_visible("Edit season")
    change = Server.seasons.change(trial.id, Edit.of(Plan { ..potatoes, hard_below: 4 }, potatoes))
    expect ann.send(change) fails e and e.kind is :forbidden
  })
}

test "a change of plan can't take another season's title, or undo one that it didn't see" {
  play(() => {
    (trial, oats) = (start_trial(), Plan { crop: "Oats", year: 2027 })
    _ = start_trial(oats)
    expect change_plan(trial, Plan { ..oats, crop: "OATS " }) fails e
      and e.message == "There's already a season called Oats 2027."
    _ = change_plan(trial, Plan { ..potatoes, hard_below: 4 })
    expect change_plan(trial, Plan { ..potatoes, hard_below: 6 }) fails e
      and e.code == "changed_elsewhere"
    expect trial.adviser.send(Server.seasons.one(trial.id)).plan
      == Plan { ..potatoes, hard_below: 4 }
  })
}

fn change_plan(trial: Trial, plan: Plan) -> Plan {
  trial.adviser.send(Server.seasons.change(trial.id, Edit.of(potatoes, plan)))
}

test "a season's card reminds a grower of unfinished fields, and leads to the results once closed"
    with test_tabs {
  play(() => {
    county = rated_county()
    (anns, bos) = (county.ann.open_tab("/"), county.bo.open_tab("/"))
    expect anns.is_visible("4 varieties against Cara and Desiree")
    expect anns.texts(css(".own")) == ["You have 3 fields."]
    expect bos.texts(css(".own"))
      == ["You have 5 fields. 1 won't count until both standards are rated."]

    close_trial(county.trial)
    bos.reload()
    expect bos.is_visible("Final results") and not bos.is_visible("Open for ratings")
    expect bos.texts(css(".own")) == ["You have 5 fields."]
    bos.click("Potatoes 2027")
    expect bos.address() == county.trial.address("results")
  })
}
