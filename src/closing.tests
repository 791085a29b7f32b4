import calls { Edit }
import tasks
import test_tabs { css }
import server/scenarios { becomes_true, kill, start, wait }
import ./account { joined }
import ./fields
import ./helpers {
  Trial, add_field, add_rated_field, add_variety, close_trial, edit_variety, potatoes, rate_by_name,
  start_trial, variety_named,
}
import ./main { play }
import ./people { invited }
import ./seasons

with scenarios

fn seen_contents(trial: Trial) -> Seen<Contents> {
  Seen.of(Contents {
    plan: trial.adviser.send(Server.seasons.one(trial.id)).plan,
    varieties: trial.adviser.send(Server.varieties.list(trial.id)),
  })
}

const refusal = "Potatoes 2027 has been closed, so nothing in it can change."

test "an adviser sees what counts and closes the season, which locks a grower's screen"
    with test_tabs {
  play(() => {
    (trial, ann) = (start_trial(), joined("ann"))
    top = add_rated_field(trial, ann, "Top", [("Cara", 2), ("Desiree", 5)])
    _ = add_rated_field(trial, ann, "Bank", [("Cara", 2)])
    anns = ann.open_tab(trial.address("fields/{top}"))
    tab = trial.adviser.open_tab(trial.address("varieties"))
    tab.click("Close season")
    expect tab.is_visible("The results will rest on 1 hard field and 0 kind fields.")
    expect tab.texts(css(".alert")) == [
      "With fewer than 3 hard fields, no variety will get a verdict.",
      "1 other field won't count.",
    ]
    expect not tab.is_visible("Delete it instead") and tab.is_focused("Keep it open")

    tab.click("Close for good")
    expect tab.is_visible("Closed Mar 1, 2027") and not tab.is_visible("Add to the list")
    expect becomes_true(5s, () => anns.is_disabled("Cara 9"))
      and not anns.is_visible("Delete field")
    anns.visit(trial.address("my-fields"))
    expect anns.is_visible("Top") and not anns.is_visible("Add a field")
  })
}

test "an adviser with no signal can leave the closing dialog at once" with test_tabs {
  play(() => {
    trial = start_trial()
    tab = trial.adviser.open_tab(trial.address("results"))
    tab.set_network(:offline)
    tab.click("Close season")
    expect tab.is_visible("Counting the fields…")
    tab.click("Keep it open")
    expect tab.count(css("dialog")) == 0
    tab.set_network(:ok)
    wait(1m)
    expect trial.adviser.send(Server.seasons.one(trial.id)).closed_at is none
  })
}

test "a closed season refuses every change, even after a restart" {
  play(() => {
    (trial, ann, orla) = (start_trial(), joined("ann"), varieties.Details { name: "Orla" })
    (id, orla_id) = (add_rated_field(trial, ann, "Top", [("Cara", 2)]), add_variety(trial, "Orla"))
    top = ann.send(Server.fields.one(trial.id, id))
    close_trial(trial)
    kill()
    start([])

    expect add_field(trial, ann, "Late") fails e and e.message == refusal
    expect rate_by_name(trial, ann, id, "Cara", 9) fails e and e.message == refusal
    expect rate_by_name(trial, ann, id, "Cara", none) fails e and e.message == refusal
    expect add_variety(trial, "Late") fails e and e.message == refusal
    expect close_trial(trial) fails e and e.message == refusal
    replies = [
      ann.post_call(Server.fields.change(trial.id, id, Edit.of(top.details, top.details))),
      ann.post_call(Server.fields.remove(trial.id, Seen.of(top))),
      trial.adviser.post_call(Server.seasons.change(trial.id, Edit.of(potatoes, potatoes))),
      trial.adviser.post_call(Server.varieties.change(trial.id, orla_id, Edit.of(orla, orla))),
      trial.adviser.post_call(Server.varieties.remove(trial.id, orla_id, Seen.of(orla))),
      trial.adviser.post_call(Server.closing.delete(trial.id, seen_contents(trial))),
    ]
    expect replies.all(reply => reply.contains(refusal))
  })
}

test "a rating that arrives after the closing is taken back, with the reason" with test_tabs {
  play(() => {
    (trial, ann) = (start_trial(), joined("ann"))
    tab = ann.open_tab(trial.address("fields/{add_rated_field(trial, ann, "Top", [("Cara", 2)])}"))
    tab.set_network(:late_request(2s))
    tab.click("Cara 8")
    close_trial(trial)
    expect becomes_true(
      15s,
      () => tab.is_visible("Cara in Top wasn't saved. {refusal}") and tab.is_checked("Cara 2"),
    )
  })
}

test "if a field is completed as the season closes, just one of those happens" {
  play(() => {
    (trial, ann) = (start_trial(), joined("ann"))
    field_id = add_rated_field(trial, ann, "Top", [("Cara", 2)])
    plot = fields.Plot {
      season_id: trial.id,
      field_id,
      variety_id: variety_named(trial, "Desiree"),
    }

    seen = Seen.of(trial.adviser.send(Server.closing.preview(trial.id)))
    racers = [
      (ann, Server.fields.rate(plot, 3)),
      (trial.adviser, Server.closing.close(trial.id, seen)),
    ]
    simulate(only: [], () => {
      saved = tasks.map_index(2, i => racers[i].0.post_call(racers[i].1).status() < 300)
      expect saved[0] != saved[1]
      expect saved[0] == (trial.adviser.send(Server.closing.preview(trial.id)).progress.hard == 1)
    })
  })
}

test "a grower can't close or delete a season" with test_tabs {
  play(() => {
    (trial, ann) = (start_trial(), joined("ann"))
    expect not ann.open_tab(trial.address("varieties")).is_visible("Close season")
    seen = Seen.of(trial.adviser.send(Server.closing.preview(trial.id)))
    expect ann.send(Server.closing.close(trial.id, seen)) fails e and e.kind is :forbidden
    expect ann.send(Server.closing.delete(trial.id, seen_contents(trial))) fails e
      and e.kind is :forbidden
  })
}

test "a season isn't closed or deleted from a screen that has an older plan" {
  play(() => {
    trial = start_trial()
    seen = Seen.of(trial.adviser.send(Server.closing.preview(trial.id)))
    contents = seen_contents(trial)
    moving = Edit.of(potatoes, Plan { ..potatoes, hard_below: 4 })
    _ = trial.adviser.send(Server.seasons.change(trial.id, moving))
    call = each(Server.closing.close(trial.id, seen), Server.closing.delete(trial.id, contents))
    expect trial.adviser.send(call) fails e and e.code == "changed_elsewhere"
  })
}

test "only a season with no fields can be deleted" with test_tabs {
  play(() => {
    (trial, mistake) = (start_trial(), start_trial(Plan { crop: "Oops", year: 2027 }))
    _ = add_field(trial, joined("ann"), "Top")
    expect trial.adviser.send(Server.closing.delete(trial.id, seen_contents(trial))) fails e
      and e.message == "Growers have added fields to this season, so it can't be deleted."

    tab = mistake.adviser.open_tab(mistake.address("varieties"))
    tab.click("Close season")
    tab.click("Delete it instead")
    expect tab.texts(css(".season h3")) == ["Potatoes 2027"]
  })
}

test "a season isn't deleted along with a variety that a colleague has just listed" with test_tabs {
  play(() => {
    trial = start_trial()
    tab = invited("bea", :adviser).0.open_tab(trial.address("results"))
    tab.click("Close season")
    _ = add_variety(trial, "Orla")
    wait(2s)
    tab.click("Delete it instead")
    expect trial.adviser.send(Server.varieties.list(trial.id)).size == 3
    expect tab.has_text(css("dialog"), "along with its list of 3 varieties")
  })
}

// Each of the ways to change what deleting a season would destroy.
type Work = list_variety | copy_list | rename_variety | note_variety | rename_standard | guide

fn Work.do_in(self, trial: Trial) {
  match self {
    :list_variety => _ = add_variety(trial, "Sarpo")
    :copy_list => {
      source = start_trial(Plan { crop: "Potatoes", year: 2026 })
      _ = add_variety(source, "Sarpo")
      _ = trial.adviser.send(Server.varieties.copy_list(trial.id, source.id))
    }
    :rename_variety => edit_variety(trial, "Orla", varieties.Details { name: "Orlah" })
    :note_variety => edit_variety(trial, "Orla", varieties.Details { name: "Orla", note: "Early" })
    :rename_standard => edit_variety(trial, "Cara", varieties.Details { name: "Kara" })
    :guide => {
      change = Edit.of(potatoes, Plan { ..potatoes, guidance: "Judge at lifting" })
      _ = trial.adviser.send(Server.seasons.change(trial.id, change))
    }
  }
}

test "deleting a season stops once for any work that's been done in it since the dialog opened"
    with test_tabs {
  set_time_limit(2m)
  play(() => {
    trial = start_trial()
    _ = add_variety(trial, "Orla")
    tab = invited("bea", :adviser).0.open_tab(trial.address("results"))
    tab.click("Close season")
    out_of_date = Server.closing.delete(trial.id, seen_contents(trial))
    each(Work.all).do_in(trial)

    // The server stops a page that hasn't heard of the work, and one that has stops itself.
    expect trial.adviser.send(out_of_date) fails e and e.code == "changed_elsewhere"
    wait(2s)
    tab.click("Delete it instead")
    expect trial.adviser.send(Server.seasons.list()).any(it => it.id == trial.id)
    wait(2s)
    tab.click("Delete it instead")
    expect not trial.adviser.send(Server.seasons.list()).any(it => it.id == trial.id)
  })
}
