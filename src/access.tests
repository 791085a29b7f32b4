import calls { Edit, Seen }
import server/access_test { Customer }
import server/scenarios { Reply, TestClient, anonymous }
import server/two_worlds
import ../share/trial { Name, Plan, Year }
import ./account { joined, signed_in }
import ./closing
import ./fields { Plot }
import ./helpers {
  Trial, add_field, add_rated_field, add_variety, close_trial, potatoes, rate_by_name, set_aside,
  start_trial, variety_named,
}
import ./main { play }
import ./people { invited }
import ./records
import ./reset
import ./results
import ./seasons
import ./varieties
import ./variety_report

// This fails if a grower can see or change what's another's, or use what's only for advisers. It
// finds each export by itself.
test "each route keeps users apart" with scenarios {
  set_time_limit(5m)
  access_test.run(play, set_up_users, [
    :shared("/_calls/account/join"),
    :shared("/_calls/reset/*"),
    // Every grower takes part in the same seasons, and rates the same varieties.
    :shared("/_calls/seasons/list /_calls/seasons/one /_calls/varieties/list"),
    :shared_input("/_calls/fields/* /_calls/results/* /_calls/variety_report/*", "season_id"),
    :shared_input("/_calls/fields/rate /_calls/variety_report/*", "variety_id"),
    // A record adds up everyone's closed seasons, and is the same for all who read it.
    :shared_input("/_calls/records/one", "season_id"),
    :shared_reply("/_calls/records/*"),
  ])
}

// The test above lets a `:shared` route send anything. This one plays a scene twice, changing only
// a secret, and fails if any route then sends an outsider something different.
test "only advisers can tell what a member's email address is" with scenarios {
  set_time_limit(5m)
  two_worlds.run(play, worlds => {
    (admin, (bo, _)) = (signed_in("admin"), invited("bo"))
    _ = worlds.secretly_either(
      owner: admin,
      outsiders: [bo, anonymous()],
      () => admin.post_call(Server.people.invite("Ann", "ann@example.com", :grower)),
      () => admin.post_call(Server.people.invite("Ann", "amy@example.com", :grower)),
    )
    pry(bo, Plot { season_id: "none", field_id: "none", variety_id: "none" })
  })
}

const usual_ratings: [(Str, Rating)] = [("Cara", 2), ("Desiree", 3), ("Orla", 5)]

test "while a season is open, a grower can't tell how a neighbor rated a variety" with scenarios {
  set_time_limit(5m)
  two_worlds.run(play, worlds => {
    (trial, ann, bo) = (start_trial(), joined("ann"), joined("bo"))
    field_id = add_rated_field(trial, ann, "Top", usual_ratings)
    plot = Plot { season_id: trial.id, field_id, variety_id: variety_named(trial, "Cara") }
    _ = worlds.secretly_either(
      owner: ann,
      outsiders: [bo, anonymous()],
      () => ann.post_call(Server.fields.rate(plot, 1)),
      () => ann.post_call(Server.fields.rate(plot, 9)),
    )
    pry(bo, plot)
  })
}

test "even in a closed season, a grower can't tell what a neighbor wrote about a field"
    with scenarios {
  set_time_limit(5m)
  two_worlds.run(play, worlds => {
    (trial, ann, bo) = (start_trial(), joined("ann"), joined("bo"))
    field_id = add_rated_field(trial, ann, "Top", usual_ratings)
    change = Edit.of(
      fields.Details { name: "Top" },
      fields.Details { name: "Bog", soil: :peat, note: "Eelworm" },
    )
    _ = worlds.secretly(
      owner: ann,
      outsiders: [bo, anonymous()],
      () => ann.post_call(Server.fields.change(trial.id, field_id, change)),
    )
    close_trial(trial)
    pry(bo, Plot { season_id: trial.id, field_id, variety_id: variety_named(trial, "Orla") })
  })
}

test "while a season is open, a grower can't tell whether a neighbor has rated a variety"
    with scenarios {
  set_time_limit(5m)
  two_worlds.run(play, worlds => {
    (trial, ann, bo) = (start_trial(), joined("ann"), joined("bo"))
    field_id = add_field(trial, ann, "Top")
    plot = Plot { season_id: trial.id, field_id, variety_id: variety_named(trial, "Orla") }
    _ = worlds.secretly(
      owner: ann,
      outsiders: [bo, anonymous()],
      () => ann.post_call(Server.fields.rate(plot, 4)),
    )
    pry(bo, plot)
  })
}

// The two cards have the same average and the same lead, so only the last tie-break in a report's
// order keeps it from showing which field was added first.
test "even in a closed season, a grower can't tell which neighbor gave which ratings"
    with scenarios {
  set_time_limit(5m)
  two_worlds.run(play, worlds => {
    (trial, ann, bo, cy) = (start_trial(), joined("ann"), joined("bo"), joined("cy"))
    top = add_rated_field(trial, ann, "Top", [("Orla", 5)])
    lea = add_rated_field(trial, cy, "Lea", [("Orla", 5)])
    _ = worlds.secretly_either(
      owner: ann,
      outsiders: [bo, anonymous()],
      () => {
        _ = rate_standards(trial, cy, lea, 2, 3)
        rate_standards(trial, ann, top, 3, 2)
      },
      () => {
        _ = rate_standards(trial, cy, lea, 3, 2)
        rate_standards(trial, ann, top, 2, 3)
      },
    )
    close_trial(trial)
    pry(bo, Plot { season_id: trial.id, field_id: top, variety_id: variety_named(trial, "Orla") })
  })
}

fn rate_standards(
  trial: Trial,
  grower: TestClient,
  field_id: Str,
  cara: Rating,
  desiree: Rating,
) -> Reply {
  rate_by_name(trial, grower, field_id, "Cara", cara)
  plot = Plot { season_id: trial.id, field_id, variety_id: variety_named(trial, "Desiree") }
  grower.post_call(Server.fields.rate(plot, desiree))
}

test "even in a closed season, a grower can't tell how a set-aside field was rated, or why it was set aside"
    with scenarios {
  set_time_limit(5m)
  two_worlds.run(play, worlds => {
    (trial, ann, bo) = (start_trial(), joined("ann"), joined("bo"))
    top = add_rated_field(trial, ann, "Top", [("Orla", 5)])
    _ = worlds.secretly_either(
      owner: ann,
      outsiders: [bo, anonymous()],
      () => {
        _ = rate_standards(trial, ann, top, 1, 2)
        set_aside(trial, top, "Deer")
      },
      () => {
        _ = rate_standards(trial, ann, top, 8, 9)
        set_aside(trial, top, "Hail")
      },
    )
    close_trial(trial)
    pry(bo, Plot { season_id: trial.id, field_id: top, variety_id: variety_named(trial, "Orla") })
  })
}

// Makes the calls for which two_worlds can't make up the arguments.
fn pry(outsider: TestClient, plot: Plot) {
  preview = closing.Preview {
    plan: potatoes,
    progress: results.Progress { hard: 1, kind: 0, uncounted: 0, growers: 1 },
  }

  _ = invited("di")  // This shows two_worlds a call of set_password that works.
  _ = outsider.post_call(Server.reset.set_password("a-guess", "another-password"))
  _ = outsider.post_call(Server.fields.one(plot.season_id, plot.field_id))
  _ = outsider.post_call(Server.fields.tap_times(plot.season_id, plot.field_id))
  _ = outsider.post_call(Server.variety_report.one(plot.season_id, plot.variety_id))
  _ = outsider.post_call(Server.records.one(plot.season_id, none, none))
  _ = outsider.post_call(Server.fields.rate(plot, 1))
  _ = outsider.post_call(Server.fields.rate(plot, 1, Moment.epoch()))
  _ = outsider.post_call(Server.seasons.start(potatoes, "Cara", "Orla"))
  _ = outsider.post_call(Server.seasons.change(plot.season_id, Edit.of(potatoes, potatoes)))
  _ = outsider.post_call(Server.closing.close(plot.season_id, Seen.of(preview)))
  contents = closing.Contents { plan: potatoes, varieties: [] }
  _ = outsider.post_call(Server.closing.delete(plot.season_id, Seen.of(contents)))
}

// List what a lower role may use after `except`, so that a route that's added later is refused too.
const only_for_admins = """
  /_calls/people/* except /_calls/people/list /_calls/people/invite /_calls/people/withdraw
  /_calls/people/set_disabled
  """

// This is called for each of two users, on one server. If the test can't make an export work, it
// prints a line to add here, and a release waits for that.
fn set_up_users(name: Str) -> Customer {
  (user, signed_out, admin) = (joined(name), joined("old-{name}"), signed_in("admin"))
  expect signed_out.post("/_calls/sign_out", "").status() == 204
  ((clerk, _), (leaver, leaver_id)) =
    (invited("clerk-{name}", :adviser), invited("left-{name}", :adviser))
  open = set_up_season(name, "Oats", [copy user, copy leaver])
  (merlin, merlin_id) = (varieties.Details { name: "Merlin" }, add_variety(open, "Merlin"))
  _ = admin.send(Server.varieties.change(open.id, merlin_id, Edit.of(merlin, merlin)))

  closed = set_up_season(name, "Rye", [copy user])
  close_trial(closed)
  _ = user.send(Server.results.overview(closed.id))
  _ = user.send(Server.records.one(closed.id, none, none))
  _ = user.send(Server.variety_report.one(closed.id, variety_named(closed, "Orla")))

  // This works only once, so it comes last.
  spare = Seen.of(varieties.Details { name: "Lion" })
  admin.send(Server.varieties.remove(open.id, add_variety(open, "Lion"), spare))

  Customer {
    people: [user],
    staff: [copy admin, copy clerk],  // They may see every user's data.
    staff_only: [
      "/_calls/closing/*",
      "/_calls/oversight/*",
      "/_calls/people/*",
      "/_calls/seasons/* except /_calls/seasons/list /_calls/seasons/one",
      "/_calls/varieties/* except /_calls/varieties/list",
    ],
    refused: [(signed_out, "/_calls/account/my_name"), (clerk, only_for_admins)],
    leavers: [(leaver, admin.new_call(Server.people.set_disabled(leaver_id, true)))],
  }
}

fn set_up_season(name: Str, crop: Name, growers: [TestClient]) -> Trial {
  // Everyone may see a season, so its title mustn't have the name that the test takes for a leak.
  year: Year = if name == access_test.names[0] { 2026 } else { 2027 }
  trial = start_trial(Plan { crop, year })
  for grower in growers {
    id = add_rated_field(trial, grower, "{name} meadow", usual_ratings)
    _ = grower.send(Server.fields.one(trial.id, id))
    _ = grower.send(Server.fields.tap_times(trial.id, id))
  }

  trial
}
