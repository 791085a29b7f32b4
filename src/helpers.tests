// What scenes share. They start with `play` from main.tests, and get their users from account.tests
// and people.tests.
import calls { Edit, Seen }
import csv
import test_tabs { BrowserTab, css }
import server/scenarios { Reply, TestClient, wait }
import ../share/scoring { Rating }
import ../share/trial { HardLine, Name, Plan, Reason, Year }
import ./account { joined, signed_in }
import ./closing
import ./fields { Plot }
import ./oversight
import ./seasons
import ./varieties

// ## Seasons

pub const potatoes = Plan { crop: "Potatoes", year: 2027 }
const usual_standards: (Name, Name) = ("Cara", "Desiree")

// A season for a scene to work in.
pub data Trial { adviser: TestClient, id: Text, standards: (Name, Name) = usual_standards }

pub fn start_trial(plan: Plan = potatoes, standards: (Name, Name) = usual_standards) -> Trial {
  adviser = signed_in("admin")
  id = adviser.send(Server.seasons.start(plan, standards.0, standards.1))
  Trial { adviser, id, standards }
}

pub fn Trial.address(self, section: Str) -> Text { "/seasons/{@id}/{section}" }

pub fn close_trial(trial: Trial) {
  seen = Seen.of(trial.adviser.send(Server.closing.preview(trial.id)))
  trial.adviser.send(Server.closing.close(trial.id, seen))
}

pub fn closed(trial: Trial) -> Trial {
  close_trial(trial)
  trial
}

// ## Varieties

pub fn add_variety(trial: Trial, name: Str) -> Text {
  trial.adviser.send(Server.varieties.add(trial.id, varieties.Details { name }))
}

// Adds the variety if it isn't listed yet.
pub fn variety_named(trial: Trial, name: Str) -> Text {
  listed = trial.adviser.send(Server.varieties.list(trial.id))
  listed.first_where(variety => variety.details.name == name)?.id else add_variety(trial, name)
}

// Adds the variety if it isn't listed yet.
pub fn call_formerly(trial: Trial, name: Str, former_name: Name?) {
  id = variety_named(trial, name)
  saved = trial.adviser.send(Server.varieties.list(trial.id))
      .first_where(it => it.id == id)?.details
    else panic("it was just listed")
  change = Edit.of(saved, varieties.Details { ..saved, former_name })
  _ = trial.adviser.send(Server.varieties.change(trial.id, id, change))
}

// The variety mustn't have a note or a former name yet.
pub fn edit_variety(trial: Trial, name: Name, details: varieties.Details) {
  change = Edit.of(varieties.Details { name }, details)
  _ = trial.adviser.send(Server.varieties.change(trial.id, variety_named(trial, name), change))
}

// ## Fields

pub fn add_field(trial: Trial, grower: TestClient, name: Str) -> Text {
  grower.send(Server.fields.add(trial.id, fields.Details { name }))
}

pub fn rate_by_name(
  trial: Trial,
  grower: TestClient,
  field_id: Str,
  variety: Str,
  rating: Rating?,
) {
  plot = Plot { season_id: trial.id, field_id, variety_id: variety_named(trial, variety) }
  grower.send(Server.fields.rate(plot, rating))
}

pub fn add_rated_field(
  trial: Trial,
  grower: TestClient,
  name: Str,
  ratings: [(Str, Rating)],
) -> Text {
  id = add_field(trial, grower, name)
  for (variety, rating) in ratings { rate_by_name(trial, grower, id, variety, rating) }
  id
}

// Rates both standards too, by default so that the field is hard. A grower's fields are called
// "Field 0", "Field 1" and so on.
pub fn add_counted_field(
  trial: Trial,
  grower: TestClient,
  ratings: [(Str, Rating)],
  standards_rated: (Rating, Rating) = (3, 3),
) -> Text {
  number = grower.send(Server.fields.mine(trial.id)).size
  standards: [(Str, Rating)] = [
    (trial.standards.0, standards_rated.0),
    (trial.standards.1, standards_rated.1),
  ]
  add_rated_field(trial, grower, "Field {number}", standards + ratings)
}

// Returns the whole reply, which two_worlds needs.
pub fn set_aside(trial: Trial, field_id: Str, reason: Reason = "Deer") -> Reply {
  seen = Seen.of(trial.adviser.send(Server.fields.one(trial.id, field_id)))
  reply = trial.adviser.post_call(Server.oversight.set_aside(trial.id, seen, reason))
  expect reply.status() < 300
  reply
}

// ## Seasons that are already rated

pub fn three_growers() -> List<TestClient> { [joined("ann"), joined("bo"), joined("cy")] }

// Has a field for each of the variety's ratings, which go to the growers in turn.
pub fn open_year(
  year: Year,
  growers: [TestClient],
  ratings: [Rating],
  variety: Str = "Orla",
  formerly: Name? = none,
  crop: Name = "Potatoes",
  standards: (Name, Name) = usual_standards,
  standards_rated: (Rating, Rating) = (3, 3),
  hard_below: HardLine = 5,
) -> Trial {
  trial = start_trial(Plan { crop, year, hard_below }, standards)
  for at, rating in ratings {
    _ = add_counted_field(trial, growers[at], [(variety, rating)], standards_rated)
  }

  if formerly is not none { call_formerly(trial, variety, formerly) }
  trial
}

// Returns the two seasons in which Orla is just proven, with the latest last.
pub fn proven_orla(growers: [TestClient]) -> List<Trial> {
  [closed(open_year(2025, growers, [5, 4, 4])), closed(open_year(2026, growers, [4, 4, 3]))]
}

// A small trial whose figures were worked out by hand. A 0 is a blank.
const county_varieties: [Str] = ["Cara", "Desiree", "Sarpo", "Piper", "Pink", "Orla"]

const county_fields: [(Str, Str, [Int])] = [
  ("ann", "Top", [2, 3, 5, 1, 2, 6]),   // hard
  ("ann", "Bank", [4, 4, 6, 3, 3, 0]),  // hard
  ("bo", "Marsh", [4, 5, 5, 3, 4, 7]),  // hard
  ("bo", "Scar", [1, 1, 0, 1, 0, 0]),   // hard
  ("ann", "Home", [5, 5, 5, 7, 5, 5]),  // kind, since it's on the line
  ("bo", "Holme", [7, 6, 6, 8, 6, 0]),  // kind
  ("bo", "Lea", [8, 8, 7, 9, 6, 0]),    // kind
  ("bo", "Strip", [2, 0, 0, 0, 0, 9]),  // not counted
]

pub data County {
  trial: Trial,
  ann: TestClient,
  bo: TestClient,
  field_ids: Map<Text, Text> = Map(),
}

pub fn rated_county(plan: Plan = potatoes) -> County {
  var county = County { trial: start_trial(plan), ann: joined("ann"), bo: joined("bo") }
  for (grower_name, name, ratings) in county_fields {
    grower = copy if grower_name == "ann" { county.ann } else { county.bo }
    id = add_field(county.trial, grower, name)
    for column, given in ratings {
      if Rating.of(given) is some(rating) {
        rate_by_name(county.trial, grower, id, county_varieties[column], rating)
      }
    }

    county.field_ids[name] = id
  }

  county
}

pub fn County.field_id(self, name: Str) -> Text { @field_ids.get(name) else panic("no such field") }

// An open 2026 in which Orla is dependable on Ann's three fields alone. Bo's field is set aside,
// and Cy's has just the standards.
pub fn orla_from_one_grower() -> Trial {
  growers = three_growers()
  trial = open_year(2026, List.filled(3, growers[0]), [5, 5, 4])
  _ = set_aside(trial, add_counted_field(trial, growers[1], [("Orla", 9)]))
  _ = add_counted_field(trial, growers[2], [])
  trial
}

// ## Reading a screen

// The verdict, the lead and the times ahead, where there's one variety and only hard fields.
pub fn headline(tab: BrowserTab) -> List<Text> {
  tab.texts(css(".verdict")) + tab.texts(css(".bar b")) + tab.texts(css(".times-ahead"))
}

pub fn names_shown(tab: BrowserTab) -> List<Text> { tab.texts(css(".name, .other-names")) }

// Why a dependable variety isn't proven.
pub fn misses(tab: BrowserTab) -> List<Text> { tab.texts(css(".misses li")) }

// The seasons on a variety's page in a record, each with its figures in hard fields.
pub fn years_shown(tab: BrowserTab) -> List<Text> { tab.texts(css("td a, td .hard div")) }

// The rows of a record's spreadsheet, without any quotes around their cells.
pub fn downloaded(tab: BrowserTab) -> List<Text> {
  tab.click("Download these years")
  csv.rows(tab.downloads()[0].text(), ',').map(cells => cells.join(","))
}

// ## Searching a table

pub fn search(tab: BrowserTab, typed: Str) {
  tab.type(css("input[type=search]"), typed)
  wait(1s)
}

// Searches for what each cell shows, and returns the texts that lose a row which shows them.
pub fn cells_not_found(tab: BrowserTab) -> List<Text> {
  rows = tab.texts(css("tbody tr"))
  cells = Set.of(tab.texts(css("td"))).into_list()
  counts = Map.of(cells, cell => (cell, tab.count(css("td", text: cell))))
  expect rows.size > 1
  cells.filter(cell => {
    search(tab, cell)
    tab.count(css("td", text: cell)) != counts[cell]
  })
}
