// Takes drawn steps in two rated seasons, on the server and on a plain model of NOTES.md, and
// compares what each person then sees. The model calls none of the code that judges.
import calls { Edit, Seen }
import random
import server/scenarios { TestClient, kill, start }
import ../share/pooling { Hurdle, Judgment }
import ../share/scoring { Rating }
import ../share/trial { HardLine, Name, Plan, Year }
import ../share/verdicts { Assessment, Tally, Verdict }
import ./account { joined, signed_in }
import ./fields { Plot, ShownField }
import ./helpers { Trial, add_field, call_formerly, close_trial, start_trial, variety_named }
import ./main { play }
import ./oversight
import ./people { id_of }
import ./records
import ./results { Progress }
import ./seasons
import ./variety_report

with scenarios

table Person | called: Str {
  ann        | "ann"
  bo         | "bo"
  adviser    | "Admin"
}

type Crop = oats | rye
type Variety = cara | desiree | orla | sarpo  // The first two are the standards.

// What a season may call `orla` and `sarpo`. A former name is typed in lower case.
table Called | text: Str {
  orla       | "Orla"
  sarpo      | "Sarpo"
  t18        | "T18"
  k4         | "K4"
}

table Land | grower: Person {
  top      | :ann
  bank     | :ann
  home     | :ann
  marsh    | :bo
  scar     | :bo
  holme    | :bo
  lea      | :bo
  plot     | :adviser
}

// A drawn list has about as many of each case, so some cases do two opposite things.
type Action =
  | rate(Land, Variety, Rating)
  | clear(Land, Variety)
  | delete_or_add(Land)
  | set_aside_or_bring_back(Land)
  | move_line(HardLine)
  | give_former_name(Called?)  // to `orla`

// `meddler` tries the action first, if they're someone who may not.
data Step { crop: Crop, action: Action, meddler: Person }
type Actions = List<Action> where it.size <= 6
type Steps = List<Step> where it.size <= 12

test "everyone sees what a plain model gives, as two seasons are changed and closed" (
  seed: u64,
  both_open: Steps,
  closes_first: Crop,
  one_closed: Steps,
) {
  set_time_limit(5m)
  play(() => {
    var model = Model.rated_at_random(seed)
    for step in both_open { model.take_step(step) }
    model.close(closes_first)
    for step in one_closed { model.take_step(step) }
    kill()
    start([])
    for person in Person.all { model.compare(person) }
  })
}

// The model calls a season's standards `cara` and `desiree`, whichever these make them.
table Pair | first: Str    | second: Str {
  usual    | "Cara"        | "Kerr's Pink"
  swapped  | "KERR’S PINK" | "cara"
  other    | "Cara"        | "Kerrs Pink"
}

test "a record is what a plain model gives, for any chosen years" (seed: u64) {
  set_time_limit(5m)
  play(() => {
    var dice = random.new(seed)
    var model = Model { clients: [joined("ann"), joined("bo"), signed_in("admin")] }
    var years: List<Year> = [2019, 2020, 2021, 2022, 2024, 2025, 2026, 2027]
    dice.shuffle(edit years)

    // Most are closed seasons of one record.
    for year in years {
      crop: Name = if dice.below(8) == 0 { "rye" } else { "oats" }
      plan = Plan { crop, year, hard_below: if dice.below(2) == 0 { 4 } else { 5 } }
      pair: Pair = if dice.below(8) == 0 { :other } else { Pair.all[dice.below(2)] }
      model.add_year(edit dice, plan, pair, lists_sarpo: dice.below(2) == 0)
      if dice.below(8) > 0 { model.close_last() }
    }

    for season in model.seasons {
      client = model.client(Person.all[dice.below(3)])
      first = 2018 + dice.below(9)
      model.compare_record(client, season, none)
      model.compare_record(client, season, (first, first + dice.below(6)))
    }
  })
}

test "a record is what a plain model gives, as varieties change their names" (seed: u64) {
  set_time_limit(5m)
  play(() => {
    var dice = random.new(seed)
    var model = Model { clients: [joined("ann"), joined("bo"), signed_in("admin")] }
    for year in [Year(2025), 2022, 2026, 2023, 2024] {
      var called = Called.all[..].map(it => it)
      dice.shuffle(edit called)
      pair: Pair = if dice.below(8) == 0 { :other } else { :usual }
      plan = Plan { crop: "oats", year }
      model.add_year(
        edit dice,
        plan,
        pair,
        lists_sarpo: dice.below(2) == 0,
        called: (called[0], called[1]),
      )
      edit season = model.seasons[model.seasons.size - 1]
      for variety in season.on_trial() {
        former = Called.all[dice.below(4)]
        if dice.below(2) == 0 and former != season.name_of(variety) {
          season.give_former_name(copy season.trial.adviser, variety, former)
        }
      }

      if dice.below(8) > 0 { model.close_last() }
    }

    for first in 2022..=2026 {
      for last in first..=2026 {
        model.compare_record(model.client(:ann), model.seasons[dice.below(5)], (first, last))
      }
    }
  })
}

test "nothing in an open season changes a byte of a record" (
  seed: u64,
  actions: Actions,
  pair: Pair,
  is_latest: Bool,
) {
  set_time_limit(5m)
  play(() => {
    var dice = random.new(seed)
    var model = Model { clients: [joined("ann"), joined("bo"), signed_in("admin")] }
    for year in [Year(2024), 2026] {
      model.add_year(edit dice, Plan { crop: "oats", year }, :usual)
      model.close_last()
    }

    as_it_was = model.record_replies()
    model.add_year(
      edit dice,
      Plan { crop: "OATS", year: if is_latest { 2027 } else { 2025 } },
      pair,
    )
    expect model.record_replies() == as_it_was
    for action in actions {
      possible = model.seasons[2].possible(action)
      client = model.client(who_may(possible))
      model.seasons[2].act(client, possible)
      expect model.record_replies() == as_it_was
    }
  })
}

// ## The model

data Field {
  id: Text,
  grower_id: Text,
  ratings: Map<Variety, Rating> = Map(),
  is_set_aside: Bool = false,
}

data Season {
  trial: Trial,
  plan: Plan,
  variety_ids: List<Text>,
  fields: Map<Land, Field> = Map(),
  is_closed: Bool = false,
  pair: Pair = :usual,
  called: (Called, Called) = (:orla, :sarpo),
  former_names: Map<Variety, Called> = Map(),
}

fn Season.on_trial(self) -> List<Variety> { Variety.all[2..@variety_ids.size].map(it => it) }

fn Season.name_of(self, variety: Variety) -> Called {
  if variety is :orla { @called.0 } else { @called.1 }
}

fn Season.id_of(self, variety: Variety) -> Text { @variety_ids[Int(variety)] }

fn Season.shown(self, land: Land, viewer: Person) -> ShownField {
  field = @fields[land]
  ShownField {
    id: field.id,
    details: fields.Details { name: land.name },
    grower_id: field.grower_id,
    grower: land.grower.called,
    ratings: Map.of(field.ratings.keys(), variety => (@id_of(variety), field.ratings[variety])),
    set_aside_for: if field.is_set_aside { "Deer" } else { none },
    is_mine: land.grower == viewer,
    may_edit: land.grower == viewer and not @is_closed,
  }
}

// One variety's result in a field that counts.
data Outcome { land: Land, rating: Int, first: Int, second: Int, is_hard: Bool }

fn Season.outcomes(self, variety: Variety) -> List<Outcome> {
  var found = List<Outcome>()
  for land, field in @fields {
    if field.is_set_aside { continue }
    first = field.ratings.get(:cara) else continue
    second = field.ratings.get(:desiree) else continue
    rating = field.ratings.get(variety) else continue
    is_hard = F64(first + second) / 2.0 < F64(@plan.hard_below)
    found.push(Outcome { land, rating, first, second, is_hard })
  }

  found
}

// A field that has several of the names gives just its lowest rating.
fn Season.outcomes_under(self, names: [Called]) -> List<Outcome> {
  found = @on_trial().filter(it => names.has(@name_of(it))).flat_map(it => @outcomes(it))
  Land.all.filter_map(land => found.filter(it => it.land == land).min_by(it => it.rating))
}

fn Season.progress(self) -> Progress {
  counted = @outcomes(:cara)
  Progress {
    hard: counted.count(it => it.is_hard),
    kind: counted.count(it => not it.is_hard),
    uncounted: @fields.size - counted.size,
    growers: count_growers(counted.map(it => it.land)),
  }
}

// How many more fields would count if this grower went and rated both standards in all of theirs.
fn Season.left_to_gain(self, grower: Person) -> Int {
  if @is_closed { return 0 }
  var finished = copy self
  for land in @fields.keys().filter(it => it.grower == grower) {
    for standard in [Variety.cara, :desiree] { finished.fields[land].ratings[standard] = 5 }
  }

  finished.outcomes(:cara).size - @outcomes(:cara).size
}

fn count_growers(lands: [Land]) -> Int {
  Person.all.count(person => lands.any(land => land.grower == person))
}

fn assessment_of(outcomes: [Outcome]) -> Assessment {
  hard = tally_of(outcomes.filter(it => it.is_hard))
  kind = tally_of(outcomes.filter(it => not it.is_hard))
  Assessment { hard, kind, verdict: verdict_of(hard, kind) }
}

fn tally_of(outcomes: [Outcome]) -> Tally {
  Tally {
    fields: outcomes.size,
    ahead_in: outcomes.count(it => F64(it.rating) > F64(it.first + it.second) / 2.0),
    points: outcomes.sum(it => it.rating),
    standard_points: outcomes.sum(it => it.first + it.second),
  }
}

fn verdict_of(hard: Tally, kind: Tally) -> Verdict {
  if hard.fields < 3 { return :too_early }
  if 2 * hard.points > hard.standard_points {
    return if hard.ahead_in > hard.fields - hard.ahead_in { :dependable } else { :hit_and_miss }
  }

  if kind.fields < 3 { return :too_early }
  if 2 * kind.points > kind.standard_points { :needs_good_year } else { :no_better }
}

// The latest comes first.
fn Model.in_record(self, leading: Season, chosen: (Int, Int)?) -> List<Season> {
  members = @closed_of_crop(leading).filter(it => (it.pair == :other) == (leading.pair == :other))
  (first, last) = chosen else return members[..min(5, members.size)].map(it => copy it)
  members.filter(it => first <= it.plan.year <= last)
}

fn Model.closed_of_crop(self, leading: Season) -> List<Season> {
  @seasons
    .filter(it => it.is_closed and it.plan.crop == leading.plan.crop)
    .sorted_by(it => -it.plan.year)
}

// Each listed name begins as a variety of its own, and a former name makes two of those into one.
fn names_of_each_variety(seasons: [Season]) -> List<List<Called>> {
  listed = seasons.flat_map(season => season.on_trial().map(it => season.name_of(it)))
  var groups = Called.all.filter(name => listed.has(name)).map(name => List.filled(1, name))
  for season in seasons {
    for variety, former in season.former_names {
      joined_up = groups.filter(group => group.has(former) or group.has(season.name_of(variety)))
      groups.retain(group => not joined_up.has(group))
      groups.push(joined_up.flat_map(group => copy group))
    }
  }

  groups
}

// A season's rows for one variety. A name that's been given as a former one comes after the rest.
fn Season.rows_under(self, names: [Called], used: [Season]) -> List<Variety> {
  given_up = used.flat_map(season => season.former_names.values())
  @on_trial()
    .filter(it => names.has(@name_of(it)))
    .sorted_by(it => (given_up.has(@name_of(it)), Text(@name_of(it).name)))
}

// Returns the tests that it misses too, if it's only dependable.
fn judgment_of(seasons: [Season], names: [Called]) -> (Judgment, List<Hurdle>) {
  outcomes = seasons.flat_map(season => season.outcomes_under(names))
  hard = outcomes.filter(it => it.is_hard)
  growers = count_growers(hard.map(it => it.land))
  seasons_ahead =
    seasons.count(season => total_lead(season.outcomes_under(names).filter(it => it.is_hard)) > 0.0)
  var assessment = assessment_of(outcomes), missed = List<Hurdle>()
  if assessment.verdict == :dependable {
    if hard.size < 6 { missed.push(:fields) }
    if growers < 3 { missed.push(:growers) }
    if seasons_ahead < 2 { missed.push(:seasons) }
    if total_lead(hard) < F64(hard.size) { missed.push(:lead) }
    if missed.is_empty() { assessment.verdict = :proven }
  }

  (Judgment { assessment, growers, seasons_ahead }, missed)
}

fn total_lead(outcomes: [Outcome]) -> F64 {
  outcomes.sum(it => F64(it.rating) - F64(it.first + it.second) / 2.0)
}

// ## Taking steps

data Model { clients: List<TestClient>, seasons: List<Season> = [] }

// Drawn steps alone would seldom fill three hard fields, so both seasons begin nearly full.
fn Model.rated_at_random(seed: u64) -> Model {
  var dice = random.new(seed)
  var model = Model { clients: [joined("ann"), joined("bo"), signed_in("admin")] }
  for crop in Crop.all {
    plan = Plan { crop: crop.name, year: 2027, hard_below: if crop is :oats { 5 } else { 6 } }
    trial = start_trial(plan)
    variety_ids = ["Cara", "Desiree", "Orla", "Sarpo"].map(name => variety_named(trial, name))
    var season = Season { trial, plan, variety_ids }
    for land in Land.all {
      grower = model.client(land.grower)
      season.act(grower, :delete_or_add(land))
      for variety in Variety.all {
        rating = Rating.of(dice.below(10)) else continue
        season.act(grower, :rate(land, variety, rating))
      }
    }

    model.seasons.push(season)
  }

  model
}

// Orla tends to be a little ahead, so that it's often near being proven.
fn Model.add_year(
  edit self,
  edit dice: random.Rng,
  plan: Plan,
  pair: Pair,
  lists_sarpo: Bool = true,
  called: (Called, Called) = (:orla, :sarpo),
) {
  trial = start_trial(plan, (Name(pair.first), Name(pair.second)))
  names = [pair.first, pair.second, called.0.text, called.1.text]
  listed = names[..if lists_sarpo { 4 } else { 3 }].map(name => variety_named(trial, name))
  var season = Season { trial, plan, variety_ids: listed, pair, called }
  for land in Land.all {
    if dice.below(3) == 0 { continue }
    grower = @client(land.grower)
    season.act(grower, :delete_or_add(land))
    for variety in Variety.all[..season.variety_ids.size] {
      rating = Rating.of(dice.below(5) + (if variety is :orla { 3 } else { 2 })) else continue
      if dice.below(10) > 0 { season.act(grower, :rate(land, variety, rating)) }
    }

    if dice.below(10) == 0 {
      season.act(@client(:adviser), :set_aside_or_bring_back(land))
    }
  }

  @seasons.push(season)
}

fn Model.close_last(edit self) {
  edit season = @seasons[@seasons.size - 1]
  close_trial(season.trial)
  season.is_closed = true
}

fn Model.client(self, person: Person) -> TestClient { @clients[Int(person)] }

fn Model.close(edit self, crop: Crop) {
  close_trial(@seasons[Int(crop)].trial)
  @seasons[Int(crop)].is_closed = true
}

fn Model.take_step(edit self, step: Step) {
  action = @seasons[Int(step.crop)].possible(step.action)
  rightful = who_may(action)
  (meddler, client) = (@client(step.meddler), @client(rightful))
  edit season = @seasons[Int(step.crop)]
  if season.is_closed {
    expect season.act(client, action) fails e and e.message.contains("has been closed")
  } else {
    is_for_anyone = action is :delete_or_add(land) and not season.fields.has(land)
    if step.meddler != rightful and not is_for_anyone {
      expect season.act(meddler, action) fails e and e.message == refusal(step.meddler, action)
    }

    season.act(client, action)
  }

  @compare(:adviser)
}

fn who_may(action: Action) -> Person {
  match action {
    :rate(land, _, _) | :clear(land, _) | :delete_or_add(land) => land.grower
    :set_aside_or_bring_back(_) | :move_line(_) | :give_former_name(_) => :adviser
  }
}

fn refusal(meddler: Person, action: Action) -> Str {
  match action {
    :set_aside_or_bring_back(_) | :move_line(_) | :give_former_name(_) =>
      "Only an adviser can do that."
    _ if meddler == :adviser => "Only its grower can change a field."
    else => "There's no such field. It may have been deleted."
  }
}

// An action on a field that was deleted adds it again instead, and Orla isn't formerly Orla.
fn Season.possible(self, action: Action) -> Action {
  match action {
    :rate(land, _, _) | :clear(land, _) | :set_aside_or_bring_back(land) if not @fields.has(land) =>
      :delete_or_add(land)
    :give_former_name(some(:orla)) => :give_former_name(:sarpo)
    else => action
  }
}

// Each case calls the server first, so a refusal leaves the model as it was.
fn Season.act(edit self, client: TestClient, action: Action) {
  match action {
    :rate(land, variety, rating) => {
      client.send(Server.fields.rate(@plot(land, variety), rating))
      @fields[land].ratings[variety] = rating
    }
    :clear(land, variety) => {
      client.send(Server.fields.rate(@plot(land, variety), none))
      _ = @fields[land].ratings.swap_remove(variety)
    }
    :delete_or_add(land) if @fields.has(land) => {
      client.send(Server.fields.remove(@trial.id, Seen.of(@shown(land, land.grower))))
      _ = @fields.swap_remove(land)
    }
    :delete_or_add(land) => {
      id = add_field(@trial, client, land.name)
      @fields[land] = Field {
        id,
        grower_id: id_of(@trial.adviser, land.grower.called.lower_ascii()),
      }
    }
    :set_aside_or_bring_back(land) if @fields[land].is_set_aside => {
      client.send(Server.oversight.bring_back(@trial.id, Seen.of(@shown(land, :adviser))))
      @fields[land].is_set_aside = false
    }
    :set_aside_or_bring_back(land) => {
      client.send(Server.oversight.set_aside(@trial.id, Seen.of(@shown(land, :adviser)), "Deer"))
      @fields[land].is_set_aside = true
    }
    :move_line(hard_below) => {
      moved = Plan { ..@plan, hard_below }
      _ = client.send(Server.seasons.change(@trial.id, Edit.of(@plan, moved)))
      @plan = moved
    }
    :give_former_name(former) => @give_former_name(client, :orla, former)
  }
}

fn Season.give_former_name(edit self, client: TestClient, variety: Variety, former: Called?) {
  typed = former.map(it => Name(it.name))
  call_formerly(Trial { ..@trial, adviser: client }, @name_of(variety).text, typed)
  if former is some(name) {
    @former_names[variety] = name
  } else {
    _ = @former_names.swap_remove(variety)
  }
}

fn Season.plot(self, land: Land, variety: Variety) -> Plot {
  Plot { season_id: @trial.id, field_id: @fields[land].id, variety_id: @id_of(variety) }
}

// ## Comparing

fn Model.compare(self, person: Person) {
  client = @client(person)
  for season in @seasons {
    season.compare_card(client, person)
    season.compare_fields(client, person)
    @compare_record(client, season, none)
    if person == :adviser or season.is_closed {
      season.compare_overview(client)
      for variety in [Variety.orla, :sarpo] { season.compare_report(client, person, variety) }
    } else {
      report = Server.variety_report.one(season.trial.id, season.id_of(:orla))
      expect client.send(report) fails e and e.kind is :forbidden
      expect client.send(Server.results.overview(season.trial.id)) fails e and e.kind is :forbidden
    }
  }
}

// What a grower and an adviser are sent of the list of records, and of the first season's.
fn Model.record_replies(self) -> List<Text> {
  [Person.ann, :adviser].flat_map(person => {
    client = @client(person)
    replies: List<Text> = [
      client.post_call(Server.records.list()).body,
      client.post_call(Server.records.one(@seasons[0].trial.id, none, none)).body,
    ]
    replies
  })
}

fn Model.compare_record(self, client: TestClient, leading: Season, chosen: (Int, Int)?) {
  asking = Server.records.one(leading.trial.id, chosen.map(it => it.0), chosen.map(it => it.1))
  if not leading.is_closed {
    expect client.send(asking) fails e and e.kind is :not_found
    return
  }

  (record, used) = (client.send(asking), @in_record(leading, chosen))
  left_out = @closed_of_crop(leading).filter(it => (it.pair == :other) != (leading.pair == :other))
  expect record.seasons.map(it => it.id) == used.map(it => it.trial.id)
  expect record.left_out.map(it => it.id) == left_out.map(it => it.trial.id)
  counted = used.flat_map(season => season.outcomes(:cara))
  expect record.totals.progress == Progress {
    hard: counted.count(it => it.is_hard),
    kind: counted.count(it => not it.is_hard),
    uncounted: used.sum(season => season.fields.size) - counted.size,
    growers: count_growers(counted.map(it => it.land)),
  }

  varieties = names_of_each_variety(used)
  expect record.totals.varieties.size == varieties.size
  for names in varieties {
    rows = used.flat_map(
      season => season.rows_under(names, used).map(
        it => (
          season.trial.id,
          season.id_of(it),
          Text(season.name_of(it).text),
          assessment_of(season.outcomes(it)),
        )
      )
    )
    shown = record.totals.varieties.filter(it => it.name == rows[0].2)
    expect shown.size == 1
    found = shown[0]
    expect found.name_key == found.name.lower_ascii()
    expect found.family.sorted() == names.map(it => Text(it.name)).sorted()
    expect (found.judgment, found.judgment.missed()) == judgment_of(used, names)
    expect found.by_season.map(it => (it.season_id, it.variety_id, it.name, it.assessment)) == rows
  }
}

fn Season.compare_card(self, client: TestClient, person: Person) {
  cards = client.send(Server.seasons.list()).filter(it => it.id == @trial.id)
  expect cards.map(it => (it.own_fields, it.unfinished))
    == [(@fields.keys().count(land => land.grower == person), @left_to_gain(person))]
}

fn Season.compare_fields(self, client: TestClient, person: Person) {
  oldest_first = @fields.keys().map(land => @shown(land, person)).sorted_by(it => it.id)
  expect client.send(Server.fields.mine(@trial.id)) == oldest_first.filter(it => it.is_mine)
  if person == :adviser {
    expect client.send(Server.oversight.all_fields(@trial.id)) == oldest_first
  }
}

fn Season.compare_overview(self, client: TestClient) {
  overview = client.send(Server.results.overview(@trial.id))
  expect overview.progress == @progress()

  // The best in hard fields comes first, and a tie goes by name.
  ranked = [Variety.orla, :sarpo]
    .map(variety => (@id_of(variety), assessment_of(@outcomes(variety))))
    .sorted_by(((_, found)) => {
      Tally { fields, points, standard_points, .. } = found.hard

      // 840 is a multiple of every count of fields, so nothing is rounded.
      (fields == 0, 840 * (standard_points - 2 * points) / max(fields, 1))
    })

  expect overview.varieties.map(it => (it.id, it.assessment)) == ranked
}

fn Season.compare_report(self, client: TestClient, person: Person, variety: Variety) {
  report = client.send(Server.variety_report.one(@trial.id, @id_of(variety)))
  outcomes = @outcomes(variety)
  expect report.assessment == assessment_of(outcomes)
  expect report.hard_field_growers
    == count_growers(outcomes.filter(it => it.is_hard).map(it => it.land))

  shown = report.findings.map(it => {
    yardstick = it.comparison.yardstick
    (
      Int(it.comparison.rating),
      Int(yardstick.first),
      Int(yardstick.second),
      Text(it.source?.name else ""),
    )
  })

  expected = outcomes.map(it => {
    is_named = person == :adviser or it.land.grower == person
    (it.rating, it.first, it.second, Text(if is_named { it.land.name } else { "" }))
  })

  expect shown.sorted() == expected.sorted()
}
