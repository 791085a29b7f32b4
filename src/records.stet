// A record, "Across the years", adds up the closed seasons that have one crop and one pair of
// standards. Nothing about it is saved, and any of its seasons leads to it.
import calls
import server/backend { User }
import ../share/names
import ./access
import ./adding_up { Totals }
import ./saved_rows
import ./season_part { Part }
import ./state { State }
import ./varieties

// How many seasons a record opens on.
const usual_seasons = 5

// What the seasons of one record have in common, as the keys of their names.
pub data Lineage { crop: Text, standards: (Text, Text) }

pub data ClosedSeason {
  key id: Text,
  title: Text,
  crop: Text,
  year: Int,
  standard_names: List<Text>,
  lineage: Lineage,
}

// All of a record's years, with the latest first. The rest is from its latest season.
pub data Outline { key id: Text, crop: Text, standard_names: List<Text>, years: List<Int> }

pub data Years { first: Int, last: Int }

// `seasons` are those in the chosen years. `left_out` are of the same crop with other standards,
// from any year. Both have the latest first.
pub data Record {
  outline: Outline,
  chosen: Years,
  seasons: List<ClosedSeason>,
  left_out: List<ClosedSeason>,
  totals: Totals,
}

// The record with the latest season comes first.
export query list(user: User, db: State) -> List<Outline> {
  var by_lineage = Map<Lineage, List<ClosedSeason>>()
  for season in closed_seasons(db, user) {
    by_lineage.get_or_insert(season.lineage, []).push(season)
  }

  by_lineage.values().map(seasons => Outline(seasons))
}

export query one(user: User, db: State, season_id: Text, first: Int?, last: Int?) -> Record {
  claim succeeds == saved_rows.is_closed(db, season_id)
  claim if succeeds {
    (first else result.chosen.first) == result.chosen.first
      and (last else result.chosen.last) == result.chosen.last
  }

  // It has each of the record's seasons in those years exactly once, latest first, and no other.
  claim if succeeds { are_latest_first(db, result.seasons) }
  claim every id: Text {
    if succeeds {
      has_id(result.seasons, id)
        == (saved_rows.is_closed_of_crop(db, season_id, id)
          and saved_rows.have_same_standards(db, season_id, id)
          and saved_rows.is_in_years(db, id, result.chosen.first, result.chosen.last))
    }
  }

  claim every id: Text {
    if succeeds {
      has_id(result.left_out, id)
        == (saved_rows.is_closed_of_crop(db, season_id, id)
          and not saved_rows.have_same_standards(db, season_id, id))
    }
  }

  // `part_of` and `totals_of` have claims of their own, which say what each figure is.
  claim if succeeds {
    result.totals == adding_up.totals_of(parts_of(db, user, result.seasons))
  }

  Kin { members, left_out } = kin_of(db, user, season_id)
  outline = Outline(members)
  chosen = choose_years(outline.years, first, last)
  seasons = in_years(db, members, chosen)
  totals = adding_up.totals_of(parts_of(db, user, seasons))
  Record { outline, chosen, seasons, left_out, totals }
}

fn parts_of(db: State, user: User, seasons: [ClosedSeason]) -> List<Part> {
  proved require every season in seasons { saved_rows.is_closed(db, season.id) }
  claim succeeds and result.size == seasons.size
  claim succeeds and every at, season in seasons {
    saved_rows.is_part(db, season.id, access.entries(db, user, season.id), result[at])
  }

  seasons.map(season => season_part.part_of(db, user, season.id))
}

fn in_years(db: State, members: [ClosedSeason], chosen: Years) -> List<ClosedSeason> {
  proved require are_latest_first(db, members)
  claim are_latest_first(db, result)
  claim every id: Text {
    has_id(result, id)
      == (has_id(members, id) and saved_rows.is_in_years(db, id, chosen.first, chosen.last))
  }

  members.filter(season => chosen.first <= season.year <= chosen.last)
}

// The closed seasons of one season's crop. `members` are those that have its standards too.
data Kin { members: List<ClosedSeason>, left_out: List<ClosedSeason> }

fn kin_of(db: State, user: User, season_id: Str) -> Kin {
  claim succeeds == saved_rows.is_closed(db, season_id)
  claim if succeeds { are_latest_first(db, result.members) }
  claim every id: Text {
    if succeeds {
      has_id(result.members, id)
        == (saved_rows.is_closed_of_crop(db, season_id, id)
          and saved_rows.have_same_standards(db, season_id, id))
    }
  }

  claim every id: Text {
    if succeeds {
      has_id(result.left_out, id)
        == (saved_rows.is_closed_of_crop(db, season_id, id)
          and not saved_rows.have_same_standards(db, season_id, id))
    }
  }

  closed = closed_seasons(db, user)
  leading = closed.first_where(season => season.id == season_id)
    else fail calls.not_found("There's no such closed season.")
  lineage = leading.lineage
  prove every season in closed {
    (season.lineage.crop == lineage.crop) == saved_rows.is_closed_of_crop(db, season_id, season.id)
      and (season.lineage.standards == lineage.standards)
        == saved_rows.have_same_standards(db, season_id, season.id)
  }

  Kin {
    members: closed.filter(season => season.lineage == lineage),
    left_out: closed.filter(
      season => season.lineage.crop == lineage.crop and season.lineage != lineage
    ),
  }
}

// The latest year comes first.
fn closed_seasons(db: State, user: User) -> List<ClosedSeason> {
  claim succeeds and are_latest_first(db, result)
  claim every id: Text {
    succeeds and has_id(result, id) == saved_rows.is_closed(db, id)
  }

  access.closed_season_ids(db, user)
    .map(id => closed_season(db, user, id))
    .sorted_by(season => (-season.year, season.lineage.crop[..]))
}

fn closed_season(db: State, user: User, id: Str) -> ClosedSeason {
  claim succeeds == db.seasons.has(id)
  claim if succeeds { result.id == id and is_as_saved(db, result) }

  season = access.season(db, user, id)
  standard_names = varieties.standard_names(db, id, season.standards)
  ClosedSeason {
    id,
    title: season.plan.title(),
    crop: season.plan.crop,
    year: season.plan.year,
    standard_names,
    lineage: Lineage(season.plan.crop, standard_names[0], standard_names[1]),
  }
}

fn Lineage.new(crop: Str, first_standard: Str, second_standard: Str) -> Lineage {
  (first, second) = (names.key(first_standard), names.key(second_standard))
  Lineage {
    crop: names.key(crop),
    standards: if first < second { (first, second) } else { (second, first) },
  }
}

fn Outline.new(latest_first: [ClosedSeason]) -> Outline {
  ClosedSeason { id, crop, standard_names, .. } = latest_first[0]
  Outline { id, crop, standard_names, years: latest_first.map(season => season.year) }
}

// Fills in whichever year the reader hasn't chosen.
fn choose_years(latest_first: [Int], first: Int?, last: Int?) -> Years {
  until = last else latest_first[0]
  earlier = latest_first.filter(year => year <= until)
  usual_first = earlier[..min(usual_seasons, earlier.size)].last() else until
  Years { first: first else usual_first, last: until }
}

// ## For the claims

spec fn has_id(seasons: [ClosedSeason], id: Str) -> Bool {
  any season in seasons { season.id == id }
}

spec fn are_latest_first(db: State, seasons: [ClosedSeason]) -> Bool {
  seasons.all_distinct(season => season.id)
    and (every season in seasons { is_as_saved(db, season) })
    and every later in 0..seasons.size {
      every earlier in later..seasons.size { seasons[later].year >= seasons[earlier].year }
    }
}

spec fn is_as_saved(db: State, shown: ClosedSeason) -> Bool {
  db.seasons.row(shown.id) is some(saved)
    and shown.lineage.crop == names.key(saved.plan.crop)
    and shown.year == saved.plan.year
    and saved_rows.standard_keys(db, shown.id) is some((first, second))
    and shown.lineage.standards == if first < second { (first, second) } else { (second, first) }
}
