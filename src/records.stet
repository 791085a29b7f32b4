// A record, "Across the years", adds up the closed seasons that have one crop and one pair of
// standards. Nothing about it is saved, and any of its seasons leads to it.
import calls
import server/backend { User }
import ./access
import ./adding_up { Totals }
import ./names
import ./state { State }
import ./varieties

// How many seasons a record opens on.
const usual_seasons = 5

pub data ClosedSeason {
  key id: Text,
  title: Text,
  crop: Text,
  year: Int,
  standard_names: List<Text>,
}

// All of a record's years, with the latest first. The rest is from its latest season.
pub data Outline { key id: Text, crop: Text, standard_names: List<Text>, years: List<Int> }

pub data Years { first: Int, last: Int }

// `seasons` are those in the chosen years. `left_out` are of the same crop with other standards,
// from any year. Both have the latest first.
pub data Record {
  outline: Outline,
  chosen: Years,
  seasons: List<ClosedSeason>,
  left_out: List<ClosedSeason>,
  totals: Totals,
}

// The record with the latest season comes first.
export query list(user: User, db: State) -> List<Outline> {
  var by_lineage = Map<Lineage, List<ClosedSeason>>()
  for season in closed_seasons(db, user) {
    by_lineage.get_or_insert(Lineage(season), []).push(season)
  }

  by_lineage.values().map(seasons => Outline(seasons))
}

export query one(user: User, db: State, season_id: Text, first: Int?, last: Int?) -> Record {
  closed = closed_seasons(db, user)
  leading = closed.first_where(season => season.id == season_id)
    else fail calls.not_found("There's no such closed season.")
  lineage = Lineage(leading)
  of_crop = closed.filter(season => Lineage(season).crop == lineage.crop)
  members = of_crop.filter(season => Lineage(season) == lineage)
  outline = Outline(members)
  chosen = choose_years(outline.years, first, last)
  seasons = members.filter(season => chosen.first <= season.year <= chosen.last)
  Record {
    outline,
    chosen,
    seasons,
    left_out: of_crop.filter(season => Lineage(season) != lineage),
    totals: adding_up.add_up(seasons.map(season => adding_up.part_of(db, user, season.id))),
  }
}

// The latest year comes first.
fn closed_seasons(db: State, user: User) -> List<ClosedSeason> {
  access.closed_season_ids(db, user)
    .map(id => closed_season(db, user, id))
    .sorted_by(season => (-season.year, names.key(season.crop)))
}

fn closed_season(db: State, user: User, id: Str) -> ClosedSeason {
  season = access.season(db, user, id)
  standard_names = [season.standards.first, season.standards.second].map(
    variety_id => varieties.name_of(db, id, variety_id)
  )
  ClosedSeason {
    id,
    title: season.plan.title(),
    crop: season.plan.crop,
    year: season.plan.year,
    standard_names,
  }
}

// What the seasons of one record have in common, as the keys of their names.
data Lineage { crop: Text, standards: (Text, Text) }

fn Lineage.new(season: ClosedSeason) -> Lineage {
  (one, other) = (names.key(season.standard_names[0]), names.key(season.standard_names[1]))
  Lineage {
    crop: names.key(season.crop),
    standards: if one < other { (one, other) } else { (other, one) },
  }
}

fn Outline.new(latest_first: [ClosedSeason]) -> Outline {
  ClosedSeason { id, crop, standard_names, .. } = latest_first[0]
  Outline { id, crop, standard_names, years: latest_first.map(season => season.year) }
}

// Fills in whichever year the reader hasn't chosen.
fn choose_years(latest_first: [Int], first: Int?, last: Int?) -> Years {
  until = last else latest_first[0]
  earlier = latest_first.filter(year => year <= until)
  usual_first = earlier[..min(usual_seasons, earlier.size)].last() else until
  Years { first: first else usual_first, last: until }
}
