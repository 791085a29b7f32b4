// The varieties on trial in a season, including its two standards.
import calls { Edit, Seen }
import server/backend { Tx, User }
import ../share/names
import ../share/trial { Name, Note, Standards }
import ./access
import ./state { State, Variety }

pub data Details { name: Name, note: Note = "", former_name: Name? = none }
pub data ListedVariety { key id: Text, details: Details, is_standard: Bool }

fn Details.new(saved: Variety) -> Details {
  Details { name: saved.name, note: saved.note, former_name: saved.former_name }
}

fn Details.is_former_name_its_own(self) -> Bool {
  @former_name is some(former) and names.key(former) == names.key(@name)
}

export query list(user: User, db: State, season_id: Text) -> List<ListedVariety> {
  _ = access.season(db, user, season_id)
  in_season(db, season_id)
}

export mutation add(
  user: User,
  edit db: State,
  edit tx: Tx,
  season_id: Text,
  details: Details,
) -> Text {
  _ = access.season_to_run(db, user, season_id)
  id = tx.new_id()
  save(edit db, season_id, id, details)
  id
}

// Adds those of another season's varieties that aren't listed yet, and returns how many that was.
export mutation copy_list(
  user: User,
  edit db: State,
  edit tx: Tx,
  season_id: Text,
  source_id: Text,
) -> Int {
  _ = access.season_to_run(db, user, season_id)
  var taken = Set.of(in_season(db, season_id).map(variety => names.key(variety.details.name)))
  var added = 0
  for variety in list(user, db, source_id) {
    Details { name, note, former_name } = variety.details
    if not taken.add(names.key(name)) { continue }

    // An earlier release took a former name that differs from its variety's only by an apostrophe.
    is_own = variety.details.is_former_name_its_own()
    copied = Variety { name, note, former_name: if is_own { none } else { former_name } }
    db.varieties.insert((season_id, tx.new_id()), copied)
    added += 1
  }

  added
}

export mutation change(
  user: User,
  edit db: State,
  season_id: Text,
  id: Text,
  details: Edit<Details>,
) -> Details {
  _ = access.season_to_run(db, user, season_id)
  changed = details.over(Details(access.variety(db, user, season_id, id)))
  save(edit db, season_id, id, changed)
  changed
}

export mutation remove(user: User, edit db: State, season_id: Text, id: Text, seen: Seen<Details>) {
  season = access.season_to_run(db, user, season_id)
  saved = access.variety(db, user, season_id, id)
  seen.check_unchanged(Details(saved))
  if season.standards.has(id) {
    fail calls.invalid("{saved.name} is a standard, so it has to stay.")
  }

  take_off_list(edit db, season_id, id)
}

pub fn take_off_list(edit db: State, season_id: Str, id: Str) {
  if db.is_rated(season_id, id) {
    fail calls.invalid("{name_of(db, season_id, id)} has been rated, so it has to stay.")
  }

  db.varieties.remove((season_id, id))
}

fn named(db: State, season_id: Str, name: Str) -> ListedVariety? {
  wanted = names.key(name)
  listed = in_season(db, season_id)
  listed.first_where(variety => names.key(variety.details.name) == wanted)
}

fn save(edit db: State, season_id: Str, id: Str, details: Details) {
  claim if succeeds {
    db.varieties.row((season_id, id))?.former_name == details.former_name
  }

  claim if succeeds and details.former_name is some(former) {
    names.key(former) != names.key(details.name) and not db.is_standard(season_id, id)
  }

  Details { name, note, former_name } = details
  if named(db, season_id, name) is some(other) and other.id != id {
    fail calls.invalid("{other.details.name} is already on the list.", field: "name")
  }

  if former_name is not none and db.is_standard(season_id, id) {
    fail calls.invalid("{name} is a standard, so it can't have a former name.")
  }

  if details.is_former_name_its_own() {
    fail calls.invalid("A former name has to differ from its name.", field: "former_name")
  }

  db.varieties.put((season_id, id), Variety { name, note, former_name })
}

// The standards come first, and then the rest by name.
pub fn in_season(db: State, season_id: Str) -> List<ListedVariety> {
  claim result.all_distinct(variety => variety.id)
  claim every variety in result {
    db.varieties.row((season_id, variety.id))?.name == variety.details.name
      and db.varieties.row((season_id, variety.id))?.former_name == variety.details.former_name
      and variety.is_standard == db.is_standard(season_id, variety.id)
  }

  claim every id: Text {
    if db.varieties.has((season_id, id)) {
      any variety in result { variety.id == id }
    }
  }

  listed = db.varieties.all().under(season_id).to_list().map((((_, id), saved)) => {
    ListedVariety { id, details: Details(saved), is_standard: db.is_standard(season_id, id) }
  })

  listed.sorted_by(variety => (not variety.is_standard, names.key(variety.details.name)))
}

// These are in the order that the season was started with, which may not be that of its list.
pub fn standard_names(db: State, season_id: Str, standards: Standards) -> List<Text> {
  [name_of(db, season_id, standards.first), name_of(db, season_id, standards.second)]
}

fn name_of(db: State, season_id: Str, id: Str) -> Text {
  db.varieties.get((season_id, id))?.name else panic("only a listed variety is named")
}
