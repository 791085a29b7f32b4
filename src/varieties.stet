// The varieties on trial in a season, including its two standards.
import unicode
import server/backend { User }
import ../share/trial { Name, Note }
import ./access
import ./state { State, Variety }

pub data Details { name: Name, note: Note = "" }
pub data ListedVariety { key id: Text, details: Details, is_standard: Bool }

fn Details.new(saved: Variety) -> Details { Details { name: saved.name, note: saved.note } }

export query list(user: User, db: State, season_id: Text) -> List<ListedVariety> {
  _ = access.season(db, user, season_id)
  in_season(db, season_id)
}

// The standards come first, and then the rest by name.
pub fn in_season(db: State, season_id: Str) -> List<ListedVariety> {
  listed = db.varieties.all().under(season_id).map(row => {
    (_, id) = row.key()
    ListedVariety { id, details: Details(row.value()), is_standard: db.is_standard(season_id, id) }
  })

  listed.sorted_by(variety => (not variety.is_standard, unicode.name_key(variety.details.name)))
}

pub fn name_of(db: State, season_id: Str, id: Str) -> Text {
  db.varieties.get((season_id, id))?.name else panic("only a listed variety is named")
}
