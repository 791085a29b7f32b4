// Who may see and do what. Queries and mutations get their rows from these functions, and don't
// test the user themselves.
import calls
import server/backend { User }
import ./roles
import ./state { Season, State, Variety }

pub fn check_adviser(user: User) {
  claim succeeds == roles.is_adviser(user.role)

  if not roles.is_adviser(user.role) { fail calls.forbidden("Only an adviser can do that.") }
}

// ## Seasons

// Everyone who is signed in may see a season and its varieties.
pub fn season(db: State, _user: User, id: Str) -> Season {
  db.seasons.get(id) else fail calls.not_found("There's no such season.")
}

pub fn may_run(user: User, _season: Season) -> Bool { roles.is_adviser(user.role) }

pub fn season_to_run(db: State, user: User, id: Str) -> Season {
  check_adviser(user)
  season(db, user, id)
}

pub fn variety(db: State, _user: User, season_id: Str, id: Str) -> Variety {
  db.varieties.get((season_id, id))
    else fail calls.not_found("That variety isn't on this season's list.")
}
