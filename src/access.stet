// Who may see and do what. Queries and mutations get their rows from these functions, and don't
// test the user themselves.
import calls
import server/backend { User }
import ./roles

pub fn check_adviser(user: User) {
  claim succeeds == roles.is_adviser(user.role)

  if not roles.is_adviser(user.role) { fail calls.forbidden("Only an adviser can do that.") }
}
