// What the server saves, and the rules that it follows. Rows are held in memory, and each change is
// synced to a log on disk before the reply is sent.
import server/members
import server/saved_state
import server/store
import ../share/trial { Name, Note, Plan, Standards }
import ./roles { Role }

// A form shows the message that follows each `where`.
pub type UserName = Text
  where not it.is_blank() and it.char_count() <= 100, "Enter a name of up to 100 characters."

pub data Season { plan: Plan, standards: Standards }
pub data Variety { name: Name, note: Note = "" }

pub type State {
  // By user id. Show these to others, and not email addresses.
  pub names: store.Table<Text, UserName> = store.Table(),
  pub seasons: store.Table<Text, Season> = store.Table(),

  // By season and id.
  pub varieties: store.Table<(Text, Text), Variety> = store.Table(),
}

pub State is store.Tables

pub fn State.is_standard(self, season_id: Str, variety_id: Str) -> Bool {
  @seasons.get(season_id) is some(season) and season.standards.has(variety_id)
}

pub const database = saved_state.Database<State>.new()

// Users sign in with an email address that they've shown is theirs. Their session is in a cookie.
pub const store_options: saved_state.Options = saved_state.Options {
  members: members.Options {
    token_transport: :cookie,
    names: :confirmed_emails,
    // So that an admin who leaves can be removed by another. Any admin can then demote or disable
    // the rest, so say that in your README.
    top_role: Role.admin.rank(),
  },
}

pub State is saved_state.Stored {
  keeps_members = true
  keeps_jobs = true
  staff_role = Role.adviser.rank()  // The lowest rank for an export that takes `Staff`.

  // This runs after every change, whichever mutation, job or sign-up made it. If a rule is broken,
  // nothing is saved. `stet prove` shows that no mutation breaks one that says `keeps_rule`.
  fn rules(before: State, after: State, edit tx: saved_state.Tx) {
    State { names, seasons, varieties } = after
    is_adviser = roles.is_adviser(tx.role)

    only_own_name = names.all_changes(before.names, (member_id, _, _) => member_id == tx.user_id)
    tx.guard_rule("only an adviser sets someone else's name", only_own_name or is_adviser)

    only_advisers = seasons.all_changes(before.seasons, (_, _, _) => is_adviser)
      and varieties.all_changes(before.varieties, (_, _, _) => is_adviser)
    kept_only_advisers = tx.keeps_rule("only an adviser runs a season", only_advisers)
    proved require kept_only_advisers

    same_standards = seasons.all_changes(before.seasons, (_, was, now) => {
      was is none or now is none or was?.standards == now?.standards
    })

    kept_same_standards = tx.keeps_rule("a season's standards are never swapped", same_standards)
    proved require kept_same_standards
  }

  // These are about how rows agree. A release also tests them on the rows that it starts with.
  fn invariants(before: State, after: State, edit checks: saved_state.Checks) {
    State { seasons, varieties, .. } = after

    standards_listed = seasons.all_changes(before.seasons, (id, was, now) => {
      season = now else return true
      was is not none
        or (varieties.has((id, season.standards.first))
          and varieties.has((id, season.standards.second)))
    })
      and varieties.all_changes(before.varieties, ((season_id, id), _, now) => {
        now is not none or not after.is_standard(season_id, id)
      })

    kept_standards_listed =
      checks.keeps_rule("a season's standards are on its list", standards_listed)
    proved require kept_standards_listed
  }
}
