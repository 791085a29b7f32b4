// What the server saves, and the rules that it follows. Rows are held in memory, and each change is
// synced to a log on disk before the reply is sent.
import server/members
import server/private_rows { Private }
import server/saved_state
import server/store
import ../share/scoring { Rating }
import ../share/tap_order { TapTimes }
import ../share/trial { Name, Note, Plan, Reason, Soil, Standards }
import ./roles { Role }

// A form shows the message that follows each `where`.
pub type UserName = Text
  where not it.is_blank() and it.char_count() <= 100, "Enter a name of up to 100 characters."

pub data Season { plan: Plan, standards: Standards, closed_at: Moment? = none }
pub data Variety { name: Name, note: Note = "", former_name: Name? = none }

pub data Field { name: Name, soil: Soil = :unknown, note: Note = "" }

// A grower's fields are found by their season and the grower's id.
pub data FieldIndexes { grower: store.Index<(Text, Text)> }

pub FieldIndexes is store.Indexes<(Text, Text), Private<Field>> {
  fn add_keys(edit self, key: (Text, Text), field: Private<Field>) {
    @grower.add((key.0, field.owner))
  }
}

// A rating's season, field and variety.
pub type RatingKey = (Text, Text, Text)

// A variety's ratings are found by its season and its id.
pub data RatingIndexes { variety: store.Index<(Text, Text)> }

pub RatingIndexes is store.Indexes<RatingKey, Private<Rating>> {
  fn add_keys(edit self, key: RatingKey, _rating: Private<Rating>) { @variety.add((key.0, key.2)) }
}

pub type State {
  // By user id. Show these to others, and not email addresses.
  pub names: store.Table<Text, UserName> = store.Table(),
  pub seasons: store.Table<Text, Season> = store.Table(),

  // By season and id.
  pub varieties: store.Table<(Text, Text), Variety> = store.Table(),

  // By season and id. Nobody wants their neighbors to know which of their land is poor, so a field
  // is private to its grower.
  pub fields: store.Table<(Text, Text), Private<Field>, store.InMemory, FieldIndexes> =
    store.Table(),
  pub ratings: store.Table<RatingKey, Private<Rating>, store.InMemory, RatingIndexes> =
    store.Table(),

  // These have the field's key and its owner. A rating that's been cleared still has a time.
  pub tap_times: store.Table<(Text, Text), Private<TapTimes>> = store.Table(),

  // Why an adviser has left a field out of the results. It has the field's key and its owner.
  pub set_aside: store.Table<(Text, Text), Private<Reason>> = store.Table(),
}

pub State is store.Tables

// The rules and the mutations both call the next three, so each has a claim that would notice a
// mistake in it.
pub fn State.is_closed(self, season_id: Str) -> Bool {
  claim result == (@seasons.get(season_id) is some(season) and season.closed_at is not none)

  @seasons.get(season_id)?.closed_at is not none
}

pub fn State.is_standard(self, season_id: Str, variety_id: Str) -> Bool {
  claim result
    == (@seasons.get(season_id)?.standards is some(ids)
      and (ids.first == variety_id or ids.second == variety_id))

  @seasons.get(season_id) is some(season) and season.standards.has(variety_id)
}

pub fn State.is_rated(self, season_id: Str, variety_id: Str) -> Bool {
  claim every field_id: Text {
    if @ratings.has((season_id, field_id, variety_id)) { result }
  }

  @ratings.count_by(it => it.variety, (season_id, variety_id)) > 0
}

pub const database = saved_state.Database<State>.new()

// Users sign in with an email address that they've shown is theirs. Their session is in a cookie.
pub const store_options: saved_state.Options = saved_state.Options {
  members: members.Options {
    token_transport: :cookie,
    names: :confirmed_emails,
    // So that an admin who leaves can be removed by another. Any admin can then demote or disable
    // the rest.
    top_role: Role.admin.rank(),
  },
}

pub State is saved_state.Stored {
  keeps_members = true
  keeps_jobs = true
  staff_role = Role.adviser.rank()  // The lowest rank for an export that takes `Staff`.

  // This runs after every change, whichever mutation, job or sign-up made it. If a rule is broken,
  // nothing is saved. `stet prove` shows that no mutation breaks one that says `keeps_rule`.
  fn rules(before: State, after: State, edit tx: saved_state.Tx) {
    State { names, seasons, varieties, fields, ratings, tap_times, set_aside } = after
    is_adviser = roles.is_adviser(tx.role)

    only_own_name = names.all_changes(before.names, (member_id, _, _) => member_id == tx.user_id)
    tx.guard_rule("only an adviser sets someone else's name", only_own_name or is_adviser)

    only_advisers = seasons.all_changes(before.seasons, (_, _, _) => is_adviser)
      and varieties.all_changes(before.varieties, (_, _, _) => is_adviser)
    kept_only_advisers = tx.keeps_rule("only an adviser runs a season", only_advisers)
    proved require kept_only_advisers

    // The reason goes when a grower deletes the field.
    advisers_set_aside = set_aside.all_changes(before.set_aside, (key, _, now) => {
      is_adviser or (now is none and not fields.has(key))
    })

    kept_advisers_set_aside =
      tx.keeps_rule("only an adviser sets a field aside or brings it back", advisers_set_aside)
    proved require kept_advisers_set_aside

    only_own = fields.all_old_rows(before.fields, field => field.owner == tx.user_id)
      and fields.all_new_values(before.fields, field => field.owner, id => id == tx.user_id)
      and ratings.all_old_rows(before.ratings, rating => rating.owner == tx.user_id)
      and ratings.all_new_values(before.ratings, rating => rating.owner, id => id == tx.user_id)
      and tap_times.all_old_rows(before.tap_times, times => times.owner == tx.user_id)
      and tap_times.all_new_values(before.tap_times, times => times.owner, id => id == tx.user_id)
    kept_only_own = tx.keeps_rule("only its grower changes a field or a rating", only_own)
    proved require kept_only_own

    only_while_open = seasons.all_old_rows(before.seasons, season => season.closed_at is none)
      and varieties.all_changes(before.varieties, (key, _, _) => not before.is_closed(key.0))
      and fields.all_changes(before.fields, (key, _, _) => not before.is_closed(key.0))
      and ratings.all_changes(before.ratings, (key, _, _) => not before.is_closed(key.0))
      and tap_times.all_changes(before.tap_times, (key, _, _) => not before.is_closed(key.0))
      and set_aside.all_changes(before.set_aside, (key, _, _) => not before.is_closed(key.0))
    kept_only_while_open = tx.keeps_rule("nothing in a closed season changes", only_while_open)
    proved require kept_only_while_open

    same_standards = seasons.all_changes(before.seasons, (_, was, now) => {
      was is none or now is none or was?.standards == now?.standards
    })

    kept_same_standards = tx.keeps_rule("a season's standards are never swapped", same_standards)
    proved require kept_same_standards
  }

  // These are about how rows agree. A release also tests them on the rows that it starts with.
  fn invariants(before: State, after: State, edit checks: saved_state.Checks) {
    State { seasons, varieties, fields, ratings, tap_times, set_aside, .. } = after

    // An edit can't swap a season's standards, so only a new season needs testing.
    standards_listed = seasons.all_changes(before.seasons, (id, was, now) => {
      season = now else return true
      was is not none
        or (varieties.has((id, season.standards.first))
          and varieties.has((id, season.standards.second)))
    })
      and varieties.all_changes(before.varieties, ((season_id, id), _, now) => {
        now is not none or not after.is_standard(season_id, id)
      })

    kept_standards_listed =
      checks.keeps_rule("a season's standards are on its list", standards_listed)
    proved require kept_standards_listed

    in_a_season = fields.all_changes(
      before.fields,
      ((season_id, _), _, now) => now is none or seasons.has(season_id),
    )
      and seasons.all_changes(
        before.seasons,
        (id, _, now) => now is not none or fields.count_under(id) == 0,
      )
    kept_in_a_season = checks.keeps_rule("a field is in a season", in_a_season)
    proved require kept_in_a_season

    in_own_field = ratings.all_changes(before.ratings, ((season_id, field_id, _), _, now) => {
      now is none or fields.get((season_id, field_id))?.owner == now?.owner
    })
      and fields.all_changes(
        before.fields,
        (key, _, now) => now is not none or ratings.count_under(key) == 0,
      )
    kept_in_own_field = checks.keeps_rule("a rating is in its grower's field", in_own_field)
    proved require kept_in_own_field

    timed_in_own_field = tap_times.all_changes(before.tap_times, (key, _, now) => {
      now is none or fields.get(key)?.owner == now?.owner
    })
      and fields.all_changes(
        before.fields,
        (key, _, now) => now is not none or not tap_times.has(key),
      )
    kept_timed_in_own_field =
      checks.keeps_rule("the times of taps are for their grower's field", timed_in_own_field)
    proved require kept_timed_in_own_field

    // Otherwise the field would drop out of the results, and its grower couldn't read why.
    told_to_grower = set_aside.all_changes(before.set_aside, (key, _, now) => {
      now is none or fields.get(key)?.owner == now?.owner
    })
      and fields.all_changes(
        before.fields,
        (key, _, now) => now is not none or not set_aside.has(key),
      )
    kept_told_to_grower =
      checks.keeps_rule("a reason for setting aside is for the field's grower", told_to_grower)
    proved require kept_told_to_grower

    of_listed = ratings.all_changes(before.ratings, ((season_id, _, variety_id), _, now) => {
      now is none or varieties.has((season_id, variety_id))
    })
      and varieties.all_changes(before.varieties, ((season_id, id), _, now) => {
        now is not none or not after.is_rated(season_id, id)
      })

    kept_of_listed = checks.keeps_rule("a rated variety is on the season's list", of_listed)
    proved require kept_of_listed
  }
}
