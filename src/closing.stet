// The end of a season. It's closed, or deleted if it was started by mistake.
import calls { Seen }
import server/backend { Tx, User }
import ../share/trial { Plan }
import ./access
import ./results { Progress }
import ./saved_rows
import ./state { State }
import ./varieties { ListedVariety }

// What an adviser looks at before closing a season.
pub data Preview { plan: Plan, progress: Progress }

export query preview(user: User, db: State, season_id: Text) -> Preview {
  claim if succeeds {
    saved_rows.is_progress(db, season_id, access.entries(db, user, season_id), result.progress)
  }

  access.check_adviser(user)
  season = access.season(db, user, season_id)
  entries = access.entries(db, user, season_id)
  proof saved_rows.progress_is_as_saved(db, season_id, season, entries)
  Preview { plan: season.plan, progress: Progress(season, entries) }
}

export mutation close(
  user: User,
  edit db: State,
  edit tx: Tx,
  season_id: Text,
  seen: Seen<Preview>,
) {
  // It closes just that season, with the line where the adviser saw it.
  claim if succeeds {
    db.seasons.row(season_id) is some(closed)
      and closed.closed_at is not none
      and closed.plan == seen.value.plan
      and db.seasons.differs_only_at(old db.seasons, season_id)
  }

  var season = access.season_to_run(db, user, season_id)
  seen.check_unchanged(preview(user, db, season_id))
  season.closed_at = tx.now
  db.seasons.put(season_id, season)
}

// All that goes when a season is deleted, since it can't have any fields.
pub data Contents { plan: Plan, varieties: List<ListedVariety> }

export mutation delete(user: User, edit db: State, season_id: Text, seen: Seen<Contents>) {
  season = access.season_to_run(db, user, season_id)
  seen.check_unchanged(Contents {
    plan: season.plan,
    varieties: varieties.in_season(db, season_id),
  })

  if db.fields.count_under(season_id) > 0 {
    fail calls.invalid("Growers have added fields to this season, so it can't be deleted.")
  }

  for (_, id) in db.varieties.keys_in(:under(season_id)) {
    varieties.take_off_list(edit db, season_id, id)
  }

  db.seasons.remove(season_id)
}
