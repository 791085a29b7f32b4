// What advisers do with other people's fields.
import calls { Seen }
import server/backend { User }
import server/private_rows { Private }
import ../share/trial { Reason }
import ./access
import ./fields { ShownField }
import ./saved_rows
import ./state { State }

export query all_fields(user: User, db: State, season_id: Text) -> List<ShownField> {
  access.all_field_ids(db, user, season_id).map(id => fields.shown(db, user, season_id, id))
}

// An adviser can't change a grower's ratings, so this is how an unfair comparison is kept out of
// the results.
export mutation set_aside(
  user: User,
  edit db: State,
  season_id: Text,
  seen: Seen<ShownField>,
  reason: Reason,
) {
  spec chosen = (season_id, seen.value.id)
  claim if succeeds {
    saved_rows.inside(db.set_aside.row(chosen)) == reason
      and db.set_aside.differs_only_at(old db.set_aside, chosen)
  }

  grower_id = field_to_decide(db, user, season_id, seen).grower_id
  db.set_aside.put((season_id, seen.value.id), Private(grower_id, reason))
}

export mutation bring_back(user: User, edit db: State, season_id: Text, seen: Seen<ShownField>) {
  spec chosen = (season_id, seen.value.id)
  claim if succeeds {
    not db.set_aside.has(chosen) and db.set_aside.differs_only_at(old db.set_aside, chosen)
  }

  _ = field_to_decide(db, user, season_id, seen)
  db.set_aside.remove((season_id, seen.value.id))
}

fn field_to_decide(
  db: State,
  user: User,
  season_id: Str,
  seen: Seen<ShownField>,
) -> access.VisibleField {
  _ = access.season_to_run(db, user, season_id)
  seen.check_unchanged(fields.shown(db, user, season_id, seen.value.id))
  access.field(db, user, season_id, seen.value.id)
}
