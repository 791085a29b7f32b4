// What advisers do with other people's fields.
import server/backend { User }
import ./access
import ./fields { ShownField }
import ./state { State }

export query all_fields(user: User, db: State, season_id: Text) -> List<ShownField> {
  access.all_field_ids(db, user, season_id).map(id => fields.shown(db, user, season_id, id))
}
