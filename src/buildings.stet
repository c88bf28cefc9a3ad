// Adding a building, and listing those that a user may see.
import calls
import unicode
import server/backend { Now, Tx, User }
import server/private_rows { Private }
import ./access
import ./state { State }
import ./summary
import ./summary { Summary }

pub type Details = state.Details

// The order is by name, so that a new reading doesn't move the cards about.
export query list(user: User, db: State, now: Now) -> List<Summary> {
  found = access.visible_buildings(db, user).map(permit => summary.of(db, user, permit, now))
  found.sorted_by(it => unicode.name_key(it.details.name))
}

export mutation add(user: User, edit db: State, edit tx: Tx, details: Details) -> Text {
  access.check_may_add_building(user)
  name = unicode.name_key(details.name)
  if access.visible_buildings(db, user)
      .any(own => unicode.name_key(own.building.details.name) == name) {
    fail calls.invalid("You already have a building with that name.", field: "name")
  }

  id = tx.new_id()
  db.buildings.insert(id, Private(user.id, state.Building { details }))
  id
}
