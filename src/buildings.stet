// Adding a building, and listing a caretaker's.
import calls
import unicode
import server/backend { Tx, User }
import server/private_rows { Private }
import ./access
import ./state { State }

pub type Details = state.Details

pub data Listed { key id: Text, details: Details }

export query mine(user: User, db: State) -> List<Listed> {
  access.own_buildings(db, user)
    .map(permit => Listed { id: permit.id, details: permit.building.details })
}

export mutation add(user: User, edit db: State, edit tx: Tx, details: Details) -> Text {
  name = unicode.name_key(details.name)
  if access.own_buildings(db, user)
      .any(own => unicode.name_key(own.building.details.name) == name) {
    fail calls.invalid("You already have a building with that name.", field: "name")
  }

  id = tx.new_id()
  db.buildings.insert(id, Private(user.id, state.Building { details }))
  id
}
