// Adding and editing buildings, and listing those that a user may see.
import calls { Edit }
import unicode
import server/backend { Now, Tx, User }
import server/private_rows { Private }
import ./access
import ./state { State }
import ./summary
import ./summary { Summary }

pub type Details = state.Details

// Anyone can join, so this keeps one account from flooding the dispatcher's board.
const max_buildings_each = 50

// The order is by name, so that a new reading doesn't move the cards about.
export query list(user: User, db: State, now: Now) -> List<Summary> {
  claim succeeds and every shown in result {
    access.may_see(db, user, shown.id) and shown.is_true_to(db, now)
  }

  claim succeeds and every id: Text {
    if access.may_see(db, user, id) {
      any shown in result { shown.id == id }
    }
  }

  found = access.visible_buildings(db, user).map(permit => summary.of(db, user, permit, now))
  found.sorted_by(it => unicode.name_key(it.details.name))
}

export query one(user: User, db: State, now: Now, id: Text) -> Summary {
  claim succeeds == access.may_see(db, user, id)
  claim if succeeds { result.id == id and result.is_true_to(db, now) }

  summary.of(db, user, access.permit(db, user, id, :see), now)
}

export mutation add(user: User, edit db: State, edit tx: Tx, details: Details) -> Text {
  access.check_may_add_building(user)
  if access.visible_buildings(db, user).size >= max_buildings_each {
    fail calls.invalid("One caretaker can add up to {max_buildings_each} buildings.")
  }

  check_name_is_free(db, user, details.name)
  id = tx.new_id()
  db.buildings.insert(id, Private(user.id, state.Building { details }))
  id
}

export mutation update(user: User, edit db: State, id: Text, change: Edit<Details>) -> Details {
  var building = copy access.permit(db, user, id, :look_after).building
  details = change.over(building.details)
  if not is_same_name(details.name, building.details.name) {
    check_name_is_free(db, user, details.name)
  }

  building.details = details
  db.buildings.put(id, Private(user.id, building))
  details
}

fn check_name_is_free(db: State, user: User, name: Str) {
  if access.own_buildings(db, user).any(other => is_same_name(other.building.details.name, name)) {
    fail calls.invalid("You already have a building with that name.", field: "name")
  }
}

fn is_same_name(a: Str, b: Str) -> Bool { unicode.name_key(a) == unicode.name_key(b) }
