// Who may do what. Queries and mutations get their buildings from these functions, and don't test
// the user themselves.
import calls
import server/backend { User }
import server/private_rows
import ./roles
import ./state { Building, State }

// To look after a building is to edit it, read its tank and answer its proposals. To dispatch is to
// propose and record its deliveries, or to hand it over.
pub type Action = see | pause | look_after | dispatch

// A building that the caller may see. Only this module can make one.
pub check Permit {
  pub readonly id: Text,
  pub readonly caretaker_id: Text,
  pub readonly building: Building,
}

// For claims. It doesn't ask roles.stet, so that a slip there can't change it too.
pub spec fn may_see(db: State, user: User, id: Str) -> Bool {
  db.buildings.row(id) is some(row) and (row.owner == user.id or user.role >= 1)
}

// This is the only way for a query or a mutation to look inside a building.
pub fn open(db: State, user: User, id: Str) -> Permit? {
  // Its caretaker and the dispatchers always get in, and nobody else does.
  claim (result is not none)
    == (db.buildings.row(id) is some(row) and (row.owner == user.id or user.role >= 1))
  claim if result is some(permit) {
    permit.id == id and db.buildings.row(id)?.owner == permit.caretaker_id
  }

  claim if result is some(permit) { db.saved_building(id) == permit.building }

  stored = try db.buildings.get(id)
  if stored.owner != user.id and not roles.can_dispatch(user.role) { return none }
  building = try stored.read(private_rows.read_as(stored.owner))
  Permit { id, caretaker_id: stored.owner, building }
}

// Someone else's building is refused in the same words as one that doesn't exist.
pub fn permit(db: State, user: User, id: Str, action: Action) -> Permit {
  found = open(db, user, id) else fail calls.not_found(
    "That building isn't on your list. It may have been removed or handed over."
  )
  if refusal(user, found, action) is some(reason) { fail calls.forbidden(reason) }
  found
}

// A caretaker's own buildings, or all of them for a dispatcher.
pub fn visible_buildings(db: State, user: User) -> List<Permit> {
  claim every found in result {
    may_see(db, user, found.id) and db.saved_building(found.id) == found.building
  }

  claim every id: Text {
    if may_see(db, user, id) {
      any found in result { found.id == id }
    }
  }

  claim every found in result { db.buildings.row(found.id)?.owner == found.caretaker_id }
  claim every i in 1..result.size { result[i - 1].id < result[i].id }

  ids = if roles.can_dispatch(user.role) {
    db.buildings.all().keys()
  } else {
    db.buildings.all_with_key(it => it.caretaker, user.id).keys()
  }

  ids.filter_map(id => open(db, user, id))
}

// A caretaker who has become a dispatcher may still have some.
pub fn own_buildings(db: State, user: User) -> List<Permit> {
  visible_buildings(db, user).filter(found => found.caretaker_id == user.id)
}

// The page goes by this, so it offers only what the server would allow.
pub fn allowed(user: User, found: Permit) -> List<Action> {
  Action.all.filter(action => refusal(user, found, action) is none)
}

// Otherwise a dispatcher could confirm their own proposals.
pub fn check_may_add_building(user: User) {
  if roles.can_dispatch(user.role) {
    fail calls.forbidden("A building is added by its caretaker. You can invite them from People.")
  }
}

fn refusal(user: User, found: Permit, action: Action) -> Str? {
  refusals(
    action,
    is_caretaker: found.caretaker_id == user.id,
    is_dispatcher: roles.can_dispatch(user.role),
  )
}

// The first row that matches wins.
table refusals(action: Action, is_caretaker: Bool, is_dispatcher: Bool) -> Str? {
  :see or :pause | _     | _     => none
  :look_after    | true  | _     => none
  :look_after    | false | _     => "Only this building's caretaker can do that."
  :dispatch      | _     | true  => none
  :dispatch      | _     | false => "Only a dispatcher can do that."
}
