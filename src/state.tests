// These tests break each rule in rules.stet on purpose. The mutations never do, so nothing else
// would notice if a rule were weakened or removed.
import ./buildings { kaveri }

// Mani looks after the building "k". Selvi is another caretaker, and Devi is a dispatcher.
type Person = mani | selvi | devi

fn building_of(person: Person, details: Details = kaveri) -> Private<Building> {
  Private(person.name, Building { details })
}

fn usual_state() -> State {
  var db = State {}
  db.buildings.insert("k", building_of(:mani))
  db
}

// Returns the people whom the rules let make this edit.
fn who_may(make_edit: fn(edit State), before: State = usual_state()) -> List<Person> {
  var after = copy before
  make_edit(edit after)
  Person.all.filter(person => {
    role = if person is :devi { Role.dispatcher } else { Role.caretaker }
    var tx = saved_state.fake_tx(person.name, Moment.epoch(), role.rank())
    saved_state.run_rules(before, after, edit tx)
    tx.broken_rule is none
  })
}

test "only a dispatcher can set someone else's name" {
  expect who_may(db => db.names.put("mani", "Mani")) == [:mani, :devi]
}

test "only its caretaker adds, edits or removes a building" {
  expect who_may(db => db.buildings.put("new", building_of(:selvi))) == [:selvi]
  larger = Details { ..kaveri, tank: 30_000 }
  expect who_may(db => db.buildings.put("k", building_of(:mani, larger))) == [:mani]
  expect who_may(db => db.buildings.remove("k")) == [:mani]
}

test "only a dispatcher hands a building over" {
  expect who_may(db => db.buildings.put("k", building_of(:selvi))) == [:devi]
}
