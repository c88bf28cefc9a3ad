// These tests break each rule in rules.stet on purpose. The mutations never do, so nothing else
// would notice if a rule were weakened or removed.
import ../share/test_dates { march, march_at }
import ./samples { kaveri }

// Mani looks after the building "k". Selvi is another caretaker, and Devi is a dispatcher.
type Person = mani | selvi | devi

fn building_of(person: Person, details: Details = kaveri) -> Private<Building> {
  Private(person.name, Building { details })
}

fn entry(litres: Litres) -> Entry { Entry { litres, author_id: "" } }

// The building's window is from 3 to 7 March.
fn usual_state() -> State {
  var db = State {}
  db.buildings.insert("k", building_of(:mani))
  db.readings.insert(("k", march_at(-2, 8)), entry(19_000))
  db.readings.insert(("k", march_at(0, 8)), entry(15_000))
  db.deliveries.insert(("k", march_at(-3, 8)), entry(12_000))
  db
}

// Returns the people whom the rules let make this edit, at noon on 4 March.
fn who_may(make_edit: fn(edit State), before: State = usual_state()) -> List<Person> {
  var after = copy before
  make_edit(edit after)
  Person.all.filter(person => {
    role = if person is :devi { Role.dispatcher } else { Role.caretaker }
    var tx = saved_state.fake_tx(person.name, march_at(4, 12), role.rank())
    saved_state.run_rules(before, after, edit tx)
    tx.broken_rule is none
  })
}

test "only a dispatcher can set someone else's name" {
  expect who_may(db => db.names.put("mani", "Mani")) == [:mani, :devi]
}

test "only its caretaker adds, edits or removes a building" {
  expect who_may(db => db.buildings.put("new", building_of(:selvi))) == [:selvi]
  larger = Details { ..kaveri, tank: 30_000 }
  expect who_may(db => db.buildings.put("k", building_of(:mani, larger))) == [:mani]

  var unused = State {}
  unused.buildings.insert("k", building_of(:mani))
  expect who_may(db => db.buildings.remove("k"), unused) == [:mani]
}

test "only a dispatcher hands a building over" {
  expect who_may(db => db.buildings.put("k", building_of(:selvi))) == [:devi]
}

test "nobody edits a building's details while handing it over" {
  larger = Details { ..kaveri, tank: 30_000 }
  expect who_may(db => db.buildings.put("k", building_of(each(:selvi, :devi), larger))).is_empty()
}

test "only its caretaker changes a building's readings" {
  expect who_may(db => db.readings.put(("k", march_at(4, 12)), entry(20_000))) == [:mani]
  expect who_may(db => db.readings.remove(("k", march_at(0, 8)))) == [:mani]
}

test "only a dispatcher changes the deliveries" {
  expect who_may(db => db.deliveries.put(("k", march_at(4, 12)), entry(20_000))) == [:devi]
  expect who_may(db => db.deliveries.remove(("k", march_at(-3, 8)))) == [:devi]
}

test "nobody saves an entry that's too large, in the future, or for no building" {
  (id, hour, litres) =
    each(("k", 12, Litres(20_001)), ("k", 13, Litres(100)), ("gone", 12, Litres(100)))
  expect who_may(db => db.readings.put((id, march_at(4, hour)), entry(litres))).is_empty()
  expect who_may(db => db.deliveries.put((id, march_at(4, hour)), entry(litres))).is_empty()
}

test "a building that's removed leaves no records" {
  expect who_may(db => db.buildings.remove("k")).is_empty()
}

test "one reading, delivery or proposal is enough to keep a building from being removed" {
  var db = State {}
  db.buildings.insert("k", building_of(:mani))
  match each("reading", "delivery", "proposal") {
    "reading" => db.readings.insert(("k", march_at(0, 8)), entry(100))
    "delivery" => db.deliveries.insert(("k", march_at(0, 8)), entry(100))
    else => db.proposals.insert(tanker(), proposal_for(5))
  }

  expect who_may(after => after.buildings.remove("k"), db).is_empty()
}

fn tanker(id: Str = "t") -> (Text, Text) { ("k", id) }

fn proposal_for(day: Int, answer: Answer = :awaited) -> Proposal {
  Proposal { terms: Terms { day: march(day), litres: 12_000, made_at: march_at(1, 12) }, answer }
}

fn proposed(day: Int, answer: Answer = :awaited) -> State {
  var db = usual_state()
  db.proposals.put(tanker(), proposal_for(day, answer))
  db
}

test "only a dispatcher makes, withdraws or closes a proposal" {
  expect who_may(db => db.proposals.put(tanker(), proposal_for(each(4, 7)))) == [:devi]
  expect who_may(db => db.proposals.remove(tanker()), proposed(5)) == [:devi]
  expect who_may(db => deliver_as(edit db, ["t"], march_at(4, 9)), proposed(4)) == [:devi]
}

test "only its caretaker answers a proposal, and an answer never moves to another day" {
  answer = each(Answer.confirmed, Answer.declined("No"))
  expect who_may(db => db.proposals.put(tanker(), proposal_for(4, answer)), proposed(4)) == [:mani]
  expect not who_may(db => db.proposals.put(tanker(), proposal_for(4)), proposed(4, answer))
    .has(:selvi)
  expect who_may(db => db.proposals.put(tanker(), proposal_for(6, answer)), proposed(4)).is_empty()
  expect who_may(db => db.proposals.put(tanker(), proposal_for(6, answer)), proposed(4, answer))
    .is_empty()
}

test "no day is proposed or confirmed once it has passed" {
  expect who_may(db => db.proposals.put(tanker(), proposal_for(3))).is_empty()
  expect who_may(db => db.proposals.put(tanker(), proposal_for(3, :confirmed)), proposed(3))
    .is_empty()
}

test "a delivery is only proposed within the window" {
  expect who_may(db => db.proposals.put(tanker(), proposal_for(8))).is_empty()

  var full = usual_state(), read_once = usual_state()
  full.readings.put(("k", march_at(4, 8)), entry(20_000))
  read_once.readings.remove(("k", march_at(-2, 8)))
  expect who_may(db => db.proposals.put(tanker(), proposal_for(5)), full).is_empty()
  expect who_may(db => db.proposals.put(tanker(), proposal_for(5)), read_once).is_empty()
}

test "a second tanker is only proposed within its own window" {
  // After the one on the 4th, a load fits from the 9th until the 13th.
  may_add = [4, 8, 9, 13, 14].map(day => {
    who_may(db => db.proposals.put(tanker("u"), proposal_for(day)), proposed(4)).size
  })

  expect may_add == [0, 0, 1, 1, 0]
}

test "no proposal gives another tanker a warning" {
  expect who_may(db => db.proposals.put(tanker("u"), proposal_for(4)), proposed(5)).is_empty()
  expect who_may(db => db.proposals.put(tanker("u"), proposal_for(4)), proposed(8)) == [:devi]
}

test "no tanker is added to a building that has 30 open" {
  (count, allowed) = each((29, 1), (30, 0))
  var db = usual_state()
  for i in 0..count {
    db.proposals.put(tanker("{i}"), proposal_for(4, :declined("")))
  }

  expect who_may(after => after.proposals.put(tanker(), proposal_for(5)), db).size == allowed
}

test "a dry tank's delivery is only proposed for today or tomorrow, with or without a forecast" {
  var dry = if each(true, false) { usual_state() } else { State {} }
  dry.buildings.put("k", building_of(:mani))
  dry.readings.put(("k", march_at(2, 8)), entry(0))
  expect [3, 4, 5, 6].map(
    day => who_may(db => db.proposals.put(tanker(), proposal_for(day)), dry).size
  ) == [0, 1, 1, 0]
}

fn deliver_as(edit db: State, ids: [Str], at: Moment) {
  db.deliveries.put(("k", at), entry(100))
  for id in ids {
    db.proposals.put(tanker(id), Proposal { ..proposal_for(4), delivered_at: at })
  }
}

test "only a new delivery closes a tanker, and none that was proposed after it" {
  expect who_may(db => deliver_as(edit db, [], march_at(4, 9)), proposed(4)) == [:devi]
  expect who_may(db => deliver_as(edit db, ["t"], march_at(1, 12)), proposed(4)) == [:devi]
  expect who_may(db => deliver_as(edit db, ["t"], march_at(1, 11)), proposed(4)).is_empty()

  var before = proposed(4)
  if each(false, true) { deliver_as(edit before, [], march_at(4, 9)) }
  closed = Proposal { ..proposal_for(4), delivered_at: march_at(4, 9) }
  expect who_may(db => db.proposals.put(tanker(), closed), before).is_empty()
}

test "a delivery closes one tanker at most" {
  var both = proposed(4)
  both.proposals.put(tanker("u"), proposal_for(4))
  expect who_may(db => deliver_as(edit db, ["t", "u"], march_at(4, 9)), both).is_empty()
}

test "a tanker stays closed for just as long as its delivery is recorded" {
  var met = usual_state()
  deliver_as(edit met, ["t"], march_at(4, 9))
  delivery = ("k", march_at(4, 9))
  expect who_may(db => db.deliveries.remove(delivery), met).is_empty()
  expect who_may(db => db.proposals.put(tanker(), proposal_for(4)), met).is_empty()
  may_reopen = who_may(db => {
    db.deliveries.remove(delivery)
    db.proposals.put(tanker(), proposal_for(4))
  }, met)

  expect may_reopen == [:devi]
}

test "no change leaves a tanker on its way to a paused building" {
  paused = Private("mani", Building { details: kaveri, is_paused: true })
  expect who_may(db => db.buildings.put("k", paused), proposed(4)).is_empty()
  harmless = each(proposed(3), proposed(4, :declined("")))
  expect who_may(db => db.buildings.put("k", paused), harmless) == [:mani, :devi]

  var resting = usual_state()
  resting.buildings.put("k", paused)
  expect who_may(db => db.proposals.put(tanker(), proposal_for(4)), resting).is_empty()
}
