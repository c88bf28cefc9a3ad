// What the scenes share. A scene begins on Monday 1 March 2027, at 2:30 pm in Chennai. Each `day`
// here is a day of that March, so day 0 is Sunday 28 February.
import calls { Seen }
import test_server
import test_tabs { BrowserTab, css }
import time
import server/scenarios {
  Checkpoint, Reply, TestClient, anonymous, as_user, becomes_true, checkpoint, last_as_reply,
}
import ../share/limits { Volume }
import ../share/tankers { Answer, Batch, PickedProposal, Plan, ShownProposal, Trouble }
import ../share/test_dates { march }
import ../share/words
import ./account
import ./answering
import ./buildings
import ./deliveries
import ./logbook { Line, When }
import ./people
import ./proposals
import ./readings
import ./reset
import ./roles { Role }
import ./samples { kaveri }
import ./state { Details, PlaceName }
import ./upkeep { Tenure }
import ./usage { Litres }

// ## People

// `Server.FILE.NAME(…)` makes the call that the page would. A client's `send` sends it and returns
// the result, or fails as it would on the page. `post_call` returns the whole reply.
pub fn joined(name: Str) -> TestClient {
  since = checkpoint()
  _ = post_join(name, none)
  as_user(name).with_login(post_join(name, mailed_code(name, since)))
}

pub fn post_join(name: Str, code: Text?) -> Reply {
  anonymous().post_call(Server.account.join(name, "{name}@example.com", "a-password", code))
}

// The settings in `play` add an admin, who is `signed_in("admin")`.
pub fn signed_in(name: Str) -> TestClient {
  signing_in = Server.account.sign_in("{name}@example.com", "a-password")
  as_user(name).with_login(anonymous().post_call(signing_in))
}

// Returns someone whom the admin has invited, and their account's id.
pub fn invited(name: Str, role: Role = :caretaker) -> (TestClient, Text) {
  (admin, since) = (signed_in("admin"), checkpoint())
  admin.send(Server.people.invite(name, "{name}@example.com", role))
  anonymous().send(Server.reset.set_password(mailed_code(name, since), "a-password"))
  (signed_in(name), id_of(admin, name))
}

pub fn id_of(staff: TestClient, name: Str) -> Text {
  everyone = staff.send(Server.people.list())
  copy (everyone.first_where(it => it.email == "{name}@example.com") else panic("not listed")).id
}

pub fn join_by_form(tab: BrowserTab, name: Str) {
  tab.click("Create an account")
  tab.type("Email", "{name}@example.com")
  tab.type("Name", name)
  tab.type("Password", "a-password")
  since = checkpoint()
  tab.click("Join")
  tab.type("Code", mailed_code(name, since))
  tab.click("Join")
}

pub fn sign_in_by_form(tab: BrowserTab, name: Str, password: Str) {
  tab.type("Email", "{name}@example.com")
  tab.type("Password", password)
  tab.click("Sign in")
}

// ## Mail

// Returns the code in the newest mail to them, which starts with that or with a link that ends in
// it.
pub fn mailed_code(name: Str, since: Checkpoint) -> Text {
  to_them: Text = "MAIL {name.lower_ascii()}@example.com"
  expect becomes_true(20s, () => not since.outgoing_calls(to_them).is_empty())
  line = copy last_as_reply(since.outgoing_calls(to_them)).body.lines()[0]
  Text(line.cut('#').1 else line)
}

// Returns how many of the mails to this person have this text.
pub fn mails_saying(since: Checkpoint, name: Str, text: Str) -> Int {
  since.outgoing_calls("MAIL {name}@example.com").count(it => it.body.contains(text))
}

// ## Buildings

pub fn add_building(caretaker: TestClient, name: PlaceName = "Kaveri Flats") -> Text {
  caretaker.send(Server.buildings.add(Details { ..kaveri, name }))
}

pub fn tenure(building_id: Str, caretaker: Str) -> Seen<Tenure> {
  Seen.of(Tenure { building_id, caretaker_id: id_of(signed_in("admin"), caretaker) })
}

// ## Readings and deliveries

pub fn when(day: Int, hour: Int) -> When {
  When { day: march(day), clock: time.TimeOfDay.of(hour, 0, 0) else panic("no such hour") }
}

pub fn read_tank(caretaker: TestClient, id: Str, day: Int, litres: Litres, hour: Int = 8) {
  caretaker.send(Server.readings.add(id, litres, when(day, hour)))
}

// This comes to 2,000 L a day. A load fits at 8 pm on Wed 3 March, and the tank is empty at 8 pm on
// Sun 7 March.
pub fn read_twice(caretaker: TestClient, id: Str) {
  read_tank(caretaker, id, day: -2, litres: 19_000)
  read_tank(caretaker, id, day: 0, litres: 15_000)
}

pub fn deliver(
  dispatcher: TestClient,
  id: Str,
  day: Int,
  litres: Volume,
  hour: Int = 8,
  was_dry: Bool = false,
  tanker: PickedProposal? = none,
) {
  dispatcher.send(Server.deliveries.record(id, litres, when(day, hour), was_dry, tanker))
}

// Returns a line of the logbook as a screen would send it back. Positions count from the newest.
pub fn seen_line(reader: TestClient, id: Str, position: Int = 0) -> Seen<Line> {
  Seen.of(reader.send(Server.logbook.lines(id))[position])
}

pub fn remove_line(person: TestClient, id: Str, position: Int = 0) {
  seen = seen_line(person, id, position)
  match seen.value.kind {
    :reading => person.send(Server.readings.remove(seen))
    :delivery => person.send(Server.deliveries.remove(seen))
  }
}

// ## Tankers

pub fn seen_plan(reader: TestClient, id: Str) -> Seen<Plan> {
  shown = reader.send(Server.buildings.one(id))
  Seen.of(Plan.of(id, shown.details.load, shown.schedule.proposals()))
}

// Returns the tanker at this position among the building's, as a screen would send it back.
pub fn seen_tanker(reader: TestClient, id: Str, position: Int = 0) -> Seen<ShownProposal> {
  shown = reader.send(Server.buildings.one(id))
  proposal = shown.schedule.tankers[position].proposal
  Seen.of(ShownProposal { building_id: id, load: shown.details.load, proposal })
}

// Returns the tankers at these positions, as a screen would send them back.
pub fn seen_batch(reader: TestClient, id: Str, positions: [Int]) -> Seen<Batch> {
  tankers = reader.send(Server.buildings.one(id)).schedule.tankers
  Seen.of(Batch { building_id: id, proposals: positions.map(i => tankers[i].proposal) })
}

// The tanker at this position, as the form for a delivery sends it.
pub fn picked(reader: TestClient, id: Str, position: Int = 0) -> PickedProposal? {
  proposal = try reader.send(Server.buildings.one(id)).schedule.tankers.get(position)?.proposal
  PickedProposal { id: proposal.id, day: proposal.terms.day }
}

pub fn add_tanker(dispatcher: TestClient, id: Str, day: Int) {
  dispatcher.send(Server.proposals.propose(seen_plan(dispatcher, id), none, march(day)))
}

pub fn move_tanker(dispatcher: TestClient, id: Str, position: Int, day: Int) {
  moved_id = seen_tanker(dispatcher, id, position).value.proposal.id
  dispatcher.send(Server.proposals.propose(seen_plan(dispatcher, id), moved_id, march(day)))
}

pub fn confirm_day(caretaker: TestClient, id: Str, position: Int = 0) {
  caretaker.send(Server.answering.confirm(seen_tanker(caretaker, id, position)))
}

// Returns each open tanker's day and answer.
pub fn answers(reader: TestClient, id: Str) -> List<(Int, Answer)> {
  tankers = reader.send(Server.buildings.one(id)).schedule.tankers
  tankers.map(it => (day_of_march(it.proposal.terms.day), copy it.proposal.answer))
}

// The first tanker's warning.
pub fn warning(reader: TestClient, id: Str) -> Trouble? {
  reader.send(Server.buildings.one(id)).schedule.tankers.first()?.trouble
}

pub fn offered(dispatcher: TestClient, id: Str, moved_id: Text? = none) -> List<Int> {
  dispatcher.send(Server.proposals.days_on_offer(id, moved_id)).map(it => day_of_march(it.day))
}

fn day_of_march(day: time.Date) -> Int { time.days_between(march(0), day) }

pub fn runs_out(reader: TestClient, id: Str) -> Text {
  in_words(reader.send(Server.buildings.one(id)).schedule.runs_out_at())
}

pub fn in_words(at: Moment?) -> Text { words.plain(words.moment(at else return "", march(1))) }

// ## Screens

// Fills in the form for a building as Kaveri Flats.
pub fn enter_details(tab: BrowserTab, tank: Str, load: Str) {
  tab.type("Building name", "Kaveri Flats")
  tab.type("Area", "Velachery")
  tab.type("Address", "12, 3rd Main Road")
  tab.type("Phone", "98400 12345")
  tab.type("Tank size in litres", tank)
  tab.type("Full load in litres", load)
}

// Saves a reading of Kaveri Flats for 8 am on this date.
pub fn enter_reading(tab: BrowserTab, litres: Str, date: Str) {
  tab.click("Add a reading for Kaveri Flats")
  tab.type("Litres in the tank", litres)
  tab.click("I read it earlier, not just now")
  tab.type("Date", date)
  tab.type("Time", "08:00")
  tab.click("Save reading")
}

// Returns the cells of a table's row, counting from 1.
pub fn cells(tab: BrowserTab, row: Int) -> List<Text> {
  tab.texts(css("tbody tr:nth-child({row}) > *"))
}

// Returns the words on each button that confirms, from the top down.
pub fn confirm_buttons(tab: BrowserTab) -> List<Text> {
  tab.texts(css(".tankers button")).filter(it => it.starts_with("Confirm"))
}

// Returns the labels of the board's counts that aren't 0.
pub fn counted_as(board: BrowserTab) -> List<Text> {
  board.texts(css(".tallies a:not(.zero) span"))
}

// Presses a form's button, and loses every reply until the page has stopped trying.
pub fn press_unheard(tab: BrowserTab, button: Str) {
  tab.set_network(:lost_reply(test_server.every_time))
  tab.click(button)
  test_tabs.wait(1m)
  tab.set_network(:ok)
  test_tabs.wait(5s)
  expect tab.has_text(css("dialog"), "This may or may not have been saved.")
}

// The label of the field on a delivery's form that picks its tanker.
pub const tanker_field = "Which tanker was this?"

// Returns the value that that field's option for this tanker has.
pub fn tanker_option(reader: TestClient, id: Str, position: Int) -> Text {
  chosen = picked(reader, id, position) else panic("no such tanker")
  "{chosen.id} {chosen.day}"
}

// ## Where a scene starts

// Returns Mani the caretaker, Devi the dispatcher, and the id of Mani's building. That's Kaveri
// Flats, which has no readings yet.
pub fn with_building(tank: Volume = kaveri.tank) -> (TestClient, TestClient, Text) {
  mani = joined("mani")
  id = mani.send(Server.buildings.add(Details { ..kaveri, tank }))
  (mani, invited("devi", :dispatcher).0, id)
}

// Kaveri Flats has been read as in `read_twice`, and has a tanker for Thursday 4 March.
pub fn with_proposal() -> (TestClient, TestClient, Text) {
  (mani, devi, id) = with_building()
  read_twice(mani, id)
  add_tanker(devi, id, 4)
  (mani, devi, id)
}

// Kaveri Flats uses 6,000 L a day. Its own window is from Tuesday at 8 am to Wednesday at 4 pm.
pub fn with_tankers(days: [Int], are_confirmed: Bool = false) -> (TestClient, TestClient, Text) {
  (mani, devi, id) = with_building()
  read_tank(mani, id, day: 0, litres: 20_000)
  read_tank(mani, id, day: 1, litres: 14_000)
  for position, day in days {
    add_tanker(devi, id, day)
    if are_confirmed { confirm_day(mani, id, position) }
  }

  (mani, devi, id)
}

// The building uses 30,000 L a day, and has two tankers for each of Monday and Tuesday.
pub fn with_two_a_day() -> (TestClient, TestClient, Text) {
  (mani, devi, id) = with_building(tank: 40_000)
  read_tank(mani, id, day: 0, litres: 36_000)
  read_tank(mani, id, day: 1, litres: 30_000)
  for hour in [14, 20] { deliver(devi, id, day: 0, litres: 12_000, hour) }
  for day in [1, 2] {
    for _ in 0..2 { add_tanker(devi, id, day) }
    expect add_tanker(devi, id, day) fails e and e.message.contains("won't fit")
  }

  (mani, devi, id)
}

// Returns the dispatcher. Each comment gives a building's window, in March.
pub fn busy_week() -> TestClient {
  (mani, devi, _) = with_proposal()  // Kaveri Flats, 3 to 7
  _ = add_building(mani, "Adyar Nest")
  _ = add_read(mani, "Vaigai Towers", 8_000, 1_000)    // It ran dry yesterday.
  _ = add_read(mani, "Bhavani Villa", 20_000, 19_000)  // From the 22nd

  palar = add_read(mani, "Palar Court", 9_000, 5_000)  // Until the 2nd
  add_tanker(devi, palar, 1)
  confirm_day(mani, palar)

  noyyal = add_read(mani, "Noyyal House", 11_000, 9_000)  // 1 to 9
  add_tanker(devi, noyyal, 2)
  mani.send(Server.answering.decline(seen_tanker(mani, noyyal), ""))

  cooum = add_read(mani, "Cooum View", 19_000, 15_000)  // 6 to 10, after this delivery
  add_tanker(devi, cooum, 4)
  confirm_day(mani, cooum)
  deliver(devi, cooum, day: 1, litres: 6_000)
  devi
}

// Adds a building that was read on 26 and 28 February.
pub fn add_read(caretaker: TestClient, name: PlaceName, first: Litres, second: Litres) -> Text {
  id = add_building(caretaker, name)
  read_tank(caretaker, id, day: -2, litres: first)
  read_tank(caretaker, id, day: 0, litres: second)
  id
}
