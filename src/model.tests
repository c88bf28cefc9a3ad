// Plays generated days at the office against the real server and against a plain model of NOTES.md,
// and compares what's accepted and what's then shown. The model calls none of the server's code.
import calls { Edit }
import server/scenarios { TestClient, checkpoint, kill, move_clock, set_peer, start, wait }
import ../share/limits { Volume }
import ../share/tankers { Answer }
import ../share/test_dates { march, march_at }
import ./answering
import ./batches
import ./buildings
import ./helpers {
  add_building, add_tanker, confirm_day, deliver, joined, mails_saying, move_tanker, offered,
  picked, read_tank, read_twice, remove_line, seen_batch, seen_tanker, signed_in, with_building,
}
import ./logbook
import ./main { play }
import ./proposals
import ./samples { kaveri }
import ./state { Details }
import ./summary
import ./upkeep

type Thousands = Int where 0 <= it <= 21
type HoursAgo = Int where -1 <= it <= 100
type HoursLongAgo = Int where 1_000 <= it <= 1_400  // That's 42 to 58 days.
type DaysAhead = Int where -1 <= it <= 14
type Position = Int where 0 <= it <= 3

// A tanker goes by its position, which wraps around. A proposal with none adds a tanker. A batch is
// the one on the button, or else is made up from the first few tankers.
type Step =
  | take_reading(HoursAgo, Thousands)
  | record_delivery(HoursAgo, Bool, Position?)
  | take_old_reading(HoursLongAgo)
  | record_old_delivery(HoursLongAgo, Bool)
  | remove_line(Position)
  | propose(DaysAhead, Position?)
  | withdraw(Position)
  | confirm(Position)
  | confirm_all(Position?)
  | decline(Position)
  | set_paused(Bool)
  | change_load
  | next_day
  | crash

type Steps = List<Step> where it.size <= 20

// Times are in hours, and 24 * n is the midnight that begins day n of March.
data Event {
  hour: Int,
  is_reading: Bool,
  litres: Int,
  was_dry: Bool = false,
  closed: Booking? = none,
}

data Booking {
  day: Int,
  load: Int,
  made: Int,
  turn: Int,  // This counts proposals.
  answer: Answer = :awaited,
  was_agreed: Bool = false,
}

// It's always half past the hour in `now`. The events and the open bookings have the earliest
// first. `called_off` has the day of each tanker that the caretaker has to be told is off.
data Model {
  now: Int,
  events: List<Event>,
  load: Int,
  is_paused: Bool,
  bookings: List<Booking> = [],
  turns: Int = 0,
  called_off: List<Int> = [],
}

// The reading before the last 30 days counts if the next is within 45 days of it. Nothing counts
// from before the first reading that does.
fn Model.counted_events(self) -> List<Event> {
  hours = @events.filter(it => it.is_reading).map(it => it.hour)
  recent = hours.filter(it => hours[hours.size - 1] - it < 30 * 24)
  next = recent.first() else return []
  earlier = hours.last_where(it => it < next) else next
  first = if next - earlier <= 45 * 24 { earlier } else { next }
  @events.filter(it => it.hour > first or (it.hour == first and it.is_reading))
}

// Each tick after the first reading puts a reading of 0 L just before its delivery.
fn Model.events_with_ticks(self) -> List<Event> {
  var all = List<Event>()
  for event in @counted_events() {
    if event.was_dry {
      all.push(Event { hour: event.hour, is_reading: true, litres: 0 })
    }

    all.push(event)
  }

  all
}

fn Model.average(self, with_dry: Bool) -> Int {
  var used = 0, hours = 0, water = 0
  var since: Int? = none  // The last reading, or the tanker that ended its wait if it was empty.
  for event in @events_with_ticks() {
    if not event.is_reading {
      if water == 0 and since is not none { since = event.hour }
      water += event.litres
      continue
    }

    if since is some(hour) and water >= max(1, event.litres) and (with_dry or event.litres > 0) {
      used += water - event.litres
      hours += event.hour - hour
    }

    (water, since) = (event.litres, event.hour)
  }

  if hours < 12 { 0 } else { (used * 48 + hours) / (2 * hours) }
}

// Returns the water just after the last event, and that event's hour.
fn Model.level(self, daily: Int) -> (Int, Int) {
  var water = 0, hour = @events[0].hour
  for event in @events_with_ticks() {
    left = if event.is_reading { 0 } else { max(0, water - (event.hour - hour) * daily / 24) }
    (water, hour) = (min(20_000, left + event.litres), event.hour)
  }

  (water, hour)
}

// Returns the daily use, the first day that a load fits, and the last that begins with water.
fn Model.forecast(self) -> (Int, Int, Int)? {
  daily = max(@average(with_dry: true), @average(with_dry: false))
  if daily == 0 or @counted_events().count(it => it.is_reading) < 2 { return none }
  (water, hour) = @level(daily)
  first = (hour * daily + max(0, water + @load - 20_000) * 24).floor_div(24 * daily)
  last = (hour * daily + water * 24 - 1).floor_div(24 * daily)
  (daily, first, max(first, last))
}

fn Model.is_dry(self) -> Bool {
  (daily, _, _) = @forecast() else return @events.last() is some(last) and last.litres == 0
  (water, hour) = @level(daily)
  water * 48 <= (2 * (@now - hour) + 1) * daily
}

const day_ms = 86_400_000

// A tanker's first and last days, if there's a forecast.
data Standing { days: (Int, Int)?, counts: Bool, is_warned: Bool }

// Delivers the bookings one by one, and also returns the day that the last of their water goes. A
// tanker can be expected between two hours, so this works in milliseconds.
fn Model.play_out(self, bookings: [Booking]) -> (List<Standing>, Int?) {
  (today, daily) = (@now / 24, @forecast()?.0 else 0)
  clock = (Clock.now() - march_at(0, 0)).ms()
  var (water, since) = if daily == 0 { (0, 0) } else { @level(daily) }
  since *= 3_600_000
  var standings = List<Standing>()
  for it in bookings {
    days = if daily > 0 {
      first = down_to(20_000 - @load, water, since, daily).floor_div(day_ms)
      some((first, max(first, (down_to(0, water, since, daily) - 1).floor_div(day_ms))))
    } else {
      none
    }

    is_good = if @is_dry() and not standings.any(other => other.counts) {
      it.day == today or it.day == today + 1
    } else {
      days is some((first, last)) and max(today, first) <= it.day <= last
    }

    room = if daily > 0 { down_to(20_000 - it.load, water, since, daily) } else { clock }
    arrival = max(room, max(clock, it.day * day_ms))
    is_wanted = it.answer is not :declined(_)
    counts = is_wanted and arrival / day_ms == it.day
    standings.push(Standing {
      days,
      counts,
      is_warned: is_wanted and not (is_good and it.load == @load),
    })

    if counts {
      water = max(0, water - (arrival - since) * daily / day_ms) + it.load
      since = arrival
    }
  }

  (
    standings,
    if daily > 0 { some(down_to(0, water, since, daily).floor_div(day_ms)) } else { none },
  )
}

fn down_to(litres: Int, water: Int, since: Int, daily: Int) -> Int {
  since + (max(0, water - litres) * day_ms).ceil_div(daily)
}

// Returns the bookings as they'd be after a proposal, or none if it's refused.
fn Model.proposed(self, day: Int, moved: Booking?) -> List<Booking>? {
  was_agreed = moved?.was_agreed == true and moved?.day == day
  added = Booking { day, load: @load, made: @now, turn: @turns, was_agreed }
  changed = (@bookings.filter(it => it != moved) + [added]).sorted_by(it => (it.day, it.turn))
  (before, after) = (@play_out(@bookings).0, @play_out(changed).0)
  for i, it in changed {
    was_warned = @bookings.find(it) is some(j) and before[j].is_warned
    if after[i].is_warned and not was_warned { return none }
  }

  is_second = after.count(it => it.counts) > max(1, before.count(it => it.counts))
  if @is_paused or (is_second and @forecast() is none) { none } else { changed }
}

fn Model.index(self, position: Position?) -> Int? {
  if @bookings.is_empty() { none } else { (try position) % @bookings.size }
}

fn Model.booking(self, position: Position?) -> Booking? { @bookings[try @index(position)] }

fn Model.is_coming(self, booking: Booking) -> Bool {
  booking.answer is not :declined(_) and booking.day >= @now / 24
}

// Returns the positions of the bookings that are unanswered and have no warning.
fn Model.ready(self) -> List<Int> {
  standings = @play_out(@bookings).0
  List
    .filled_by(@bookings.size, i => i)
    .filter(i => @bookings[i].answer is :awaited and not standings[i].is_warned)
}

fn Model.batch(self, last: Position?) -> List<Int> {
  List.filled_by(1 + (@index(last) else return @ready()), i => i)
}

fn Model.log(edit self, event: Event) -> Bool {
  is_repeat = @events.any(it => it.hour == event.hour and it.is_reading == event.is_reading)
  if is_repeat or event.hour > @now or event.litres > 20_000 { return false }
  @events.push(event)
  @events.sort_by(it => (it.hour, it.is_reading))
  true
}

// Returns false if the step is refused.
fn Model.apply(edit self, step: Step) -> Bool {
  match step {
    :take_reading(ago, thousands) => {
      return @log(Event { hour: @now - ago, is_reading: true, litres: thousands * 1_000 })
    }
    :record_delivery(ago, was_dry, position) => {
      closed = @booking(position)
      if closed is some(tanker) and @now - ago <= tanker.made { return false }
      if not @log(Event { hour: @now - ago, is_reading: false, litres: 6_000, was_dry, closed }) {
        return false
      }

      @bookings.retain(it => it != closed)
    }
    :take_old_reading(ago) => {
      return @log(Event { hour: @now - ago, is_reading: true, litres: 20_000 })
    }
    :record_old_delivery(ago, was_dry) => {
      return @log(Event { hour: @now - ago, is_reading: false, litres: 6_000, was_dry })
    }
    :remove_line(position) => if position < @events.size {
      removed = @events.remove(@events.size - 1 - position)
      if removed.closed is some(reopened) and not @is_paused {
        @bookings.push(reopened)
        @bookings.sort_by(it => (it.day, it.turn))
      }
    }
    :propose(ahead, position) => {
      (day, moved) = (@now / 24 + ahead, @booking(position))
      @bookings = @proposed(day, moved) else return false
      @turns += 1
      if moved is some(was) and was.was_agreed and @is_coming(was) and was.day != day {
        @called_off.push(was.day)
      }
    }
    :withdraw(position) => if @index(position) is some(i) {
      was = @bookings.remove(i)
      if was.was_agreed and @is_coming(was) { @called_off.push(was.day) }
    }
    :confirm(position) | :decline(position) => if @index(position) is some(i) {
      is_yes = step is :confirm(_)
      if is_yes and not @is_coming(@bookings[i]) { return false }
      @bookings[i].answer = if is_yes { :confirmed } else { :declined("") }
      @bookings[i].was_agreed = is_yes
    }
    :confirm_all(last) => {
      batch = @batch(last)
      if not batch.all(i => @ready().has(i)) { return false }
      for i in batch {
        @bookings[i].answer = :confirmed
        @bookings[i].was_agreed = true
      }
    }
    :set_paused(is_paused) => if is_paused and @bookings.any(it => @is_coming(it)) {
      return false
    } else {
      @is_paused = is_paused
    }
    :change_load => @load = other_load(@load)
    :next_day => @now += 24
    :crash => {}
  }

  true
}

fn other_load(load: Int) -> Volume {
  if load == 12_000 { 6_000 } else { 12_000 }
}

// Fails if the server refuses the step.
fn send(step: Step, model: Model, mani: TestClient, devi: TestClient, id: Str) {
  now = model.now
  match step {
    :take_reading(ago, thousands) => {
      read_tank(
        mani,
        id,
        (now - ago).floor_div(24),
        thousands * 1_000,
        hour: (now - ago).floor_mod(24),
      )
    }
    :record_delivery(ago, was_dry, position) => {
      tanker = if model.index(position) is some(i) { picked(devi, id, i) } else { none }
      deliver(
        devi,
        id,
        (now - ago).floor_div(24),
        6_000,
        (now - ago).floor_mod(24),
        was_dry,
        tanker,
      )
    }
    :take_old_reading(ago) => {
      read_tank(mani, id, (now - ago).floor_div(24), 20_000, (now - ago).floor_mod(24))
    }
    :record_old_delivery(ago, was_dry) => {
      deliver(devi, id, (now - ago).floor_div(24), 6_000, (now - ago).floor_mod(24), was_dry)
    }
    :remove_line(position) => if mani.send(Server.logbook.lines(id)).get(position) is some(line) {
      remove_line(if line.kind is :reading { mani } else { devi }, id, position)
    }
    :propose(ahead, position) => match model.index(position) {
      some(i) => move_tanker(devi, id, i, now / 24 + ahead)
      none => add_tanker(devi, id, now / 24 + ahead)
    }
    :withdraw(position) => if model.index(position) is some(i) {
      devi.send(Server.proposals.withdraw(seen_tanker(devi, id, i)))
    }
    :confirm(position) => if model.index(position) is some(i) { confirm_day(mani, id, i) }
    :confirm_all(last) => {
      batch = model.batch(last)
      count = mani.send(Server.batches.confirm_all(seen_batch(mani, id, batch)))
      expect count == batch.size
    }
    :decline(position) => if model.index(position) is some(i) {
      mani.send(Server.answering.decline(seen_tanker(mani, id, i), ""))
    }
    :set_paused(is_paused) => mani.send(Server.upkeep.set_paused(id, is_paused))
    :change_load => {
      saved = mani.send(Server.buildings.one(id)).details
      changed = Details { ..kaveri, load: other_load(saved.load) }
      _ = mani.send(Server.buildings.update(id, Edit.of(saved, changed)))
    }
    :next_day => move_clock(24h)
    :crash => {
      kill()
      start([])
    }
  }
}

fn expect_same_tankers(shown: summary.Summary, model: Model) {
  (tankers, (standings, last_day)) = (shown.schedule.tankers, model.play_out(model.bookings))
  expect tankers.map(
    it => (it.proposal.terms.day, Int(it.proposal.terms.litres), it.proposal.answer)
  ) == model.bookings.map(it => (march(it.day), it.load, it.answer))
  expect tankers.map(it => it.window.map(window => (window.first_day(), window.last_day())))
    == standings.map(it => it.days.map(days => (march(days.0), march(days.1))))
  expect tankers.map(it => it.trouble is not none) == standings.map(it => it.is_warned)
  expect shown.schedule.next_window?.empty_day() == last_day.map(march)
}

// It begins on Wednesday 3 March, with tankers for that day and the 10th. The mail relay is down
// until the end, so that every later step has a chance to lose some news.
test "the server accepts and shows what a plain model does" (starts_confirmed: Bool, steps: Steps)
    with scenarios {
  set_time_limit(5m)
  play(() => {
    var (mani, devi, id) = with_building()
    read_twice(mani, id)
    neighbour = joined("selvi")
    next_door = add_building(neighbour)
    read_tank(neighbour, next_door, day: -1, litres: 3_000)
    deliver(devi, next_door, day: 1, litres: 9_000)

    events: List<Event> = [
      Event { hour: -40, is_reading: true, litres: 19_000 },
      Event { hour: 8, is_reading: true, litres: 15_000 },
    ]
    var model = Model { now: 38, events, load: 12_000, is_paused: false }
    var opening: List<Step> = [:next_day, :next_day, :propose(0, none), :propose(7, none)]
    if starts_confirmed { opening.extend([:confirm(0), :confirm(1)]) }
    set_peer("smtp", :down)
    for step in opening + steps {
      var is_accepted = true
      send(step, model, mani, devi, id) catch refusal {
        expect refusal.kind is :invalid
        is_accepted = false
      }

      is_allowed = model.apply(step)
      expect is_accepted == is_allowed
      if step is :next_day { (mani, devi) = (signed_in("mani"), signed_in("devi")) }

      shown = mani.send(Server.buildings.one(id))
      expect shown.outlook.forecast()
          .map(it => (it.usage.daily, it.window.first_day(), it.window.last_day()))
        == model.forecast().map(it => (it.0, march(it.1), march(it.2)))
      expect_same_tankers(shown, model)
      for position in [none, some(Position(0))] {
        moved_id = if position is none { none } else { picked(devi, id)?.id }
        days = List.filled_by(28, i => model.now / 24 + i)
        expect offered(devi, id, moved_id).filter(it => it <= days[27])
          == days.filter(it => model.proposed(it, model.booking(position)) is not none)
      }

      expect (shown.stage is :paused) == model.is_paused
      expect (shown.stage is :dry) == (model.is_dry() and not model.is_paused)
      expect mani.send(Server.logbook.lines(id))
          .map(it => (it.kind is :reading, it.litres, it.was_dry))
        == model.events.reversed().map(it => (it.is_reading, it.litres, it.was_dry))
    }

    since = checkpoint()
    set_peer("smtp", :ok)
    wait(15m)
    expect mails_saying(since, "mani", " is off") == model.called_off.size
    for day in model.called_off {
      expect mails_saying(since, "mani", " {day} Mar is off")
        == model.called_off.count(it => it == day)
    }
  })
}
