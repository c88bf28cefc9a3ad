// Plays generated days at the office against the real server and against a plain model of NOTES.md,
// and compares what's accepted and what's then shown. The model calls none of the server's code.
import calls { Edit, Seen }
import server/scenarios { TestClient, checkpoint, kill, move_clock, set_peer, start, wait }
import ../share/chennai { march }
import ./account { joined, signed_in }
import ./buildings { Details, add_building, kaveri }
import ./deliveries
import ./logbook { deliver, read_tank, read_twice, usual_people }
import ./main { play }
import ./proposal_mail { mails_saying }
import ./proposals { choice, confirm_day, propose_day, seen_tanker }
import ./readings
import ./state { Answer }
import ./upkeep

type Thousands = Int where 0 <= it <= 21
type HoursAgo = Int where -1 <= it <= 100
type DaysAhead = Int where -1 <= it <= 7
type Position = Int where 0 <= it <= 3

type Step =
  | take_reading(HoursAgo, Thousands)
  | record_delivery(HoursAgo, Bool, Bool)
  | remove_line(Position)
  | propose(DaysAhead)
  | withdraw
  | confirm
  | decline
  | set_paused(Bool)
  | change_load
  | next_day
  | crash

type Steps = List<Step> where it.size <= 20

// Times are in hours, and 24 * n is the midnight that begins day n of March.
data Event {
  hour: Int,
  is_reading: Bool,
  litres: Int,
  was_dry: Bool = false,
  closed: Booking? = none,
}

data Booking { day: Int, load: Int, made: Int, answer: Answer = :awaited, was_agreed: Bool = false }

// It's always half past the hour in `now`. The events have the oldest first. `called_off` has the
// day of each tanker that the caretaker has to be told is off.
data Model {
  now: Int,
  events: List<Event>,
  load: Int,
  is_paused: Bool,
  booking: Booking?,
  called_off: List<Int> = [],
}

// Each tick after the first reading puts a reading of 0 L just before its delivery.
fn Model.events_with_ticks(self) -> List<Event> {
  var all = List<Event>()
  for event in @events {
    if event.was_dry and all.any(it => it.is_reading) {
      all.push(Event { hour: event.hour, is_reading: true, litres: 0 })
    }

    all.push(event)
  }

  all
}

fn Model.average(self, with_dry: Bool) -> Int {
  var used = 0, hours = 0, water = 0
  var since: Int? = none  // The last reading, or the tanker that ended its wait if it was empty.
  for event in @events_with_ticks() {
    if not event.is_reading {
      if water == 0 and since is not none { since = event.hour }
      water += event.litres
      continue
    }

    if since is some(hour) and water >= max(1, event.litres) and (with_dry or event.litres > 0) {
      used += water - event.litres
      hours += event.hour - hour
    }

    (water, since) = (event.litres, event.hour)
  }

  if hours < 12 { 0 } else { (used * 48 + hours) / (2 * hours) }
}

// Returns the water just after the last event, and that event's hour.
fn Model.level(self, daily: Int) -> (Int, Int) {
  var water = 0, hour = @events[0].hour
  for event in @events_with_ticks() {
    left = if event.is_reading { 0 } else { max(0, water - (event.hour - hour) * daily / 24) }
    (water, hour) = (min(20_000, left + event.litres), event.hour)
  }

  (water, hour)
}

// Returns the daily use, the first day that a load fits, and the last that begins with water.
fn Model.forecast(self) -> (Int, Int, Int)? {
  daily = max(@average(with_dry: true), @average(with_dry: false))
  if daily == 0 or @events.count(it => it.is_reading) < 2 { return none }
  (water, hour) = @level(daily)
  first = (hour * daily + max(0, water + @load - 20_000) * 24).floor_div(24 * daily)
  last = (hour * daily + water * 24 - 1).floor_div(24 * daily)
  (daily, first, max(first, last))
}

fn Model.is_dry(self) -> Bool {
  (daily, _, _) = @forecast() else return @events.last() is some(last) and last.litres == 0
  (water, hour) = @level(daily)
  water * 48 <= (2 * (@now - hour) + 1) * daily
}

fn Model.is_good_day(self, day: Int) -> Bool {
  today = @now / 24
  if @is_dry() { return day == today or day == today + 1 }
  (_, first, last) = @forecast() else return false
  max(today, first) <= day <= last
}

fn Model.has_warning(self) -> Bool {
  open = @booking else return false
  open.answer is not :declined(_) and not (@is_good_day(open.day) and open.load == @load)
}

fn Model.log(edit self, event: Event) -> Bool {
  is_repeat = @events.any(it => it.hour == event.hour and it.is_reading == event.is_reading)
  if is_repeat or event.hour > @now or event.litres > 20_000 { return false }
  @events.push(event)
  @events.sort_by(it => (it.hour, it.is_reading))
  true
}

// Returns false if the step is refused.
fn Model.apply(edit self, step: Step) -> Bool {
  (today, open) = (@now / 24, @booking)
  is_coming = open is some(planned) and planned.answer is not :declined(_) and planned.day >= today
  promised = if is_coming and open?.was_agreed == true { open?.day } else { none }
  match step {
    :take_reading(ago, thousands) => {
      return @log(Event { hour: @now - ago, is_reading: true, litres: thousands * 1_000 })
    }
    :record_delivery(ago, was_dry, is_planned) => {
      closed = if is_planned { open } else { none }
      if closed is some(tanker) and @now - ago <= tanker.made { return false }
      if not @log(Event { hour: @now - ago, is_reading: false, litres: 6_000, was_dry, closed }) {
        return false
      }

      if is_planned { @booking = none }
    }
    :remove_line(position) => if position < @events.size {
      removed = @events.remove(@events.size - 1 - position)
      if removed.closed is not none and not @is_paused { @booking = removed.closed }
    }
    :propose(ahead) => {
      if @is_paused or not @is_good_day(today + ahead) { return false }
      if promised is some(day) and day != today + ahead { @called_off.push(day) }
      @booking = Booking {
        day: today + ahead,
        load: @load,
        made: @now,
        was_agreed: promised == today + ahead,
      }
    }
    :withdraw => {
      if open is none { return false }
      if promised is some(day) { @called_off.push(day) }
      @booking = none
    }
    :confirm if not is_coming => return false
    :confirm | :decline => {
      answered = open else return false
      @booking = Booking {
        ..answered,
        answer: if step is :confirm { :confirmed } else { :declined("") },
        was_agreed: step is :confirm,
      }
    }
    :set_paused(is_paused) => if is_paused and is_coming {
      return false
    } else {
      @is_paused = is_paused
    }
    :change_load => @load = other_load(@load)
    :next_day => @now += 24
    :crash => {}
  }

  true
}

fn other_load(load: Int) -> state.Volume {
  if load == 12_000 { 6_000 } else { 12_000 }
}

// Fails if the server refuses the step.
fn send(step: Step, now: Int, mani: TestClient, devi: TestClient, id: Str) {
  if step is :withdraw | :confirm | :decline and choice(devi, id) is none {
    fail calls.invalid("There's no tanker.")
  }

  match step {
    :take_reading(ago, thousands) => {
      read_tank(
        mani,
        id,
        (now - ago).floor_div(24),
        thousands * 1_000,
        hour: (now - ago).floor_mod(24),
      )
    }
    :record_delivery(ago, was_dry, is_planned) => {
      tanker = if is_planned { choice(devi, id) } else { none }
      deliver(
        devi,
        id,
        (now - ago).floor_div(24),
        6_000,
        (now - ago).floor_mod(24),
        was_dry,
        tanker,
      )
    }
    :remove_line(position) => if mani.send(Server.logbook.lines(id)).get(position) is some(line) {
      match line.kind {
        :reading => mani.send(Server.readings.remove(Seen.of(line)))
        :delivery => devi.send(Server.deliveries.remove(Seen.of(line)))
      }
    }
    :propose(ahead) => propose_day(devi, id, now / 24 + ahead)
    :withdraw => devi.send(Server.proposals.withdraw(seen_tanker(devi, id)))
    :confirm => confirm_day(mani, id)
    :decline => mani.send(Server.proposals.decline(seen_tanker(mani, id), ""))
    :set_paused(is_paused) => mani.send(Server.upkeep.set_paused(id, is_paused))
    :change_load => {
      saved = mani.send(Server.buildings.one(id)).details
      changed = Details { ..kaveri, load: other_load(saved.load) }
      _ = mani.send(Server.buildings.update(id, Edit.of(saved, changed)))
    }
    :next_day => move_clock(24h)
    :crash => {
      kill()
      start([])
    }
  }
}

// It begins on Wednesday 3 March, with a tanker proposed for that day. The mail relay is down
// until the end, so that every later step has a chance to lose some news.
test "the server accepts and shows what a plain model does" (starts_confirmed: Bool, steps: Steps)
    with scenarios {
  set_time_limit(5m)
  play(() => {
    var (mani, devi, id) = usual_people()
    read_twice(mani, id)
    neighbour = joined("selvi")
    next_door = add_building(neighbour)
    read_tank(neighbour, next_door, day: -1, litres: 3_000)
    deliver(devi, next_door, day: 1, litres: 9_000)

    events: List<Event> = [
      Event { hour: -40, is_reading: true, litres: 19_000 },
      Event { hour: 8, is_reading: true, litres: 15_000 },
    ]
    var model = Model { now: 38, events, load: 12_000, is_paused: false, booking: none }
    var opening: List<Step> = [:next_day, :next_day, :propose(0)]
    if starts_confirmed { opening.push(:confirm) }
    set_peer("smtp", :down)
    for step in opening + steps {
      var is_accepted = true
      send(step, model.now, mani, devi, id) catch refusal {
        expect refusal.kind is :invalid
        is_accepted = false
      }

      is_allowed = model.apply(step)
      expect is_accepted == is_allowed
      if step is :next_day { (mani, devi) = (signed_in("mani"), signed_in("devi")) }

      shown = mani.send(Server.buildings.one(id))
      expect shown.outlook.forecast()
          .map(it => (it.usage.daily, it.window.first_day(), it.window.last_day()))
        == model.forecast().map(it => (it.0, march(it.1), march(it.2)))
      expect shown.plan.offers.first().map(it => (it.terms.day, Int(it.terms.litres), it.answer))
        == model.booking.map(it => (march(it.day), it.load, it.answer))
      expect (shown.stage is :paused) == model.is_paused
      expect (shown.stage is :dry) == (model.is_dry() and not model.is_paused)
      expect shown.schedule.tankers.any(it => it.trouble is not none) == model.has_warning()
      expect mani.send(Server.logbook.lines(id))
          .map(it => (it.kind is :reading, it.litres, it.was_dry))
        == model.events.reversed().map(it => (it.is_reading, it.litres, it.was_dry))
    }

    since = checkpoint()
    set_peer("smtp", :ok)
    wait(15m)
    expect mails_saying(since, "mani", " is off") == model.called_off.size
    for day in model.called_off {
      expect mails_saying(since, "mani", " {day} Mar is off")
        == model.called_off.count(it => it == day)
    }
  })
}
