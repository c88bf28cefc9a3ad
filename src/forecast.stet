// Carries a tank's level forward from its last reading, to find its window.
import ../share/window { Window }
import ./usage { Delivery, History, Litres, Reading, Usage, ms_a_day }

// In litres a day.
pub type Rate = Int where it >= 1

// How much water is thought to be in the tank at some moment.
pub data Level { at: Moment, litres: Litres }

// `start` is the level just after the last reading or delivery.
pub data Forecast { usage: Usage, start: Level, window: Window }

pub type Outlook = too_few_readings | too_little_time | no_use | known(Forecast)

pub fn outlook(history: History, tank: Litres, load: Litres) -> Outlook {
  require load <= tank
  proved require history.has_no_long_gap()
  claim (result is :too_few_readings) == (history.readings.size < 2)
  claim (result is :known(_)) == (history.usage() is some(measured) and measured.daily >= 1)
  claim if result is :known(found) {
    history.usage() == found.usage
      and found.usage.daily >= 1
      and found.window == window_from(found.start, found.usage.daily, tank, load)
  }

  claim is_outlook_for(result, history, tank, load)
  claim if result is :known(found) { found.start.litres <= tank }

  if history.readings.size < 2 { return :too_few_readings }
  estimate = history.usage() else return :too_little_time
  daily = Rate.of(estimate.daily) else return :no_use

  last = history.readings[history.readings.size - 1]
  var start = Level.of_reading(last, tank)
  for done, delivery in history.deliveries {
    invariant (start.at, Int(start.litres))
      == level_after(last, history.deliveries[..done], daily, tank)

    if delivery.at > last.at { start = start.filled_by(delivery, daily, tank) }
  }

  :known(Forecast { usage: estimate, start, window: window_from(start, daily, tank, load) })
}

pub fn Outlook.forecast(self) -> Forecast? {
  if self is :known(found) { found } else { none }
}

// It takes no forecast to know that an empty tank stays empty.
pub fn Outlook.is_dry(self, history: History, now: Moment) -> Bool {
  claim if self is :known(found) { result == (now >= found.window.empty_at) }
  claim if self is not :known(_) {
    result
      == (history.readings.last() is some(read)
        and read.litres == 0
        and not any delivery in history.deliveries { delivery.at > read.at })
  }

  if @forecast() is some(found) { return now >= found.window.empty_at }
  last = history.readings.last() else return false
  last.litres == 0 and history.deliveries.all(delivery => delivery.at <= last.at)
}

// A reading can be over the tank's size, if that size has been corrected since.
pub fn Level.of_reading(reading: Reading, tank: Litres) -> Level {
  Level { at: reading.at, litres: min(reading.litres, tank) }
}

pub fn Level.empty_at(self, daily: Rate) -> Moment { @at + time_to_use(@litres, daily) }

// What's left at a later moment, if nothing is delivered meanwhile.
pub fn Level.left_at(self, later: Moment, daily: Int) -> Litres {
  claim if daily >= 0 {
    result == water_left(@litres, since: @at, until: later, daily)
  }

  used = i128((later - @at).ms()) * daily / ms_a_day
  Int((@litres - used).clamp(0, @litres))
}

// A dry tank owes no water, and a full one takes no more.
pub fn Level.filled_by(self, delivery: Delivery, daily: Int, tank: Litres) -> Level {
  found = if delivery.was_dry { 0 } else { @left_at(delivery.at, daily) }
  Level { at: delivery.at, litres: min(tank, found + delivery.litres) }
}

pub fn window_from(start: Level, daily: Rate, tank: Litres, load: Litres) -> Window {
  claim result.fits_at.micros() == used_up_at(max(0, start.litres + load - tank), start.at, daily)
  claim result.empty_at.micros() == used_up_at(start.litres, start.at, daily)

  excess = max(0, start.litres + load - tank)
  Window { fits_at: start.at + time_to_use(excess, daily), empty_at: start.empty_at(daily) }
}

fn time_to_use(litres: Int, daily: Rate) -> Duration {
  Duration.from_ms((litres * ms_a_day).ceil_div(daily))
}

// A tanker that comes in the window neither overflows the tank nor finds it dry, and one that comes
// at any other time does one or the other. The window never ends before it begins.
pub proof fn window_is_exact(
  start: Level,
  daily: Rate,
  tank: Litres,
  load: Litres,
  arrival: Moment,
) {
  require load <= tank and start.at <= arrival
  require start.at.micros() <= 1 << 58  // That's past the year 11000.

  spec found = window_from(start, daily, tank, load)
  claim (arrival >= found.fits_at) == (start.left_at(arrival, daily) + load <= tank)
  claim (arrival < found.empty_at) == (start.left_at(arrival, daily) > 0)
  claim found.fits_at <= found.empty_at
}

// ## What the claims mean by a forecast
// As in usage.stet, these share no function with the code above.

// Only whole litres count as used, and a dry tank owes no water.
pub spec fn water_left(litres: Int, since: Moment, until: Moment, daily: Int) -> Int {
  ms = max(0, (until - since).ms())
  max(0, litres - ms * daily / 86_400_000)
}

// When the tank was last read or filled, and what it then held. That's the reading, plus each later
// delivery up to the brim, less what was used meanwhile. A ticked delivery found nothing there.
spec fn level_after(last: Reading, deliveries: [Delivery], daily: Int, tank: Int) -> (Moment, Int) {
  latest = deliveries.last() else return (last.at, min(Int(last.litres), tank))
  (at, litres) = level_after(last, deliveries[..deliveries.size - 1], daily, tank)
  if latest.at <= last.at { return (at, litres) }
  found = if latest.was_dry { 0 } else { water_left(litres, since: at, until: latest.at, daily) }
  (latest.at, min(tank, found + latest.litres))
}

// When this much water has been used, to the next millisecond.
pub spec fn used_up_at(litres: Int, since: Moment, daily: Int) -> Int {
  opaque

  if daily < 1 { return 0 }
  min(1 << 59, since.micros() + (litres * 86_400_000).ceil_div(daily) * 1_000)
}

pub spec fn is_outlook_for(given: Outlook, history: History, tank: Int, load: Int) -> Bool {
  if history.readings.size < 2 { return given is :too_few_readings }
  if not history.has_enough_time(with_dry: true) { return given is :too_little_time }
  daily = history.daily_use()
  if daily < 1 { return given is :no_use }

  last = history.readings[history.readings.size - 1]
  (at, litres) = level_after(last, history.deliveries, daily, tank)
  given is :known(found)
    and found.usage.daily == daily
    and found.start.at == at
    and found.start.litres == litres
    and found.window.fits_at.micros() == used_up_at(max(0, litres + load - tank), at, daily)
    and found.window.empty_at.micros() == used_up_at(litres, at, daily)
}

// The harm to rule out is a tanker that overflows the tank, or that comes when it's already dry.
pub proof fn window_is_safe(history: History, tank: Litres, load: Litres, arrival: Moment) {
  require load <= tank and arrival.micros() <= 1 << 58 and history.has_no_long_gap()

  claim if outlook(history, tank, load) is :known(found) and history.readings.last() is some(last) {
    (at, litres) = level_after(last, history.deliveries, history.daily_use(), tank)
    left = water_left(litres, since: at, until: arrival, history.daily_use())
    (found.window.fits_at <= arrival < found.window.empty_at)
      == (at <= arrival and left + load <= tank and left > 0)
  }

  if outlook(history, tank, load) is :known(found) and found.start.at <= arrival {
    window_is_exact(found.start, found.usage.daily, tank, load, arrival)
  }
}
