// Carries a tank's level forward from its last reading, to find its window.
import ../share/window { Window }
import ./usage { Delivery, History, Litres, Reading, Usage, ms_a_day }

// In litres a day.
pub type Rate = Int where it >= 1

// How much water is thought to be in the tank at some moment.
pub data Level { at: Moment, litres: Litres }

// `start` is the level just after the last reading or delivery.
pub data Forecast { usage: Usage, start: Level, window: Window }

pub type Outlook = too_few_readings | too_little_time | no_use | known(Forecast)

pub fn outlook(history: History, tank: Litres, load: Litres) -> Outlook {
  require load <= tank
  claim (result is :too_few_readings) == (history.readings.size < 2)
  claim (result is :known(_)) == (history.usage() is some(measured) and measured.daily >= 1)
  claim if result is :known(found) {
    history.usage() == found.usage
      and found.usage.daily >= 1
      and found.window == window_from(found.start, found.usage.daily, tank, load)
  }

  if history.readings.size < 2 { return :too_few_readings }
  estimate = history.usage() else return :too_little_time
  daily = Rate.of(estimate.daily) else return :no_use

  last = history.readings[history.readings.size - 1]
  var start = Level.of_reading(last, tank)
  for delivery in history.deliveries {
    if delivery.at > last.at { start = start.filled_by(delivery, daily, tank) }
  }

  :known(Forecast { usage: estimate, start, window: window_from(start, daily, tank, load) })
}

pub fn Outlook.forecast(self) -> Forecast? {
  if self is :known(found) { found } else { none }
}

// A reading can be over the tank's size, if that size has been corrected since.
pub fn Level.of_reading(reading: Reading, tank: Litres) -> Level {
  Level { at: reading.at, litres: min(reading.litres, tank) }
}

pub fn Level.empty_at(self, daily: Rate) -> Moment { @at + time_to_use(@litres, daily) }

// What's left at a later moment, if nothing is delivered meanwhile.
pub fn Level.left_at(self, later: Moment, daily: Int) -> Litres {
  used = i128((later - @at).ms()) * daily / ms_a_day
  Int((@litres - used).clamp(0, @litres))
}

// A dry tank owes no water, and a full one takes no more.
pub fn Level.filled_by(self, delivery: Delivery, daily: Int, tank: Litres) -> Level {
  Level { at: delivery.at, litres: min(tank, @left_at(delivery.at, daily) + delivery.litres) }
}

fn window_from(start: Level, daily: Rate, tank: Litres, load: Litres) -> Window {
  excess = max(0, start.litres + load - tank)
  Window { fits_at: start.at + time_to_use(excess, daily), empty_at: start.empty_at(daily) }
}

fn time_to_use(litres: Int, daily: Rate) -> Duration {
  Duration.from_ms((litres * ms_a_day).ceil_div(daily))
}

// A tanker that comes in the window neither overflows the tank nor finds it dry, and one that comes
// at any other time does one or the other. The window never ends before it begins.
pub proof fn window_is_exact(
  start: Level,
  daily: Rate,
  tank: Litres,
  load: Litres,
  arrival: Moment,
) {
  require load <= tank and start.at <= arrival
  require start.at.micros() <= 1 << 58  // That's past the year 11000.

  spec found = window_from(start, daily, tank, load)
  claim (arrival >= found.fits_at) == (start.left_at(arrival, daily) + load <= tank)
  claim (arrival < found.empty_at) == (start.left_at(arrival, daily) > 0)
  claim found.fits_at <= found.empty_at
}
