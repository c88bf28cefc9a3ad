// The time in which a tank has room for a full load, and hasn't yet run dry.
import time
import ./chennai
import ./words

pub data Window { fits_at: Moment, empty_at: Moment }

pub fn Window.first_day(self) -> time.Date { chennai.day(@fits_at) }

pub fn Window.empty_day(self) -> time.Date { chennai.day(@empty_at) }

// That's the day the tank is empty, unless it's empty from that day's very start.
pub fn Window.last_day(self) -> time.Date { chennai.day(max(@fits_at, @empty_at - 1us)) }

pub fn Window.has(self, day: time.Date) -> Bool {
  spec first = chennai.day_number_of(@fits_at)
  spec last_with_water = chennai.day_number_of(@empty_at - 1us)
  claim result == (first <= day.day_number() <= max(first, last_with_water))

  @first_day() <= day <= @last_day()
}

// A dry tank's window is over, if it had one, so these are its days instead.
pub fn is_today_or_tomorrow(day: time.Date, today: time.Date) -> Bool {
  claim result == (day == today or day.day_number() == today.day_number() + 1)

  0 <= time.days_between(today, day) <= 1
}

// Says which part of a day is inside the window, if it opens or the tank runs dry on that day.
pub fn Window.hours_on(self, day: time.Date) -> Text? {
  if not @has(day) { return none }

  // A deadline of "12 am" would be taken for the end of the day.
  deadline = words.clock(max(@empty_at, chennai.midnight(day) + 1m))
  match (day == @first_day(), day == @empty_day()) {
    (true, true) => "from {words.clock(@fits_at)} to {deadline}"
    (true, false) => "after {words.clock(@fits_at)}"
    (false, true) => "before {deadline}"
    (false, false) => none
  }
}

// No day on which a tanker could come is left out, and only the first and last have a bad hour.
pub proof fn days_cover_the_window(window: Window, arrival: Moment) {
  spec is_inside = window.fits_at <= arrival < window.empty_at
  claim if is_inside { window.has(chennai.day(arrival)) }
  claim if window.first_day() < chennai.day(arrival) < window.last_day() { is_inside }
}

// No day is offered on which a tanker would find the tank too full or already dry at every hour.
pub proof fn every_day_has_a_good_moment(window: Window, day: time.Date) {
  require window.fits_at < window.empty_at

  claim if window.has(day) {
    any arrival: Moment {
      window.fits_at <= arrival < window.empty_at
        and chennai.day_number_of(arrival) == day.day_number()
    }
  }

  spec earliest = if day == window.first_day() { window.fits_at } else { chennai.midnight(day) }
  prove if window.has(day) {
    window.fits_at <= earliest < window.empty_at
      and chennai.day_number_of(earliest) == day.day_number()
  }
}
