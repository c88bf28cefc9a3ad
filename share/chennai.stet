// Chennai's calendar and clock, which the app uses wherever the server or the device is.
import time

// India has had no daylight saving time since 1945.
const utc_offset = 330m

pub fn day(at: Moment) -> time.Date {
  claim result.day_number() == day_number_of(at)

  time.date(at + utc_offset)
}

// Counts days from 1 January 1970. Each begins at 18:30 UTC, and dates stop at the years 0 and
// 9999.
pub spec fn day_number_of(at: Moment) -> Int {
  minutes = at.micros().floor_div(60_000_000)
  days = (minutes - (18 * 60 + 30)).floor_div(24 * 60) + 1
  max(-719_528, min(days, 2_932_896))
}

pub fn clock(at: Moment) -> time.TimeOfDay { time.time_of_day(at + utc_offset) }

pub fn moment(date: time.Date, of_day: time.TimeOfDay) -> Moment { date.at(of_day) - utc_offset }

pub fn midnight(date: time.Date) -> Moment { date.start_of_day() - utc_offset }

// Returns `count` days in a row, from `first` on.
pub fn days_from(first: time.Date, count: Size) -> List<time.Date> {
  List.filled_by(count, i => day(midnight(first) + 24h * i))
}
