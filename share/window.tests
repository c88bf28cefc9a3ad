import ./test_dates { march, march_at }

// Returns the minute of the day that a driver takes a time such as "4:30 pm" for. To them, a
// deadline of 12 am is the end of the day.
fn minute_of(time_text: Str, is_deadline: Bool) -> Int {
  (digits, half) = time_text.cut(' ')
  (hours, minutes) = digits.cut(':')
  hour = (hours.to_int() else panic("no hour")) % 12 + if half == "pm" { 12 } else { 0 }
  minute = hour * 60 + ((minutes else "0").to_int() else panic("no minute"))
  if is_deadline and minute == 0 { 24 * 60 } else { minute }
}

// Returns the first and last minutes that a driver would think are good.
fn as_read(hours: Text?) -> (Int, Int) {
  text = words.plain(hours else return (0, 24 * 60))
  if text.strip_prefix("after ") is some(start) { return (minute_of(start, false), 24 * 60) }
  if text.strip_prefix("before ") is some(end) { return (0, minute_of(end, true)) }
  (start, end) = (text.strip_prefix("from ") else panic("unknown words")).cut_text(" to ")
  (minute_of(start, false), minute_of(end else panic("no end"), true))
}

type Hour = Int where 0 <= it <= 48

test "a driver who keeps to a day's hours is within a minute of the window" (
  opens: Hour,
  closes: Hour,
) {
  (start, end) = (march_at(1, min(opens, closes)), march_at(1, max(opens, closes)))
  for extra in [0s, 1us, 29s, 1m - 1us, 1m, 30m] {
    for fits_at in [start, start + extra] {
      window = Window { fits_at, empty_at: end + extra }
      for day in 1..=4 {
        hours = window.hours_on(march(day))
        if window.has(march(day)) {
          midnight = march_at(day, 0)
          (first, last) = as_read(hours)
          expect (midnight + 1m * first - max(midnight, fits_at)).abs() <= 1m
          expect (midnight + 1m * last - min(midnight + 24h, window.empty_at)).abs() <= 1m
        } else {
          expect hours is none
        }
      }
    }
  }
}
