import zone
import ./test_dates { march }

// The claims about Confirm take `day`'s word for how a date is written.
test "each day of four years is written as Stet's own calendar writes it" {
  for date in march(1).through(march(1_461)) {
    expect day(date, today: march(400))
      == if date.year == 2028 {
        zone.format("%a %-d\u{a0}%b", date.start_of_day())
      } else {
        zone.format("%a %-d\u{a0}%b %Y", date.start_of_day())
      }
  }
}
