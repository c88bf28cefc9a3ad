import zone
import ./chennai { march }

// The claims about Confirm take `day`'s word for how a date is written.
test "each day of four years is written as Stet's own calendar writes it" {
  for date in march(1).through(march(1_461)) {
    expect day(date) == zone.format("%a %-d %b", date.start_of_day())
  }
}
