import zone
import ./chennai { march }

// Joins each number to a month, "am" or "pm" after it, as the app does. A tab's `texts` has
// ordinary spaces, but a target, an attribute and a refusal don't.
pub fn unbroken(text: Str) -> Text {
  var joined = ""
  for word in text.split(' ') {
    is_unit = ["am", "pm"].any(it => word.starts_with(it))
      or time.month_names.any(it => word.starts_with(it.first_bytes(3)))
    if joined.bytes.last() is some(last) {
      joined.add(if is_unit and last.is_digit() { "\u{a0}" } else { " " })
    }

    joined.add(word)
  }

  joined
}

expect unbroken("2 days to Thu 4 Mar 2028, 8 pm.") == "2 days to Thu 4\u{a0}Mar 2028, 8\u{a0}pm."

// The claims about Confirm take `day`'s word for how a date is written.
test "each day of four years is written as Stet's own calendar writes it" {
  for date in march(1).through(march(1_461)) {
    expect day(date, today: march(400))
      == if date.year == 2028 {
        zone.format("%a %-d\u{a0}%b", date.start_of_day())
      } else {
        zone.format("%a %-d\u{a0}%b %Y", date.start_of_day())
      }
  }
}
