// Dates for tests, and how the app writes them. They're here so that share/'s tests have them too.
import time
import ./chennai

// Scenes begin on Monday 1 March 2027, at 2:30 pm in Chennai. Day 0 is the last of February.
pub fn march(day_of_month: Int) -> time.Date {
  time.Date { year: 2027, month: 3, day: 1 }.plus_days(day_of_month - 1) else panic("no such day")
}

pub fn march_at(day_of_month: Int, hour: Int) -> Moment {
  chennai.midnight(march(day_of_month)) + 1h * hour
}

// Joins each number to a month, "am" or "pm" after it, as the app does. A tab's `texts` has
// ordinary spaces, but a target, an attribute and a refusal don't.
pub fn unbroken(text: Str) -> Text {
  var joined = ""
  for word in text.split(' ') {
    is_unit = ["am", "pm"].any(it => word.starts_with(it))
      or time.month_names.any(it => word.starts_with(it.first_bytes(3)))
    if joined.bytes.last() is some(last) {
      joined.add(if is_unit and last.is_digit() { "\u{a0}" } else { " " })
    }

    joined.add(word)
  }

  joined
}

expect unbroken("2 days to Thu 4 Mar 2028, 8 pm.") == "2 days to Thu 4\u{a0}Mar 2028, 8\u{a0}pm."
