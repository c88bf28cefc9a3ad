// How amounts and dates are written, on the page and in the server's messages.
import time
import ./chennai

// Groups the digits as is usual in India, as in 1,20,000.
pub fn number(n: Int) -> Text {
  digits = "{n.abs()}"
  var text = if n < 0 { "−" } else { "" }
  for i, digit in digits.bytes {
    left = digits.size - i
    if i > 0 and left >= 3 and left % 2 == 1 { text.add(",") }
    text.add("{Char(digit)}")
  }

  text
}

pub fn litres(n: Int) -> Text { "{number(n)} L" }

const weekday_names: [Str; 7] = ["Mon", "Tue", "Wed", "Thu", "Fri", "Sat", "Sun"]

pub fn weekday(date: time.Date) -> Text { weekday_names[time.days_between(date.monday(), date)] }

// This and `clock` use a space that a line can't break at.
pub fn day_and_month(date: time.Date) -> Text {
  "{date.day}\u{a0}{time.month_names[date.month - 1].first_bytes(3)}"
}

// Gives the year too, if it isn't this one.
pub fn day(date: time.Date, today: time.Date) -> Text {
  year = if date.year == today.year { "" } else { " {date.year}" }
  "{weekday(date)} {day_and_month(date)}{year}"
}

pub fn clock(at: Moment) -> Text {
  time.TimeOfDay { hour, minute, .. } = chennai.clock(at)
  minutes = if minute == 0 { "" } else { ":{minute.zero_pad(2)}" }
  half = if hour < 12 { "am" } else { "pm" }
  "{(hour + 11) % 12 + 1}{minutes}\u{a0}{half}"
}

pub fn moment(at: Moment, today: time.Date) -> Text { "{day(chennai.day(at), today)}, {clock(at)}" }

// Gives the same words with ordinary spaces, as for a mail.
pub fn plain(text: Str) -> Text { text.replace("\u{a0}", " ") }

pub fn from_today(date: time.Date, today: time.Date) -> Text {
  match time.days_between(today, date) {
    0 => "today"
    1 => "tomorrow"
    -1 => "yesterday"
    days if days > 0 => "in {number(days)} days"
    days => "{number(-days)} days ago"
  }
}

// Gives days to the nearest tenth, or hours or minutes for less than a day.
pub fn length(duration: Duration) -> Text {
  if duration < 1h { return (duration / 1m).with_noun("minute", "minutes") }
  if duration < 24h { return ((duration + 30m) / 1h).with_noun("hour", "hours") }
  tenths = (duration * 10 + 12h) / 24h
  if tenths % 10 == 0 {
    (tenths / 10).with_noun("day", "days")
  } else {
    "{tenths / 10}.{tenths % 10} days"
  }
}

expect [59m, 90m, 24h, 60h, 71h].map(length)
  == ["59 minutes", "2 hours", "1 day", "2.5 days", "3 days"]

expect [0, 999, 1_000, 12_000, 120_000, -2_000_000].map(number)
  == ["0", "999", "1,000", "12,000", "1,20,000", "−20,00,000"]

expect [390m, 1115m].map(later => moment(Moment.epoch() + later, time.date(Moment.epoch())))
  == ["Thu 1\u{a0}Jan, 12\u{a0}pm", "Fri 2\u{a0}Jan, 12:05\u{a0}am"]

expect moment(Moment.epoch(), time.Date { year: 1971, month: 1, day: 1 })
  == "Thu 1\u{a0}Jan 1970, 5:30\u{a0}am"
