// Scenes begin on Monday 1 March 2027, at 2:30 pm in Chennai. Day 0 is the last of February.
pub fn march(day_of_month: Int) -> time.Date {
  time.Date { year: 2027, month: 3, day: 1 }.plus_days(day_of_month - 1) else panic("no such day")
}

pub fn march_at(day_of_month: Int, hour: Int) -> Moment {
  midnight(march(day_of_month)) + 1h * hour
}

test "Chennai's day begins at 18:30 UTC" {
  start = time.parse("2027-03-01T18:30:00Z") else panic("not a time")
  expect "{day(start - 1ms)}" == "2027-03-01" and "{day(start)}" == "2027-03-02"
  expect midnight(march(2)) == start
  expect moment(day(start + 7h), clock(start + 7h)) == start + 7h
  expect clock(start + 7h).hour == 7
}
