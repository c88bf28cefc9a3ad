import ./test_dates { march }

test "Chennai's day begins at 18:30 UTC" {
  start = time.parse("2027-03-01T18:30:00Z") else panic("not a time")
  expect "{day(start - 1ms)}" == "2027-03-01" and "{day(start)}" == "2027-03-02"
  expect midnight(march(2)) == start
  expect moment(day(start + 7h), clock(start + 7h)) == start + 7h
  expect clock(start + 7h).hour == 7
}
