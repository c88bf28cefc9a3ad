import ../share/test_dates { march_at }
import ./samples { delivery, reading }

fn daily(readings: List<Reading>, deliveries: List<Delivery> = []) -> Int? {
  History { readings, deliveries }.usage()?.daily
}

test "one reading gives no daily use, whatever was delivered" {
  expect daily([]) is none
  expect daily([reading(2, 9_000)], [delivery(1, 6_000), delivery(3, 6_000)]) is none
}

test "readings have to cover twelve hours" {
  expect daily([reading(1, 9_000), reading(1, 8_000, hour: 19)]) is none
  expect daily([reading(1, 9_000), reading(1, 8_000, hour: 20)]) == 2_000
}

test "daily use allows for every delivery between two readings, and for no other" {
  deliveries: List<Delivery> = [
    delivery(0, 500), delivery(2, 12_000), delivery(4, 6_000), delivery(6, 700),
  ]
  expect daily([reading(1, 5_000), reading(5, 11_000)], deliveries) == 3_000
}

test "a delivery at the moment of a reading is counted once, before that reading" {
  history = History {
    readings: [reading(1, 5_000), reading(2, 15_000), reading(3, 13_500)],
    deliveries: [delivery(2, 12_000)],
  }

  expect history.spans().map(span => (span.delivered, span.used)) == [(12_000, 2_000), (0, 1_500)]
}

test "a long span weighs more than a short one" {
  // 8,000 L in three days is 2,666.67 L a day. The mean of the two rates would be 3,500.
  expect daily([reading(1, 10_000), reading(2, 4_000), reading(4, 2_000)]) == 2_667
}

test "a rise that no delivery explains is left out" {
  expect daily([reading(1, 9_000), reading(3, 5_000), reading(4, 16_000)]) == 2_000
  expect daily([reading(3, 5_000), reading(4, 16_000)]) is none
}

test "a tank that's found empty can raise the estimate, but not lower it" {
  expect daily([reading(1, 9_000), reading(3, 5_000), reading(13, 0)]) == 2_000
  expect daily([reading(1, 9_000), reading(3, 5_000), reading(4, 0)]) == 3_000
  expect daily([reading(3, 5_000), reading(13, 0)]) == 500
}

fn ticked(day: Int, litres: Litres, hour: Int = 8) -> Delivery {
  Delivery { ..delivery(day, litres, hour), was_dry: true }
}

test "a tick at or before the first reading is ignored" {
  readings: List<Reading> = [reading(2, 9_000), reading(3, 8_000)]
  expect daily(readings, [ticked(1, 6_000), ticked(2, 6_000)]) == 1_000
}

test "a tick loses none of the twelve hours, on either side" {
  expect daily([reading(1, 900), reading(1, 800, hour: 9)], [ticked(1, 6_000, hour: 20)]) == 1_800
  expect daily([reading(1, 0), reading(3, 5_000, hour: 20)], [ticked(3, 6_000)]) == 2_000
}

test "the water of one ticked delivery is used up by the next" {
  // 1,000 + 8,000 + 6,000 + 3,000 L go in six days.
  deliveries: List<Delivery> = [ticked(4, 6_000), delivery(5, 3_000), ticked(7, 12_000)]
  expect daily([reading(1, 9_000), reading(2, 8_000)], deliveries) == 3_000
}

type Small = Int where 1 <= it <= 40

// What happens on one day of a simulated building.
data Day { is_read: Bool, extra: Small }

test "a steady building's use is found exactly, however its tankers and readings fall" (
  hundreds: Small,
  days: List<Day>,
) {
  use = hundreds * 100
  var level = 5_000, history = History { readings: [reading(0, 5_000)] }
  for i, day in days {
    if level <= use {
      load = use + day.extra * 100
      history.deliveries.push(delivery(i, load, hour: 9))
      level += load
    }

    level -= use
    if day.is_read { history.readings.push(reading(i + 1, level)) }
  }

  expect history.usage()?.daily == if days.any(day => day.is_read) { some(use) } else { none }
}

type DaysOfWater = Int where 0 <= it <= 3

// A tanker may come just after the day begins, and the tank may be read as it ends.
data LeanDay { brings: DaysOfWater, is_read: Bool }

// The caretaker always reports an empty tank, and after that reads it when they please.
test "a steady building's use is found exactly, however long it waits with an empty tank" (
  hundreds: Small,
  at_first: DaysOfWater,
  days: List<LeanDay>,
) {
  use = hundreds * 100
  tank = 2_000_000
  var level = at_first * use, has_used = false, has_read_use = false
  var history = History { readings: [reading(0, level)] }
  for i, day in days {
    if day.brings > 0 and level + day.brings * use <= tank {
      history.deliveries.push(Delivery { at: march_at(i, 8) + 1ms, litres: day.brings * use })
      level += day.brings * use
    }

    runs_dry = level == use
    if level > 0 { (level, has_used) = (level - use, true) }
    if day.is_read or runs_dry {
      history.readings.push(reading(i + 1, level))
      has_read_use = has_used
    }
  }

  expect (history.usage()?.daily else 0) == if has_read_use { use } else { 0 }
}
