import ../share/test_dates { march, march_at }
import ./samples { delivery, reading }

// These tests use a 20,000 L tank and a 12,000 L load.
fn outlook_of(readings: List<Reading>, deliveries: List<Delivery> = []) -> Outlook {
  outlook(History { readings, deliveries }, tank: 20_000, load: 12_000)
}

fn window_of(readings: List<Reading>, deliveries: List<Delivery> = []) -> Window {
  outlook_of(readings, deliveries).forecast()?.window else panic("there's no forecast")
}

test "each reason for having no forecast is told apart" {
  expect outlook_of([]) is :too_few_readings
  expect outlook_of([reading(1, 9_000)], [delivery(2, 6_000)]) is :too_few_readings
  expect outlook_of([reading(1, 9_000), reading(1, 8_000, hour: 9)]) is :too_little_time
  expect outlook_of([reading(1, 9_000), reading(5, 9_000)]) is :no_use
}

test "the window runs from the day that a load fits to the day that the tank is empty" {
  found = window_of([reading(1, 19_000), reading(3, 15_000)])
  expect found == Window { fits_at: march_at(6, 20), empty_at: march_at(10, 20) }
  expect [5, 6, 10, 11].map(day => found.has(march(day))) == [false, true, true, false]
}

test "a load that fitted at the last reading fits from then on" {
  expect window_of([reading(1, 10_000), reading(3, 6_000)])
    == Window { fits_at: march_at(3, 8), empty_at: march_at(6, 8) }
}

test "a delivery since the last reading moves the window, and an earlier one isn't added again" {
  readings: List<Reading> = [reading(1, 4_000), reading(3, 6_000)]
  expect window_of(readings, [delivery(3, 6_000), delivery(4, 12_000)])
    == Window { fits_at: march_at(8, 8), empty_at: march_at(12, 8) }
}

test "a delivery to a dry tank starts from nothing, and none takes it past full" {
  readings: List<Reading> = [reading(1, 18_000), reading(3, 14_000)]
  expect window_of(readings, [delivery(20, 12_000)]).empty_at == march_at(26, 8)
  expect window_of(readings, [delivery(4, 12_000)]).empty_at == march_at(14, 8)
}

test "a load as large as the tank fits only on the day that it's empty" {
  history = History { readings: [reading(1, 9_000), reading(2, 6_000)] }
  found = outlook(history, tank: 9_000, load: 9_000).forecast()?.window
  expect found == Window { fits_at: march_at(4, 8), empty_at: march_at(4, 8) }
}

test "a tank that's empty on the stroke of midnight is empty on the day after its window" {
  found = window_of([reading(1, 5_000), reading(2, 2_000)])
  expect found.empty_at == march_at(3, 0) and found.empty_day() == march(3)
  expect found.last_day() == march(2) and not found.has(march(3))
}

test "a window that's only the stroke of midnight still has its day" {
  found = Window { fits_at: march_at(3, 0), empty_at: march_at(3, 0) }
  expect [2, 3, 4].map(day => found.has(march(day))) == [false, true, false]
}

test "the largest tank at the slowest use still gets a date" {
  history = History { readings: [reading(1, 2_000_000), reading(2, 1_999_999)] }
  expect outlook(history, tank: 2_000_000, load: 1).forecast()?.window.last_day().year == 7502
}

type Hundreds = Int where 1 <= it <= 40
type DaysOfWater = Int where 0 <= it <= 3

// At 8 am a tanker may come, and then the tank may be read.
data Morning { brings: DaysOfWater, is_read: Bool }

// The caretaker reads the tank when they please, and the driver always says if it was dry.
test "a steady building is told when it will really be empty, however often it ran dry unseen" (
  hundreds: Hundreds,
  at_first: DaysOfWater,
  mornings: List<Morning>,
) {
  use = hundreds * 100
  tank = 2_000_000
  var level = at_first * use, history = History { readings: [reading(0, level)] }
  var empty_on = at_first, wet_days = 0, has_read_use = false
  for i, morning in mornings {
    day = i + 1
    if level > 0 { (level, wet_days) = (level - use, wet_days + 1) }
    load = morning.brings * use
    if load > 0 and level + load <= tank {
      history.deliveries.push(Delivery { ..delivery(day, load), was_dry: level == 0 })
      if level == 0 { wet_days = 0 }
      level += load
      empty_on = day + level / use
    }

    if morning.is_read {
      history.readings.push(reading(day, level))
      if level > 0 and wet_days > 0 { has_read_use = true }
      (wet_days, empty_on) = (0, day + level / use)
    }
  }

  // Until a day's use is read with water still left, the records only give a lower bound.
  found = outlook(history, tank, load: 1).forecast()
  if has_read_use {
    expect found?.usage.daily == use and found?.window.empty_at == march_at(empty_on, 8)
  } else {
    expect (found?.usage.daily else 0) <= use
  }

  if history.readings.size < 2 { expect found is none and history.usage() is none }
}
