// Deliveries that are ticked "The tank was dry". Each figure was worked out by hand.
import test_tabs { css }
import server/scenarios { TestClient, kill, start }
import ../share/test_dates { march_at }
import ./buildings
import ./chart
import ./deliveries
import ./helpers { add_tanker, cells, deliver, read_tank, remove_line, seen_line, with_building }
import ./logbook
import ./main { play }
import ./readings
import ./workings

// Returns the daily use, when a load fits, and when the tank is empty.
fn figures(reader: TestClient, id: Str) -> (Int, Moment, Moment)? {
  found = try reader.send(Server.buildings.one(id)).outlook.forecast()
  (found.usage.daily, found.window.fits_at, found.window.empty_at)
}

test "a tank that its tanker found dry isn't promised water that it hasn't got"
    with scenarios, test_tabs {
  play(() => {
    (mani, devi, id) = with_building()
    read_tank(mani, id, day: -8, litres: 4_000)
    read_tank(mani, id, day: 1, litres: 10_000)
    office = devi.open_tab("/buildings/{id}")
    office.click("Record a delivery to Kaveri Flats")
    office.click("The tank was dry")
    office.click("It finished unloading earlier, not just now")
    office.type("Date", "2027-02-28")
    office.type("Time", "08:00")
    office.click("Save delivery")
    expect office.texts(css(".figure"))[1..] == ["2,000 L", "Tue 2 Mar", "Sat 6 Mar"]
    expect office.texts(css(".note"))[2..] == ["tomorrow, about 8 am", "in 5 days, about 8 am"]
  })
}

test "both people see a tick in the logbook, on its own delivery alone" with scenarios, test_tabs {
  play(() => {
    (mani, devi, id) = with_building()
    deliver(devi, id, day: -4, litres: 6_000)
    deliver(devi, id, day: 0, litres: 12_000, was_dry: true)
    read_tank(mani, id, day: 0, litres: 12_000)
    kill()
    start([])
    for person in [mani, devi] {
      tab = person.open_tab("/buildings/{id}")
      expect [1, 2, 3].map(row => copy cells(tab, row)[1])
        == ["Reading", "Delivery The tank was dry", "Delivery"]
    }
  })
}

test "the box starts unticked, for a dry tank too, and however it was left"
    with scenarios, test_tabs {
  ending = each("Save delivery", "Cancel", "reload")
  play(() => {
    (mani, devi, id) = with_building()
    read_tank(mani, id, day: 0, litres: 0)
    office = devi.open_tab("/buildings/{id}")
    office.click("Record a delivery to Kaveri Flats")
    expect not office.is_checked(css("[name=was_dry]"))
    office.click("The tank was dry")
    if ending == "reload" { office.reload() } else { office.click(ending) }
    office.click("Record a delivery to Kaveri Flats")
    expect not office.is_checked(css("[name=was_dry]"))
  })
}

test "a tick goes with its delivery, and an old screen can't remove the correction" with scenarios {
  play(() => {
    (_, devi, id) = with_building()
    deliver(devi, id, day: 0, litres: 12_000, was_dry: true)
    removal = Server.deliveries.remove(seen_line(devi, id))
    devi.send(removal)
    deliver(devi, id, day: 0, litres: 12_000)
    expect devi.send(removal) fails e and e.message.contains("changed")
    expect devi.send(Server.logbook.lines(id)).map(it => it.was_dry) == [false]
  })
}

test "a reading at a tick's own moment includes its delivery, and no tick is guessed"
    with scenarios, test_tabs {
  play(() => {
    (mani, devi, id) = with_building()
    read_tank(mani, id, day: -8, litres: 4_000)
    read_tank(mani, id, day: 1, litres: 10_000)
    deliver(devi, id, day: 0, litres: 12_000, was_dry: true)
    expect figures(mani, id) == (2_000, march_at(2, 8), march_at(6, 8))
    read_tank(mani, id, day: 0, litres: 12_000)
    expect figures(mani, id) == (2_000, march_at(2, 8), march_at(6, 8))

    tab = mani.open_tab("/buildings/{id}")
    tab.click("Daily use sums")
    expect tab.texts(css(".total")) == ["2,000 L used in 1 day makes 2,000 L a day."]
    expect [1, 2, 3].map(row => cells(tab, row).join(" | ")) == [
      "Mon 1 Mar, 8 am | 1 day | 12,000 | 0 | 10,000 | 2,000 | Yes",
      "Sun 28 Feb, 8 am | 0 minutes with water | 0 | 12,000 | 12,000 | 0 | Yes",
      "Sun 28 Feb, 8 am (tanker found it dry) | 8 days | 4,000 | 0 | 0 | 4,000 | No, it may have been dry",
    ]

    remove_line(mani, id, 1)
    remove_line(devi, id, 1)
    deliver(devi, id, day: 0, litres: 12_000)
    expect figures(mani, id)?.0 == 667
  })
}

test "a tick since the last reading counts in daily use, the level, the sums and the chart"
    with scenarios, test_tabs {
  play(() => {
    (mani, devi, id) = with_building()
    read_tank(mani, id, day: -3, litres: 10_000)
    read_tank(mani, id, day: -2, litres: 9_000)
    deliver(devi, id, day: 1, litres: 12_000, was_dry: true)
    expect figures(mani, id) == (2_500, march_at(2, 22) + 24m, march_at(6, 3) + 12m)

    drawn = mani.send(Server.chart.points(id))
    expect drawn.measured.last().map(it => (it.at, Int(it.litres))) == (march_at(1, 8), 0)
    expect drawn.projected.map(it => Int(it.litres)) == [0, 0, 12_000, 0]
    expect drawn.projected.map(it => it.at - march_at(1, 8)) == [0s, 0s, 0s, 115h + 12m]

    tab = mani.open_tab("/buildings/{id}")
    expect tab.is_visible("Last read 3 days ago: 9,000 L.")
      and tab.count(css("circle.reading")) == 2
    tab.click("Daily use sums")
    expect tab.texts(css(".total")) == ["10,000 L used in 4 days makes 2,500 L a day."]
    expect cells(tab, 1)[1..] == ["3 days", "9,000", "0", "0", "9,000", "Yes"]

    remove_line(devi, id)
    deliver(devi, id, day: 1, litres: 12_000)
    expect figures(mani, id) == (1_000, march_at(11, 8), march_at(19, 8))
  })
}

test "one reading gives no forecast, whatever is ticked" with scenarios {
  play(() => {
    (mani, devi, id) = with_building()
    read_tank(mani, id, day: -8, litres: 4_000)
    for day in [-6, 0] { deliver(devi, id, day, litres: 12_000, was_dry: true) }
    shown = mani.send(Server.buildings.one(id))
    expect shown.outlook is :too_few_readings and shown.stage is :no_forecast
    expect mani.send(Server.workings.sums(id)).is_empty()
    for day in 0..=7 {
      expect add_tanker(devi, id, day) fails e and e.message.contains("has no forecast")
    }
  })
}

test "a tick takes none of a day's 24 readings" with scenarios {
  play(() => {
    (mani, devi, id) = with_building()
    deliver(devi, id, day: 1, litres: 6_000, was_dry: true)
    for _ in 0..24 { mani.send(Server.readings.add(id, 5_000, none)) }
    deliver(devi, id, day: 1, litres: 6_000, hour: 9, was_dry: true)
  })
}
