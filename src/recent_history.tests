// Which records count toward a forecast: the last 30 days, and none from before a gap of over 45.
import test_tabs { css }
import server/scenarios { TestClient }
import ../share/test_dates { march_at }
import ./buildings
import ./helpers { add_tanker, cells, deliver, offered, read_tank, with_building }
import ./main { play }
import ./workings

fn daily_use(reader: TestClient, id: Str) -> Int? {
  reader.send(Server.buildings.one(id)).outlook.forecast()?.usage.daily
}

// ## The last 30 days

test "daily use covers the last 30 days of readings, with their deliveries" with scenarios {
  play(() => {
    (mani, devi, id) = with_building()
    read_tank(mani, id, day: -41, litres: 20_000)
    read_tank(mani, id, day: -40, litres: 10_000)
    deliver(devi, id, day: -35, litres: 12_000)
    read_tank(mani, id, day: -29, litres: 18_000)
    read_tank(mani, id, day: 0, litres: 2_000)
    expect mani.send(Server.buildings.list())[0].outlook.forecast()?.usage.daily == 500
  })
}

test "a reading exactly 30 days before the last is the oldest that counts" with scenarios {
  play(() => {
    (mani, _, id) = with_building()
    read_tank(mani, id, day: -31, litres: 20_000)
    read_tank(mani, id, day: -30, litres: 10_000)
    read_tank(mani, id, day: 0, litres: 4_000)
    expect daily_use(mani, id) == 200
  })
}

test "the 30 days and the request for a new reading go by the caretaker's readings"
    with scenarios, test_tabs {
  play(() => {
    (mani, devi, id) = with_building()
    read_tank(mani, id, day: -45, litres: 20_000)
    deliver(devi, id, day: -44, litres: 12_000, was_dry: true)
    read_tank(mani, id, day: -40, litres: 20_000)
    read_tank(mani, id, day: -35, litres: 10_000)
    read_tank(mani, id, day: -10, litres: 5_000)
    deliver(devi, id, day: 0, litres: 12_000, was_dry: true)

    // The 30 days begin on day -40, and 20,000 L went in the 40 days from then to the last tick.
    expect daily_use(mani, id) == 500
    expect mani.send(Server.workings.sums(id)).size == 3
    expect mani.open_tab("/")
      .is_visible("Last read 11 days ago: 5,000 L. It's time for a new reading.")
  })
}

// ## Long gaps

test "a reading from before the monsoon doesn't hide that a tank is nearly empty"
    with scenarios, test_tabs {
  play(() => {
    (mani, devi, id) = with_building()
    read_tank(mani, id, day: -90, litres: 20_000)
    deliver(devi, id, day: -18, litres: 12_000, was_dry: true)
    read_tank(mani, id, day: 0, litres: 14_000)
    expect daily_use(mani, id) is none and offered(devi, id).is_empty()
    expect add_tanker(devi, id, 2) fails e and e.message.contains("has no forecast")
    for address in ["/", "/buildings/{id}"] {
      expect mani.open_tab(address).has_text(css(".no-forecast"), "It takes a second")
    }

    read_tank(mani, id, day: 1, litres: 8_000)
    tab = mani.open_tab("/buildings/{id}")
    expect tab.texts(css(".figure"))[1..] == ["6,000 L", "Mon 1 Mar", "Tue 2 Mar"]
    expect tab.texts(css(".note"))[3] == "tomorrow, about 4 pm" and tab.is_visible("Running low")
    expect tab.count(css("circle.reading")) == 2 and tab.count(css("circle.delivery")) == 0
    expect tab.count(css("tbody tr")) == 4
    tab.click("Daily use sums")
    expect tab.count(css("tbody tr")) == 1
    expect cells(tab, 1) == ["Mon 1 Mar, 8 am", "1 day", "14,000", "0", "8,000", "6,000", "Yes"]
  })
}

test "a gap of exactly 45 days counts, and one that's an hour longer doesn't" with scenarios {
  (hour, daily) = each((8, 261), (7, 6_000))
  play(() => {
    (mani, _, id) = with_building()
    read_tank(mani, id, day: -45, litres: 20_000, hour)
    read_tank(mani, id, day: 0, litres: 14_000)
    read_tank(mani, id, day: 1, litres: 8_000)
    expect daily_use(mani, id) == daily
  })
}

test "a building that's read monthly keeps its forecast" with scenarios {
  play(() => {
    (mani, devi, id) = with_building()
    read_tank(mani, id, day: -30, litres: 20_000)
    for day in [-18, -8] { deliver(devi, id, day, litres: 12_000) }
    read_tank(mani, id, day: 1, litres: 13_000)
    expect daily_use(mani, id) == 1_000
    expect mani.send(Server.buildings.one(id)).outlook.forecast()?.window.empty_at
      == march_at(14, 8)
  })
}
