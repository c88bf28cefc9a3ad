import test_tabs { css }
import server/scenarios
import ../share/test_dates { march_at }
import ./helpers { deliver, read_tank, with_building }
import ./main { play }
import ./samples { delivery, reading }

test "the line lies along the bottom while the tank is dry" {
  levels = steps(reading(1, 4_000), [delivery(6, 12_000)], daily: 2_000, tank: 20_000)
  expect levels.map(it => it.at) == [1, 3, 6, 6].map(day => march_at(day, 8))
  expect levels.map(it => it.litres) == [4_000, 0, 0, 12_000]
}

test "the chart draws each reading and delivery, and the window" with scenarios, test_tabs {
  play(() => {
    (mani, devi, id) = with_building()
    read_tank(mani, id, day: -2, litres: 6_000, hour: 0)
    deliver(devi, id, day: -1, litres: 10_000, hour: 0)
    read_tank(mani, id, day: 0, litres: 12_000, hour: 0)
    deliver(devi, id, day: 1, litres: 1_000, hour: 0)

    // The chart has the ten days from 26 February, so a day is 10% across. 2,000 L is 10% down.
    tab = mani.open_tab("/buildings/{id}")
    expect tab.attribute(css(".measured polyline"), "points")
      == "0.0,70.0 10.0,80.0 10.0,30.0 20.0,40.0"
    expect tab.attribute(css(".projected polyline"), "points")
      == "20.0,40.0 30.0,50.0 30.0,45.0 85.0,100.0"
    expect tab.attribute(css("rect.window"), "x") == "45"
      and tab.attribute(css("rect.window"), "width") == "40"
    expect tab.attribute(css(".room-line"), "y1") == "60%"
    expect tab.attribute(css("line.now"), "x1")?.starts_with("36.04") == true
    expect tab.attribute(css("circle.reading:last-of-type"), "cy") == "40%"
    expect tab.count(css("circle.delivery")) == 2
    expect tab.attribute(css("circle.delivery:first-of-type"), "cx") == "10%"
    expect tab.texts(css("text.date")) == ["26 Feb", "28 Feb", "2 Mar", "4 Mar", "6 Mar"]
    expect tab.texts(css("text.litres")) == ["0", "5,000", "10,000", "15,000", "20,000"]
    expect tab.is_visible("A load fits below 8,000 L")
  })
}
