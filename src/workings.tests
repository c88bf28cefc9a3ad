import test_tabs { css }
import server/scenarios
import ../share/test_dates { unbroken }
import ./chart
import ./helpers { cells, deliver, read_tank, with_building }
import ./main { play }

test "the sums show each delivery, and which spans were left out" with scenarios, test_tabs {
  play(() => {
    (mani, devi, id) = with_building()
    read_tank(mani, id, day: -9, litres: 1_000)
    read_tank(mani, id, day: -5, litres: 0)
    read_tank(mani, id, day: -3, litres: 5_000)
    deliver(devi, id, day: -2, litres: 12_000)
    read_tank(mani, id, day: 0, litres: 10_000, hour: 20)

    tab = mani.open_tab("/buildings/{id}")
    tab.click("Daily use sums")
    expect tab.texts(css(".total")) == ["7,000 L used in 3.5 days makes 2,000 L a day."]
    expect cells(tab, 1)
      == ["Sun 28 Feb, 8 pm", "3.5 days", "5,000", "12,000", "10,000", "7,000", "Yes"]
    expect cells(tab, 2)[5..] == ["−5,000", "No, the level rose"]
    expect cells(tab, 3)[5..] == ["1,000", "No, it may have been dry"]
    expect tab.has_text(css(".alert"), unbroken("Thu 25 Feb, 8 am is 5,000 L higher"))
  })
}

test "after an empty reading, the sums and the chart begin with the tanker"
    with scenarios, test_tabs {
  play(() => {
    (mani, devi, id) = with_building()
    read_tank(mani, id, day: -7, litres: 0)
    read_tank(mani, id, day: -5, litres: 0)
    deliver(devi, id, day: -1, litres: 12_000)
    read_tank(mani, id, day: 0, litres: 10_000)

    tab = mani.open_tab("/buildings/{id}")
    tab.click("Daily use sums")
    expect tab.texts(css(".total")) == ["2,000 L used in 1 day makes 2,000 L a day."]
    expect cells(tab, 1)[1..] == ["1 day with water", "0", "12,000", "10,000", "2,000", "Yes"]
    expect cells(tab, 2)[1..] == ["0 minutes with water", "0", "0", "0", "0", "Yes"]
    expect mani.send(Server.chart.points(id)).measured.last()?.litres == 10_000
  })
}
