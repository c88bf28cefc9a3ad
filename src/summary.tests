// What a caretaker's card shows. Each figure here was worked out by hand.
import calls { Edit }
import test_tabs { css }
import server/scenarios { move_clock }
import ../share/test_dates { march_at }
import ./buildings
import ./helpers {
  deliver, enter_reading, read_tank, read_twice, signed_in, with_building, with_tankers,
}
import ./logbook
import ./main { play }
import ./samples { kaveri }

test "the forecast appears with the second reading, and not the first" with scenarios, test_tabs {
  play(() => {
    tab = with_building().0.open_tab("/")
    expect tab.has_text(css(".no-forecast"), "No readings yet.")
    enter_reading(tab, "19000", "2027-02-26")
    expect tab.has_text(css(".no-forecast"), "One reading isn't enough")
    expect tab.count(css(".figure")) == 0 and tab.is_visible("No forecast")

    enter_reading(tab, "15000", "2027-02-28")

    // It's 30.5 hours later, so 2,541 L have gone.
    expect tab.texts(css(".figure")) == ["12,460 L", "2,000 L", "Wed 3 Mar", "Sun 7 Mar"]
    expect tab.texts(css(".note"))
      == ["estimated", "over 2 days", "in 2 days, about 8 pm", "in 6 days, about 8 pm"]
    expect tab.is_visible("Last read yesterday: 15,000 L.") and tab.is_visible("No room yet")
    expect tab.attribute(css(".water"), "style")?.contains("62%") == true
    expect tab.attribute(css(".room"), "style")?.contains("60%") == true
  })
}

test "readings that are too close, or that show no use, give no forecast and say why"
    with scenarios, test_tabs {
  play(() => {
    (mani, devi, id) = with_building()
    for hour in [8, 14] { read_tank(mani, id, day: 1, litres: 14_000, hour) }
    expect mani.open_tab("/").has_text(
      css(".no-forecast"),
      "takes two readings with at least 12 hours of water between them",
    )

    read_tank(mani, id, day: 0, litres: 14_000)
    expect mani.open_tab("/").texts(css(".no-forecast"))
      == ["No forecast yet, because the readings show no water being used."]
    office = devi.open_tab("/")
    expect office.is_visible("Not known") and office.is_visible("Waiting for more readings")
  })
}

test "a reading by eye is saved once, though its reply is lost" with scenarios, test_tabs {
  play(() => {
    (mani, _, id) = with_building()
    tab = mani.open_tab("/")
    tab.click("Add a reading for Kaveri Flats")
    tab.type("Litres in the tank", "25000")
    tab.click("Save reading")
    expect tab.is_visible("The tank only holds 20,000 L.")
    tab.click("¾")
    tab.set_network(:lost_reply(1))
    tab.click("Save reading")
    test_tabs.wait(10s)
    expect tab.is_visible("Last read today: 15,000 L.")
    expect mani.send(Server.logbook.lines(id)).size == 1
  })
}

test "a tank goes from having no room to being dry as the days pass" with scenarios, test_tabs {
  play(() => {
    (mani, _, id) = with_building()
    read_twice(mani, id)

    // These reach 7:30 and 8:30 pm on each of 3, 5 and 7 March.
    stages = [53h, 1h, 47h, 1h, 47h, 1h].map(step => {
      move_clock(step)
      signed_in("mani").send(Server.buildings.list())[0].stage
    })

    expect stages == [:no_room, :has_room, :has_room, :running_low, :running_low, :dry]
    tab = signed_in("mani").open_tab("/")
    expect tab.texts(css(".figure")) == ["0 L", "2,000 L", "Now", "Sun 7 Mar"]
    expect tab.is_visible("Last read 7 days ago: 15,000 L. It's time for a new reading.")
  })
}

test "a tank whose only reading is empty is dry until a tanker comes" with scenarios {
  play(() => {
    (mani, devi, id) = with_building()
    read_tank(mani, id, day: 0, litres: 0)
    expect devi.send(Server.buildings.list())[0].stage is :dry
    deliver(devi, id, day: 0, litres: 500)  // The reading already includes this one.
    expect devi.send(Server.buildings.list())[0].stage is :dry
    deliver(devi, id, day: 1, litres: 12_000)
    expect devi.send(Server.buildings.list())[0].stage is :no_forecast
  })
}

test "an empty reading is dry despite a delivery at the same moment" with scenarios {
  play(() => {
    (mani, devi, id) = with_building()
    read_tank(mani, id, day: 0, litres: 100, hour: 7)
    read_tank(mani, id, day: 0, litres: 0)
    deliver(devi, id, day: 0, litres: 500)
    expect devi.send(Server.buildings.one(id)).stage is :dry
  })
}

test "the days that an empty tank waited for its tanker don't lower its daily use" with scenarios {
  play(() => {
    (mani, devi, id) = with_building()
    read_tank(mani, id, day: -5, litres: 0)
    deliver(devi, id, day: -1, litres: 12_000)
    read_tank(mani, id, day: 0, litres: 10_000)

    // 2,000 L went in the one day that there was water, so the rest lasts five more.
    shown = mani.send(Server.buildings.one(id))
    expect shown.outlook.forecast()?.usage.daily == 2_000
    expect shown.outlook.forecast()?.window.empty_at == march_at(5, 8)
  })
}

test "deliveries since the last reading are added in the order that they came" with scenarios {
  play(() => {
    (mani, devi, id) = with_building()
    read_tank(mani, id, day: -9, litres: 6_000)
    read_tank(mani, id, day: -7, litres: 2_000)
    deliver(devi, id, day: 0, litres: 12_000)
    deliver(devi, id, day: -4, litres: 12_000)

    // The first found the tank dry, and 4,000 L of it was left when the second came.
    expect mani.send(Server.buildings.one(id)).outlook.forecast()?.window.last_day().day == 8
  })
}

test "a tank that's corrected to less than its last reading starts from full"
    with scenarios, test_tabs {
  play(() => {
    (mani, devi, id) = with_tankers([])
    _ = mani.send(Server.buildings.update(id, Edit.of(kaveri, Details { ..kaveri, tank: 13_000 })))
    tab = mani.open_tab("/")
    expect tab.texts(css(".figure"))[1..] == ["6,000 L", "Wed 3 Mar", "Wed 3 Mar"]
    expect tab.texts(css(".note"))[2..] == ["in 2 days, about 8 am", "in 2 days, about 12 pm"]
    expect tab.is_visible("Last read today: 14,000 L.")

    office = devi.open_tab("/")
    office.click("Propose a day for Kaveri Flats")
    expect office.texts(css(".day strong")) == ["Wed 3 Mar"]
    expect office.texts(css(".day .hours")) == ["from 8 am to 12 pm"]
  })
}
