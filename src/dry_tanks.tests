// A dry tank's first tanker is for today or tomorrow, with or without a forecast.
import test_tabs { css, wait }
import server/scenarios { checkpoint, move_clock }
import ../share/test_dates { march, unbroken }
import ./buildings
import ./helpers {
  add_tanker, answers, confirm_day, deliver, move_tanker, offered, picked, read_tank, remove_line,
  seen_plan, signed_in, warning, with_building, with_tankers,
}
import ./main { play }
import ./proposals
import ./readings

test "a tank that ran dry two days ago gets a tanker for today or tomorrow"
    with scenarios, test_tabs {
  play(() => {
    (mani, devi, id) = with_building()
    read_tank(mani, id, day: -4, litres: 9_000)
    read_tank(mani, id, day: -2, litres: 3_000)
    add_tanker(devi, id, 1)
    for day in [0, 3] {
      expect move_tanker(devi, id, position: 0, day) fails e
        and e.message == "The tank is dry, so choose today or tomorrow."
    }

    office = devi.open_tab("/buildings/{id}")
    office.click("Change the day for Kaveri Flats")
    expect office.texts(css(".day strong")) == ["Mon 1 Mar", "Tue 2 Mar"]
    office.click(css("[value='2027-03-02']"))
    office.click("Propose it")
    tab = mani.open_tab("/")
    tab.click(unbroken("Confirm Tue 2 Mar"))
    office.visit("/runs")
    expect office.texts(css(".amount small")) == ["as early as possible"]
    expect office.is_visible("Confirmed")
    expect office.count(css(".trouble")) == 0 and tab.count(css(".trouble")) == 0

    mani.send(Server.readings.add(id, 19_000, none))
    wait(3s)
    expect answers(mani, id) == [(2, :confirmed)] and tab.texts(css(".figure"))[2] == "Fri 5 Mar"
    expect office.texts(css(".trouble")) == [
      "By the latest forecast, a full load won't fit that day. It fits from Fri 5 Mar, 6:30 am.",
    ]
    expect office.count(css(".amount small")) == 0
  })
}

// With no first reading, there's no forecast. The rest ran dry days ago, ran dry this morning, or
// will this afternoon.
test "whenever the board says dry, just today and tomorrow are offered and accepted"
    with scenarios, test_tabs {
  (first, day, last) = each(
    (none, -3, 0),
    (some(9_000), -3, 0),
    (some(9_000), -3, 3_000),
    (some(9_000), 0, 4_500),
    (some(9_000), 0, 5_200),
  )

  // The second is 12:30 am in Chennai, when it's still the day before in UTC.
  (later, today) = each((0h, 1), (10h, 2))
  play(() => {
    (mani, _, id) = with_building()
    if first is some(litres) { read_tank(mani, id, day - 1, litres) }
    read_tank(mani, id, day, last)
    move_clock(later)
    devi = signed_in("devi")
    office = devi.open_tab("/")
    is_dry = last != 5_200 or today == 2
    expect (office.texts(css(".stage")) == ["Dry"]) == is_dry

    names: List<Text> = ["Mon 1 Mar", "Tue 2 Mar", "Wed 3 Mar"]
    good_days: List<Int> = if is_dry { [today, today + 1] } else { [today] }
    office.click("Propose a day for Kaveri Flats")
    expect office.texts(css(".day strong")) == good_days.map(it => names[it - 1])
    expect office.texts(css(".day .hours")).all(it => (it == "as early as possible") == is_dry)
    for asked in 0..=4 {
      reply = devi.post_call(
        Server.proposals.propose(seen_plan(devi, id), picked(devi, id)?.id, march(asked))
      )
      expect reply.status() == if good_days.has(asked) { 200 } else { 400 }
      expect warning(devi, id) is none
    }
  })
}

test "only a dry tank's first tanker is to come as early as possible" with scenarios, test_tabs {
  play(() => {
    (mani, devi, id) = with_building()
    read_tank(mani, id, day: -4, litres: 9_000)
    read_tank(mani, id, day: -2, litres: 3_000)
    add_tanker(devi, id, 2)
    office = devi.open_tab("/runs")
    expect office.texts(css(".amount small")) == ["as early as possible"]
    expect offered(devi, id) == [1, 3, 4, 5]
    add_tanker(devi, id, 1)
    office.reload()
    expect office.texts(css(".amount small")) == ["as early as possible", "after 10:30 pm"]
    expect office.count(css(".trouble")) == 0
    expect devi.send(Server.buildings.one(id)).stage is :dry
  })
}

test "the run sheet doesn't give the driver of a dry tank an hour that has passed"
    with scenarios, test_tabs {
  play(() => {
    (mani, devi, id) = with_building()
    read_tank(mani, id, day: 0, litres: 5_000)
    read_tank(mani, id, day: 1, litres: 0)
    add_tanker(devi, id, 1)
    expect devi.open_tab("/runs").texts(css(".amount small")) == ["as early as possible"]
  })
}

test "a dry tank with no forecast gets one tanker, and then no more" with scenarios, test_tabs {
  play(() => {
    (mani, devi, id) = with_building()
    read_tank(mani, id, day: 1, litres: 0)
    since = checkpoint()
    add_tanker(devi, id, 1)
    wait(20s)
    expect since.outgoing_calls("MAIL mani@example.com").count(it => it.body.contains("Mon 1 Mar"))
      == 1
    confirm_day(mani, id)
    shown = mani.send(Server.buildings.one(id))
    expect shown.outlook.forecast() is none and shown.stage is :dry and warning(mani, id) is none
    expect devi.open_tab("/runs").texts(css(".amount small")) == ["as early as possible"]

    move_clock(30m)
    deliver(devi, id, day: 1, litres: 12_000, hour: 15, tanker: picked(devi, id))
    expect answers(devi, id).is_empty()
    for day in 1..=3 {
      expect add_tanker(devi, id, day) fails e and e.message.contains("has no forecast")
    }
  })
}

test "a tank whose only reading is empty gets no second tanker" with scenarios, test_tabs {
  first = each(1, 2)
  play(() => {
    (mani, devi, id) = with_building()
    read_tank(mani, id, day: 1, litres: 0)
    add_tanker(devi, id, first)
    for day in 1..=9 {
      expect add_tanker(devi, id, day) fails e
        and e.message == "This building has no forecast, so it can't have a second tanker."
    }

    office = devi.open_tab("/buildings/{id}")
    office.click("Add a tanker for Kaveri Flats")
    expect office.has_text(css("dialog"), "just one") and office.is_disabled("Propose it")
  })
}

test "of two tankers that lose their forecast, only a dry tank's first has no warning"
    with scenarios, test_tabs {
  play(() => {
    (mani, devi, id) = with_tankers([2, 4])
    for _ in 0..2 { remove_line(mani, id) }
    read_tank(mani, id, day: 1, litres: 0)
    tab = mani.open_tab("/")
    expect tab.texts(css(".open:not(:last-child) p")) == ["12,000 L, best as early as possible."]
    expect tab.texts(css(".open:last-child .trouble"))
      == ["There's no longer a forecast, so the load may not fit."]
    expect move_tanker(devi, id, position: 1, day: 1) fails e
      and e.message
        == unbroken("That would leave the tanker for Tue 2 Mar with no forecast to go by.")
  })
}
