// In these scenes it's Monday 1 March, and the window is from Wednesday 3 to Sunday 7 March.
import tasks
import test_tabs { css, wait }
import server/scenarios { TestClient, checkpoint, kill, move_clock, start }
import ../share/test_dates { march, unbroken }
import ./buildings
import ./helpers {
  add_building, add_tanker, answers, choice, confirm_day, deliver, move_tanker, read_tank,
  read_twice, remove_line, seen_plan, seen_tanker, signed_in, with_building, with_proposal,
}
import ./logbook
import ./main { play }
import ./readings
import ./samples { kaveri }

fn warning(reader: TestClient, id: Str) -> schedule.Trouble? {
  reader.send(Server.buildings.one(id)).schedule.tankers.first()?.trouble
}

test "a day can be proposed only in the window, and only until it has passed" with scenarios {
  play(() => {
    (mani, devi, id) = with_building()
    expect add_tanker(devi, id, 4) fails e and e.message.contains("has no forecast")
    read_twice(mani, id)
    expect add_tanker(devi, id, 2) fails e
      and e.message == unbroken("A full load won't fit until Wed 3 Mar.")
    expect add_tanker(devi, id, 8) fails e
      and e.message == unbroken("That's too late. The tank runs dry on Sun 7 Mar.")
    add_tanker(devi, id, 3)
    for day in 4..=7 { move_tanker(devi, id, position: 0, day) }

    // It's now 12:30 am on the 5th in Chennai, and still the 4th in UTC.
    move_clock(82h)
    expect move_tanker(signed_in("devi"), id, position: 0, day: 4) fails e
      and e.message == unbroken("Thu 4 Mar has already passed.")
    move_tanker(signed_in("devi"), id, position: 0, day: 5)
  })
}

test "a day can't be proposed if the tank is empty by the midnight that begins it"
    with scenarios, test_tabs {
  play(() => {
    // At 3,000 L a day, the last 2,000 L go in 16 hours.
    (mani, devi, id) = with_building()
    read_tank(mani, id, day: 0, litres: 5_000)
    read_tank(mani, id, day: 1, litres: 2_000)
    expect add_tanker(devi, id, 2) fails e
      and e.message == unbroken("That's too late. The tank runs dry on Tue 2 Mar.")

    office = devi.open_tab("/")
    expect office.texts(css(".empty-on")) == ["Tue 2 Mar"]
    expect office.texts(css(".fortnight .day-fits")) == ["1"]
    office.click("Propose a day for Kaveri Flats")
    expect office.texts(css(".day strong")) == ["Mon 1 Mar"]
    expect office.texts(css(".day .hours")) == ["after 8 am"]
  })
}

test "a confirmation outlasts a crash, but not a change of date" with scenarios {
  play(() => {
    (mani, devi, id) = with_proposal()
    confirm_day(mani, id)
    kill()
    start([])
    expect answers(devi, id) == [(4, :confirmed)]
    move_tanker(devi, id, position: 0, day: 6)
    expect answers(devi, id) == [(6, :awaited)]
  })
}

test "an answer from an old screen is refused, even if the date has moved back" with scenarios {
  play(() => {
    (mani, devi, id) = with_proposal()
    seen = seen_tanker(mani, id)
    move_tanker(devi, id, position: 0, day: 6)
    expect mani.send(Server.proposals.confirm(seen)) fails e
      and e.message.contains(unbroken("It's now for Sat 6 Mar."))
    expect mani.send(Server.proposals.decline(seen, "")) fails e
      and e.message.contains("has changed")
    move_tanker(devi, id, position: 0, day: 4)
    expect mani.send(Server.proposals.confirm(seen)) fails e and e.message.contains("has changed")
    expect answers(mani, id) == [(4, :awaited)]

    devi.send(Server.proposals.withdraw(seen_tanker(devi, id)))
    expect mani.send(Server.proposals.confirm(seen)) fails e and e.message.contains("withdrawn")
  })
}

test "of a confirmation and a new date that are sent at once, just one is saved" with scenarios {
  is_reversed = each(false, true)
  play(() => {
    (mani, devi, id) = with_proposal()
    seen = seen_tanker(mani, id)
    var both = [
      mani.new_call(Server.proposals.confirm(seen)),
      devi.new_call(Server.proposals.propose(seen_plan(devi, id), seen.value.offer.id, march(6))),
    ]
    if is_reversed { both.reverse() }
    expect tasks.map(both, call => call.send()).count(reply => reply.contains("changed")) == 1
    expect answers(mani, id) is [(4, :confirmed)] | [(6, :awaited)]
  })
}

test "an old screen can't withdraw a day that has been confirmed since" with scenarios {
  play(() => {
    (mani, devi, id) = with_proposal()
    seen = seen_tanker(devi, id)
    confirm_day(mani, id)
    expect devi.send(Server.proposals.withdraw(seen)) fails e and e.message.contains("has changed")
    expect answers(mani, id) == [(4, :confirmed)]
  })
}

test "a day that has passed can't be confirmed" with scenarios {
  play(() => {
    (_, _, id) = with_proposal()
    move_clock(82h)
    expect confirm_day(signed_in("mani"), id) fails e
      and e.message.contains(unbroken("Thu 4 Mar has passed."))
  })
}

test "a confirmed day can be called off, but not confirmed again" with scenarios {
  play(() => {
    (mani, _, id) = with_proposal()
    confirm_day(mani, id)
    mani.send(Server.proposals.decline(seen_tanker(mani, id), "Road works"))
    expect confirm_day(mani, id) fails e and e.message.contains("You've declined")
    expect answers(mani, id) == [(4, :declined("Road works"))]
  })
}

test "neither side can take the other's part" with scenarios {
  play(() => {
    (mani, devi, id) = with_proposal()
    seen = seen_tanker(mani, id)
    expect move_tanker(mani, id, position: 0, day: 5) fails e and e.kind is :forbidden
    expect mani.send(Server.proposals.withdraw(seen)) fails e and e.kind is :forbidden
    for office in [devi, signed_in("admin")] {
      expect confirm_day(office, id) fails e and e.kind is :forbidden
      expect office.send(Server.proposals.decline(seen, "")) fails e and e.kind is :forbidden
    }
  })
}

test "a delivery closes the tanker that it's recorded as, early or late, and removing it reopens that"
    with scenarios {
  day = each(2, 4, 5)
  play(() => {
    (mani, _, id) = with_proposal()
    confirm_day(mani, id)
    move_clock(96h)
    devi = signed_in("devi")
    deliver(devi, id, day, litres: 500, hour: 7)
    expect answers(devi, id) == [(4, :confirmed)]
    deliver(devi, id, day, litres: 12_000, tanker: choice(devi, id))
    expect answers(devi, id).is_empty()
    deliver(devi, id, day, litres: 500, hour: 9)

    remove_line(devi, id, 2)
    expect answers(devi, id).is_empty()
    remove_line(devi, id, 1)
    expect answers(devi, id) == [(4, :confirmed)]
  })
}

test "a delivery is refused if its tanker has moved or gone, or was proposed after it"
    with scenarios {
  play(() => {
    (mani, devi, id) = with_proposal()
    thursday = choice(devi, id)
    expect deliver(devi, id, day: 1, litres: 500, hour: 14, tanker: thursday) fails e
      and e.message.contains(unbroken("last proposed on Mon 1 Mar, 2:30 pm"))
    move_tanker(devi, id, position: 0, day: 5)
    move_clock(2h)
    expect deliver(devi, id, day: 1, litres: 500, hour: 15, tanker: thursday) fails e
      and e.message.contains(unbroken("moved to Fri 5 Mar"))

    // An answer makes no difference.
    friday = choice(devi, id)
    mani.send(Server.proposals.decline(seen_tanker(mani, id), ""))
    deliver(devi, id, day: 1, litres: 500, hour: 15, tanker: friday)
    expect deliver(devi, id, day: 1, litres: 500, hour: 16, tanker: friday) fails e
      and e.message.contains("already recorded")
    expect devi.send(Server.logbook.lines(id)).count(it => it.kind is :delivery) == 1
  })
}

test "a proposal is flagged when the window or the load changes under it" with scenarios {
  play(() => {
    (mani, devi, id) = with_proposal()
    expect warning(mani, id) is none
    read_tank(mani, id, day: 1, litres: 4_000)
    expect warning(mani, id) == :too_late
    remove_line(mani, id)
    deliver(devi, id, day: 1, litres: 6_000)
    expect warning(mani, id) == :too_early
    remove_line(mani, id, 1)
    expect warning(mani, id) == :no_forecast
    _ = mani.send(Server.buildings.update(id, calls.Edit.of(kaveri, state.Details {
      ..kaveri,
      load: 6_000,
    })))

    expect warning(mani, id) == :other_load
  })
}

// ## A dry tank

test "a tank that ran dry two days ago gets a tanker for today or tomorrow"
    with scenarios, test_tabs {
  play(() => {
    (mani, devi, id) = with_building()
    read_tank(mani, id, day: -4, litres: 9_000)
    read_tank(mani, id, day: -2, litres: 3_000)
    add_tanker(devi, id, 1)
    for day in [0, 3] {
      expect move_tanker(devi, id, position: 0, day) fails e
        and e.message == "The tank is dry, so choose today or tomorrow."
    }

    office = devi.open_tab("/buildings/{id}")
    office.click("Change the day for Kaveri Flats")
    expect office.texts(css(".day strong")) == ["Mon 1 Mar", "Tue 2 Mar"]
    office.click(css("[value='2027-03-02']"))
    office.click("Propose it")
    tab = mani.open_tab("/")
    tab.click(unbroken("Confirm Tue 2 Mar"))
    office.visit("/runs")
    expect office.texts(css(".amount small")) == ["as early as possible"]
    expect office.is_visible("Confirmed")
    expect office.count(css(".trouble")) == 0 and tab.count(css(".trouble")) == 0

    mani.send(Server.readings.add(id, 19_000, none))
    wait(3s)
    expect answers(mani, id) == [(2, :confirmed)] and tab.texts(css(".figure"))[2] == "Fri 5 Mar"
    expect office.texts(css(".trouble")) == [
      "By the latest forecast, a full load won't fit that day. It fits from Fri 5 Mar, 6:30 am.",
    ]
    expect office.count(css(".amount small")) == 0
  })
}

test "a dry tank with no forecast gets one tanker, and then no more" with scenarios, test_tabs {
  play(() => {
    (mani, devi, id) = with_building()
    read_tank(mani, id, day: 1, litres: 0)
    since = checkpoint()
    add_tanker(devi, id, 1)
    wait(20s)
    expect since.outgoing_calls("MAIL mani@example.com").count(it => it.body.contains("Mon 1 Mar"))
      == 1
    confirm_day(mani, id)
    shown = mani.send(Server.buildings.one(id))
    expect shown.window is none and shown.stage is :dry and warning(mani, id) is none
    expect devi.open_tab("/runs").texts(css(".amount small")) == ["as early as possible"]

    move_clock(30m)
    deliver(devi, id, day: 1, litres: 12_000, hour: 15, tanker: choice(devi, id))
    expect answers(devi, id).is_empty()
    for day in 1..=3 {
      expect add_tanker(devi, id, day) fails e and e.message.contains("has no forecast")
    }
  })
}

// With no first reading, there's no forecast. The rest ran dry days ago, ran dry this morning, or
// will this afternoon.
test "whenever the board says dry, just today and tomorrow are offered and accepted"
    with scenarios, test_tabs {
  (first, day, last) = each(
    (none, -3, 0),
    (some(9_000), -3, 0),
    (some(9_000), -3, 3_000),
    (some(9_000), 0, 4_500),
    (some(9_000), 0, 5_200),
  )

  // The second is 12:30 am in Chennai, when it's still the day before in UTC.
  (later, today) = each((0h, 1), (10h, 2))
  play(() => {
    (mani, _, id) = with_building()
    if first is some(litres) { read_tank(mani, id, day - 1, litres) }
    read_tank(mani, id, day, last)
    move_clock(later)
    devi = signed_in("devi")
    office = devi.open_tab("/")
    is_dry = last != 5_200 or today == 2
    expect (office.texts(css(".stage")) == ["Dry"]) == is_dry

    names: List<Text> = ["Mon 1 Mar", "Tue 2 Mar", "Wed 3 Mar"]
    good_days: List<Int> = if is_dry { [today, today + 1] } else { [today] }
    office.click("Propose a day for Kaveri Flats")
    expect office.texts(css(".day strong")) == good_days.map(it => names[it - 1])
    expect office.texts(css(".day .hours")).all(it => (it == "as early as possible") == is_dry)
    for asked in 0..=4 {
      reply = devi.post_call(
        Server.proposals.propose(seen_plan(devi, id), choice(devi, id)?.id, march(asked))
      )
      expect reply.status() == if good_days.has(asked) { 200 } else { 400 }
      expect warning(devi, id) is none
    }
  })
}

// ## Through the page

test "a day is proposed, declined, changed, confirmed and withdrawn" with scenarios, test_tabs {
  play(() => {
    (mani, devi, id) = with_building()
    read_twice(mani, id)
    (tab, office) = (mani.open_tab("/"), devi.open_tab("/buildings/{id}"))
    office.click("Propose a day for Kaveri Flats")
    expect office.texts(css(".day strong"))
      == ["Wed 3 Mar", "Thu 4 Mar", "Fri 5 Mar", "Sat 6 Mar", "Sun 7 Mar"]
    expect office.texts(css(".day .hours"))
      == ["after 8 pm", "any time", "any time", "any time", "before 8 pm"]
    office.click(css("[value='2027-03-03']"))
    office.click("Propose it")
    expect not office.is_visible(unbroken("Confirm Wed 3 Mar"))

    wait(3s)
    expect tab.is_visible(unbroken("12,000 L, in 2 days, best after 8 pm."))
      and not tab.is_visible("Withdraw")
    tab.click("Not that day")
    tab.type("Note for the dispatcher", "Friday, please")
    tab.click("Decline it")

    wait(3s)
    office.click("Change the day for Kaveri Flats")
    expect office.is_visible(unbroken("Wed 3 Mar was declined: “Friday, please”"))
    office.click(css("[value='2027-03-05']"))
    office.click("Propose it")

    wait(3s)
    tab.click(unbroken("Confirm Fri 5 Mar"))
    expect tab.is_visible(unbroken("A tanker is confirmed for Fri 5 Mar"))

    office.reload()
    office.click("Withdraw")
    office.click("Withdraw it")
    wait(3s)
    expect tab.is_visible("No tanker is planned")
  })
}

test "of a long window, the first 28 days are offered" with scenarios, test_tabs {
  play(() => {
    (mani, devi, id) = with_building()
    read_tank(mani, id, day: -2, litres: 8_200)
    read_tank(mani, id, day: 0, litres: 8_000)
    office = devi.open_tab("/buildings/{id}")
    office.click("Propose a day for Kaveri Flats")
    days = office.texts(css(".day strong"))
    expect days.size == 28 and days[0] == "Mon 1 Mar" and days[27] == "Sun 28 Mar"
  })
}

test "a slow confirmation doesn't land on a date that was changed meanwhile"
    with scenarios, test_tabs {
  play(() => {
    (mani, devi, id) = with_proposal()
    tab = mani.open_tab("/")
    tab.set_network(:late_request(1s))
    tab.click(unbroken("Confirm Thu 4 Mar"))
    move_tanker(devi, id, position: 0, day: 6)
    wait(5s)
    expect tab.has_text(css("body"), unbroken("It's now for Sat 6 Mar."))
    expect answers(mani, id) == [(6, :awaited)]
    tab.click(unbroken("Confirm Sat 6 Mar"))
    expect answers(mani, id) == [(6, :confirmed)]
  })
}

test "a press just after the date changed on the screen confirms nothing"
    with scenarios, test_tabs {
  is_on_home = each(true, false)
  play(() => {
    (mani, devi, id) = with_proposal()
    tab = mani.open_tab(if is_on_home { "/" } else { "/buildings/{id}" })
    move_tanker(devi, id, position: 0, day: 6)
    wait(3s)
    expect tab.is_visible(unbroken("A tanker is proposed for Sat 6 Mar"))
    tab.click(unbroken("Confirm Sat 6 Mar"))
    expect answers(mani, id) == [(6, :awaited)]
    wait(3s)
    tab.click(unbroken("Confirm Sat 6 Mar"))
    expect answers(mani, id) == [(6, :confirmed)]
  })
}

test "each card confirms its own building's day" with scenarios, test_tabs {
  play(() => {
    (mani, devi, id) = with_proposal()
    tab = mani.open_tab("/")

    // This card comes first, and pushes the other along.
    nest = add_building(mani, "Adyar Nest")
    read_twice(mani, nest)
    add_tanker(devi, nest, 6)
    wait(3s)
    tab.click(unbroken("Confirm Thu 4 Mar"))
    expect answers(mani, id) == [(4, :confirmed)] and answers(mani, nest) == [(6, :awaited)]
  })
}

test "a confirmation that's sent again doesn't land on a newer date" with scenarios, test_tabs {
  was_received = each(true, false)
  play(() => {
    (mani, devi, id) = with_proposal()
    tab = mani.open_tab("/")
    tab.set_network(if was_received { :lost_reply(3) } else { :offline })
    tab.click(unbroken("Confirm Thu 4 Mar"))
    expect answers(mani, id) == [(4, if was_received { :confirmed } else { :awaited })]
    move_tanker(devi, id, position: 0, day: 6)
    tab.set_network(:ok)
    wait(1m)
    expect answers(mani, id) == [(6, :awaited)] and tab.is_visible(unbroken("Confirm Sat 6 Mar"))
  })
}

test "once its day has passed, a proposal says so and has no Confirm" with scenarios, test_tabs {
  play(() => {
    (_, _, id) = with_proposal()
    move_clock(82h)
    tab = signed_in("mani").open_tab("/")
    expect tab.is_visible("That day has passed, and no delivery is recorded.")
    expect not tab.is_visible(unbroken("Confirm Thu 4 Mar"))
    office = signed_in("devi").open_tab("/buildings/{id}")
    office.click("Change the day for Kaveri Flats")
    expect office.texts(css(".day strong")) == ["Fri 5 Mar", "Sat 6 Mar", "Sun 7 Mar"]
  })
}
