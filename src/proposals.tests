// A dispatcher adds, moves and withdraws tankers.
import calls { Edit }
import tasks
import test_tabs { css, wait }
import server/scenarios { checkpoint, move_clock }
import ../share/test_dates { march, unbroken }
import ./buildings
import ./deliveries
import ./helpers {
  add_tanker, answers, busy_week, confirm_day, invited, move_tanker, offered, picked, press_unheard,
  read_tank, read_twice, remove_line, runs_out, seen_plan, seen_tanker, signed_in, with_building,
  with_proposal, with_tankers,
}
import ./main { play }
import ./samples { kaveri }
import ./state { Details }

test "a day can be proposed only in the window, and only until it has passed" with scenarios {
  play(() => {
    (mani, devi, id) = with_building()
    expect add_tanker(devi, id, 4) fails e and e.message.contains("has no forecast")
    read_twice(mani, id)
    expect add_tanker(devi, id, 2) fails e
      and e.message == unbroken("A full load won't fit until Wed 3 Mar.")
    expect add_tanker(devi, id, 8) fails e
      and e.message == unbroken("That's too late. The tank runs dry on Sun 7 Mar.")
    add_tanker(devi, id, 3)
    for day in 4..=7 { move_tanker(devi, id, position: 0, day) }

    // It's now 12:30 am on the 5th in Chennai, and still the 4th in UTC.
    move_clock(82h)
    expect move_tanker(signed_in("devi"), id, position: 0, day: 4) fails e
      and e.message == unbroken("Thu 4 Mar has already passed.")
    move_tanker(signed_in("devi"), id, position: 0, day: 5)
  })
}

test "a day can't be proposed if the tank is empty by the midnight that begins it"
    with scenarios, test_tabs {
  play(() => {
    // At 3,000 L a day, the last 2,000 L go in 16 hours.
    (mani, devi, id) = with_building()
    read_tank(mani, id, day: 0, litres: 5_000)
    read_tank(mani, id, day: 1, litres: 2_000)
    expect add_tanker(devi, id, 2) fails e
      and e.message == unbroken("That's too late. The tank runs dry on Tue 2 Mar.")

    office = devi.open_tab("/")
    expect office.texts(css(".empty-on")) == ["Tue 2 Mar"]
    expect office.texts(css(".fortnight .day-fits")) == ["1"]
    office.click("Propose a day for Kaveri Flats")
    expect office.texts(css(".day strong")) == ["Mon 1 Mar"]
    expect office.texts(css(".day .hours")) == ["after 8 am"]
  })
}

test "a tanker can't take another's room, and of two that are added at once just one is saved"
    with scenarios {
  days = each([4, 5], [5, 4])
  play(() => {
    (_, devi, id) = with_tankers([3])
    expect add_tanker(devi, id, 2) fails e
      and e.message == unbroken("That would leave the tanker for Wed 3 Mar with no room.")
    move_tanker(devi, id, position: 0, day: 2)

    (ravi, seen) = (invited("ravi", :dispatcher).0, seen_plan(devi, id))
    both = [
      devi.new_call(Server.proposals.propose(seen, none, march(days[0]))),
      ravi.new_call(Server.proposals.propose(seen, none, march(days[1]))),
    ]
    expect tasks.map(both, call => call.send()).count(reply => reply.contains("changed")) == 1
    expect answers(devi, id).size == 2
  })
}

test "a move that's refused for another tanker's sake changes and mails nothing"
    with test_tabs, scenarios {
  play(() => {
    (mani, devi, id) = with_tankers([2, 4], are_confirmed: true)
    wait(20s)
    since = checkpoint()
    expect move_tanker(devi, id, position: 0, day: 5) fails e
      and e.message
        == unbroken("That would leave the tanker for Thu 4 Mar until after the tank runs dry.")
    wait(20s)
    expect answers(mani, id) == [(2, :confirmed), (4, :confirmed)]
    expect since.outgoing_calls("MAIL").is_empty()
  })
}

test "a 31st tanker can't be added, but removing a delivery reopens one" with scenarios {
  play(() => {
    (mani, devi, id) = with_building(tank: 500_000)
    read_tank(mani, id, day: 0, litres: 19_000)
    read_tank(mani, id, day: 1, litres: 16_000)
    for _ in 0..30 { add_tanker(devi, id, 2) }
    expect add_tanker(devi, id, 2) fails e
      and e.message == "A building can have up to 30 open tankers."
    expect offered(devi, id).is_empty()

    devi.send(Server.deliveries.record(id, 12_000, none, false, picked(devi, id)))
    add_tanker(devi, id, 2)
    remove_line(devi, id)
    move_tanker(devi, id, position: 0, day: 3)
    expect answers(devi, id).size == 31
  })
}

test "an old screen can't withdraw a day that has been confirmed since" with scenarios {
  play(() => {
    (mani, devi, id) = with_proposal()
    seen = seen_tanker(devi, id)
    confirm_day(mani, id)
    expect devi.send(Server.proposals.withdraw(seen)) fails e and e.message.contains("has changed")
    expect answers(mani, id) == [(4, :confirmed)]
  })
}

test "another tanker's answer stops a proposal but not a withdrawal, and a new load stops both"
    with scenarios {
  play(() => {
    (mani, devi, id) = with_tankers([2, 4, 6])
    (plan, thursday, saturday) =
      (seen_plan(devi, id), seen_tanker(devi, id, 1), seen_tanker(devi, id, 2))
    confirm_day(mani, id)
    for (moved_id, day) in [(none, 8), (some(copy saturday.value.proposal.id), 7)] {
      expect devi.send(Server.proposals.propose(plan, moved_id, march(day))) fails e
        and e.message.contains("changed")
    }

    devi.send(Server.proposals.withdraw(saturday))
    newer = seen_plan(devi, id)
    _ = mani.send(Server.buildings.update(id, Edit.of(kaveri, Details { ..kaveri, load: 9_000 })))
    expect devi.send(Server.proposals.withdraw(thursday)) fails e and e.message.contains("changed")
    expect devi.send(Server.proposals.propose(newer, none, march(6))) fails e
      and e.message.contains("changed")
    expect answers(mani, id) == [(2, :confirmed), (4, :awaited)]
  })
}

// ## Through the page

test "a day is proposed, declined, changed, confirmed and withdrawn" with scenarios, test_tabs {
  play(() => {
    (mani, devi, id) = with_building()
    read_twice(mani, id)
    (tab, office) = (mani.open_tab("/"), devi.open_tab("/buildings/{id}"))
    office.click("Propose a day for Kaveri Flats")
    expect office.texts(css(".day strong"))
      == ["Wed 3 Mar", "Thu 4 Mar", "Fri 5 Mar", "Sat 6 Mar", "Sun 7 Mar"]
    expect office.texts(css(".day .hours"))
      == ["after 8 pm", "any time", "any time", "any time", "before 8 pm"]
    office.click(css("[value='2027-03-03']"))
    office.click("Propose it")
    expect not office.is_visible(unbroken("Confirm Wed 3 Mar"))

    wait(3s)
    expect tab.is_visible(unbroken("12,000 L, in 2 days, best after 8 pm."))
      and not tab.is_visible("Withdraw")
    tab.click("Not that day")
    tab.type("Note for the dispatcher", "Friday, please")
    tab.click("Decline it")

    wait(3s)
    office.click("Change the day for Kaveri Flats")
    expect office.is_visible(unbroken("Wed 3 Mar was declined: “Friday, please”"))
    office.click(css("[value='2027-03-05']"))
    office.click("Propose it")

    wait(3s)
    tab.click(unbroken("Confirm Fri 5 Mar"))
    expect tab.is_visible(unbroken("A tanker is confirmed for Fri 5 Mar"))

    office.reload()
    office.click("Withdraw")
    office.click("Withdraw it")
    wait(3s)
    expect tab.is_visible("No tanker is planned")
  })
}

test "tankers are added one after another, each in its own window" with scenarios, test_tabs {
  play(() => {
    (mani, devi, id) = with_tankers([])
    office = devi.open_tab("/buildings/{id}")
    for (button, days, hours, picked, end) in [
      ("Propose a day", "Tue 2 Mar, Wed 3 Mar", "after 8 am, before 4 pm", 2, "Fri 5 Mar, 4 pm"),
      ("Add a tanker", "Thu 4 Mar, Fri 5 Mar", "after 8 am, before 4 pm", 4, "Sun 7 Mar, 4 pm"),
      ("Add a tanker", "Sat 6 Mar, Sun 7 Mar", "after 8 am, before 4 pm", 6, "Tue 9 Mar, 4 pm"),
    ] {
      office.click("{button} for Kaveri Flats")
      expect office.texts(css(".day strong")).join(", ") == days
      expect office.texts(css(".day .hours")).join(", ") == hours
      office.click(css("[value='{march(picked)}']"))
      office.click("Propose it")
      expect runs_out(mani, id) == end
      expect office.texts(css(".figure")) == ["12,380 L", "6,000 L", "Tue 2 Mar", "Wed 3 Mar"]
    }

    confirm_day(mani, id, 1)
    for address in ["/", "/buildings/{id}"] {
      tab = mani.open_tab(address)
      expect tab.texts(css(".overview strong")) == ["3 tankers: 1 confirmed, 2 unanswered"]
      expect tab.texts(css(".open strong"))
        == ["Tue 2 Mar is proposed", "Thu 4 Mar is confirmed", "Sat 6 Mar is proposed"]
      expect tab.texts(css(".open p")) == List<Text>.filled(3, "12,000 L, best after 8 am.")
    }

    office.visit("/runs")
    expect office.texts(css(".run h2")) == ["Tue 2 Mar", "Thu 4 Mar", "Sat 6 Mar"]
    expect office.texts(css(".amount small")) == ["after 8 am", "after 8 am", "after 8 am"]
  })
}

test "of a long window, the first 28 days are offered" with scenarios, test_tabs {
  play(() => {
    (mani, devi, id) = with_building()
    read_tank(mani, id, day: -2, litres: 8_200)
    read_tank(mani, id, day: 0, litres: 8_000)
    office = devi.open_tab("/buildings/{id}")
    office.click("Propose a day for Kaveri Flats")
    days = office.texts(css(".day strong"))
    expect days.size == 28 and days[0] == "Mon 1 Mar" and days[27] == "Sun 28 Mar"
  })
}

test "the choice of days shows how busy each is with other buildings" with scenarios, test_tabs {
  play(() => {
    tab = busy_week().open_tab("/")
    tab.click("Change the day for Noyyal House")
    expect tab.texts(css(".day .others"))[..4]
      == ["1 other tanker", "no others", "no others", "2 other tankers"]
    tab.click("Cancel")
    tab.click("Kaveri Flats")
    tab.click("Change the day for Kaveri Flats")
    expect tab.texts(css(".day .others"))[..2] == ["no others", "1 other tanker"]
  })
}

test "a day that's withdrawn after a lost reply can be proposed again" with scenarios, test_tabs {
  play(() => {
    (_, devi, id) = with_tankers([])
    office = devi.open_tab("/buildings/{id}")
    office.click("Propose a day for Kaveri Flats")
    office.click(css("[value='2027-03-02']"))
    press_unheard(office, "Propose it")
    office.click("Cancel")
    office.click("Withdraw")
    office.click("Withdraw it")

    office.click("Propose a day for Kaveri Flats")
    office.click(css("[value='2027-03-02']"))
    office.click("Propose it")
    expect answers(devi, id) == [(2, :awaited)]
  })
}

test "changing the day says what it replaces, and withdrawing the only tanker asks first"
    with scenarios, test_tabs {
  play(() => {
    (mani, devi, id) = with_tankers([2])
    office = devi.open_tab("/buildings/{id}")
    office.click("Change the day for Kaveri Flats")
    expect office.texts(css("dialog .alert"))
      == ["This replaces Tue 2 Mar, which hasn't been answered."]
    confirm_day(mani, id)
    wait(3s)
    expect office.texts(css("dialog .alert"))
      == ["This replaces Tue 2 Mar, which is confirmed. The new day will need confirming."]

    office.reload()
    office.click("Withdraw")
    expect office.is_visible("Kaveri Flats will have none on the way.")
    expect answers(mani, id) == [(2, :confirmed)]
    office.click("Withdraw it")
    expect answers(mani, id).is_empty()
  })
}
