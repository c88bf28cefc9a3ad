// Several tankers for one building. It's Monday 1 March at 2:30 pm, and a load is 12,000 L.
import calls { Edit }
import tasks
import test_tabs { css, wait }
import server/scenarios { checkpoint, set_peer }
import ../share/test_dates { march, unbroken }
import ./buildings
import ./helpers {
  add_tanker, answers, confirm_day, invited, mails_saying, move_tanker, offered, press_unheard,
  read_tank, runs_out, seen_plan, seen_tanker, with_building, with_tankers,
}
import ./main { play }
import ./proposals
import ./samples { kaveri }
import ./state { Details }

test "tankers are added one after another, each in its own window" with scenarios, test_tabs {
  play(() => {
    (mani, devi, id) = with_tankers([])
    office = devi.open_tab("/buildings/{id}")
    for (button, days, hours, picked, end) in [
      ("Propose a day", "Tue 2 Mar, Wed 3 Mar", "after 8 am, before 4 pm", 2, "Fri 5 Mar, 4 pm"),
      ("Add a tanker", "Thu 4 Mar, Fri 5 Mar", "after 8 am, before 4 pm", 4, "Sun 7 Mar, 4 pm"),
      ("Add a tanker", "Sat 6 Mar, Sun 7 Mar", "after 8 am, before 4 pm", 6, "Tue 9 Mar, 4 pm"),
    ] {
      office.click("{button} for Kaveri Flats")
      expect office.texts(css(".day strong")).join(", ") == days
      expect office.texts(css(".day .hours")).join(", ") == hours
      office.click(css("[value='{march(picked)}']"))
      office.click("Propose it")
      expect runs_out(mani, id) == end
      expect office.texts(css(".figure")) == ["12,380 L", "6,000 L", "Tue 2 Mar", "Wed 3 Mar"]
    }

    confirm_day(mani, id, 1)
    for address in ["/", "/buildings/{id}"] {
      tab = mani.open_tab(address)
      expect tab.texts(css(".overview strong")) == ["3 tankers: 1 confirmed, 2 unanswered"]
      expect tab.texts(css(".open strong"))
        == ["Tue 2 Mar is proposed", "Thu 4 Mar is confirmed", "Sat 6 Mar is proposed"]
      expect tab.texts(css(".open p")) == List<Text>.filled(3, "12,000 L, best after 8 am.")
    }

    office.visit("/runs")
    expect office.texts(css(".run h2")) == ["Tue 2 Mar", "Thu 4 Mar", "Sat 6 Mar"]
    expect office.texts(css(".amount small")) == ["after 8 am", "after 8 am", "after 8 am"]
  })
}

test "a tanker can't take another's room, and of two that are added at once just one is saved"
    with scenarios {
  days = each([4, 5], [5, 4])
  play(() => {
    (_, devi, id) = with_tankers([3])
    expect add_tanker(devi, id, 2) fails e
      and e.message == unbroken("That would leave the tanker for Wed 3 Mar with no room.")
    move_tanker(devi, id, position: 0, day: 2)

    (ravi, seen) = (invited("ravi", :dispatcher).0, seen_plan(devi, id))
    both = [
      devi.new_call(Server.proposals.propose(seen, none, march(days[0]))),
      ravi.new_call(Server.proposals.propose(seen, none, march(days[1]))),
    ]
    expect tasks.map(both, call => call.send()).count(reply => reply.contains("changed")) == 1
    expect answers(devi, id).size == 2
  })
}

test "a move that's refused for another tanker's sake changes and mails nothing"
    with test_tabs, scenarios {
  play(() => {
    (mani, devi, id) = with_tankers([2, 4], are_confirmed: true)
    wait(20s)
    since = checkpoint()
    expect move_tanker(devi, id, position: 0, day: 5) fails e
      and e.message
        == unbroken("That would leave the tanker for Thu 4 Mar until after the tank runs dry.")
    wait(20s)
    expect answers(mani, id) == [(2, :confirmed), (4, :confirmed)]
    expect since.outgoing_calls("MAIL").is_empty()
  })
}

test "declining one tanker warns about a later one, until the declined one is moved"
    with scenarios, test_tabs {
  play(() => {
    (mani, devi, id) = with_tankers([2, 4, 6], are_confirmed: true)
    tab = mani.open_tab("/")
    tab.click(unbroken("Call it off, Thu 4 Mar"))
    tab.click("Decline it")
    expect answers(mani, id) == [(2, :confirmed), (4, :declined("")), (6, :confirmed)]
    expect tab.texts(css(".open:last-child .trouble")) == [
      "By the latest forecast, the tank runs dry before that day. It's dry from Fri 5 Mar, 4 pm.",
    ]
    expect tab.count(css(".trouble")) == 1
    expect devi.open_tab("/runs").texts(css(".run h2")) == ["Tue 2 Mar", "Sat 6 Mar"]

    office = devi.open_tab("/")
    office.click(unbroken("Change the day for Kaveri Flats, Thu 4 Mar"))
    office.click(css("[value='2027-03-05']"))
    office.click("Propose it")
    wait(3s)
    expect answers(mani, id) == [(2, :confirmed), (5, :awaited), (6, :confirmed)]
    expect tab.count(css(".trouble")) == 0
  })
}

test "only a dry tank's first tanker is to come as early as possible" with scenarios, test_tabs {
  play(() => {
    (mani, devi, id) = with_building()
    read_tank(mani, id, day: -4, litres: 9_000)
    read_tank(mani, id, day: -2, litres: 3_000)
    add_tanker(devi, id, 2)
    office = devi.open_tab("/runs")
    expect office.texts(css(".amount small")) == ["as early as possible"]
    expect offered(devi, id) == [1, 3, 4, 5]
    add_tanker(devi, id, 1)
    office.reload()
    expect office.texts(css(".amount small")) == ["as early as possible", "after 10:30 pm"]
    expect office.count(css(".trouble")) == 0
    expect devi.send(Server.buildings.one(id)).stage is :dry
  })
}

test "a tank whose only reading is empty gets no second tanker" with scenarios, test_tabs {
  first = each(1, 2)
  play(() => {
    (mani, devi, id) = with_building()
    read_tank(mani, id, day: 1, litres: 0)
    add_tanker(devi, id, first)
    for day in 1..=9 {
      expect add_tanker(devi, id, day) fails e
        and e.message == "This building has no forecast, so it can't have a second tanker."
    }

    office = devi.open_tab("/buildings/{id}")
    office.click("Add a tanker for Kaveri Flats")
    expect office.has_text(css("dialog"), "just one") and office.is_disabled("Propose it")
  })
}

test "one tanker's move leaves another's confirmation and mail alone" with test_tabs, scenarios {
  play(() => {
    (mani, devi, id) = with_tankers([])
    set_peer("smtp", :down)
    for day in [2, 4] { add_tanker(devi, id, day) }
    (tuesday, thursday) = (seen_tanker(mani, id, 0), seen_tanker(mani, id, 1))
    move_tanker(devi, id, position: 1, day: 5)
    expect mani.send(Server.proposals.confirm(thursday)) fails e
      and e.message.contains(unbroken("It's now for Fri 5 Mar."))
    mani.send(Server.proposals.confirm(tuesday))
    expect answers(mani, id) == [(2, :confirmed), (5, :awaited)]

    since = checkpoint()
    set_peer("smtp", :ok)
    wait(15m)
    expect ["Tue 2 Mar", "Thu 4 Mar", "Fri 5 Mar"].map(it => mails_saying(since, "mani", it))
      == [1, 0, 1]

    move_tanker(devi, id, position: 0, day: 2)
    expect answers(mani, id) == [(2, :awaited), (5, :awaited)]
    devi.send(Server.proposals.withdraw(seen_tanker(devi, id, 0)))
    wait(15m)
    expect mails_saying(
      since,
      "mani",
      "One tanker that was confirmed for Kaveri Flats on Tue 2 Mar is off",
    ) == 1
    expect mails_saying(since, "mani", " is off") == 1
  })
}

test "on an open screen, only the tanker that has changed stops a press" with scenarios, test_tabs {
  play(() => {
    (mani, devi, id) = with_tankers([2, 4])
    tab = mani.open_tab("/")
    move_tanker(devi, id, position: 1, day: 5)
    wait(3s)
    tab.click(unbroken("Confirm Tue 2 Mar"))
    tab.click(unbroken("Confirm Fri 5 Mar"))
    expect answers(mani, id) == [(2, :confirmed), (5, :awaited)]
  })
}

test "another tanker's answer stops a proposal but not a withdrawal, and a new load stops both"
    with scenarios {
  play(() => {
    (mani, devi, id) = with_tankers([2, 4, 6])
    (plan, thursday, saturday) =
      (seen_plan(devi, id), seen_tanker(devi, id, 1), seen_tanker(devi, id, 2))
    confirm_day(mani, id)
    for (moved_id, day) in [(none, 8), (some(copy saturday.value.offer.id), 7)] {
      expect devi.send(Server.proposals.propose(plan, moved_id, march(day))) fails e
        and e.message.contains("changed")
    }

    devi.send(Server.proposals.withdraw(saturday))
    newer = seen_plan(devi, id)
    _ = mani.send(Server.buildings.update(id, Edit.of(kaveri, Details { ..kaveri, load: 9_000 })))
    expect devi.send(Server.proposals.withdraw(thursday)) fails e and e.message.contains("changed")
    expect devi.send(Server.proposals.propose(newer, none, march(6))) fails e
      and e.message.contains("changed")
    expect answers(mani, id) == [(2, :confirmed), (4, :awaited)]
  })
}

test "a day that's withdrawn after a lost reply can be proposed again" with scenarios, test_tabs {
  play(() => {
    (_, devi, id) = with_tankers([])
    office = devi.open_tab("/buildings/{id}")
    office.click("Propose a day for Kaveri Flats")
    office.click(css("[value='2027-03-02']"))
    press_unheard(office, "Propose it")
    office.click("Cancel")
    office.click("Withdraw")
    office.click("Withdraw it")

    office.click("Propose a day for Kaveri Flats")
    office.click(css("[value='2027-03-02']"))
    office.click("Propose it")
    expect answers(devi, id) == [(2, :awaited)]
  })
}

test "a tanker whose tank is dry from the start of its day has a warning and no hour"
    with scenarios, test_tabs {
  play(() => {
    (mani, devi, id) = with_tankers([2, 4, 6])
    mani.send(Server.proposals.decline(seen_tanker(mani, id), ""))
    warning: Text =
      "By the latest forecast, the tank runs dry before that day. It's dry from Sat 6 Mar, 12 am."
    for address in ["/", "/buildings/{id}"] {
      expect mani.open_tab(address).texts(css(".open:last-child p")) == ["12,000 L.", warning]
    }

    office = devi.open_tab("/runs")
    expect office.texts(css(".run:last-child .amount")) == ["12,000 L"]
    expect office.texts(css(".run:last-child .trouble")) == [warning]
  })
}

test "a tank that runs dry in a day's first minute needs its tanker before 12:01 am"
    with scenarios, test_tabs {
  play(() => {
    (mani, devi, id) = with_building()
    read_tank(mani, id, day: 0, litres: 16_002)
    read_tank(mani, id, day: 1, litres: 10_002)
    add_tanker(devi, id, 3)
    expect mani.open_tab("/").texts(css(".open p"))
      == ["12,000 L, in 2 days, best before 12:01 am."]
    expect devi.open_tab("/runs").texts(css(".amount small")) == ["before 12:01 am"]
  })
}
