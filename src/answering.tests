// A caretaker confirms or declines one tanker.
import tasks
import test_tabs { css, wait }
import server/scenarios { checkpoint, kill, move_clock, set_peer, start }
import ../share/test_dates { march, unbroken }
import ./helpers {
  add_building, add_tanker, answers, confirm_day, mails_saying, move_tanker, read_twice, seen_plan,
  seen_tanker, signed_in, with_proposal, with_tankers,
}
import ./main { play }

test "a confirmation outlasts a crash, but not a change of date" with scenarios {
  play(() => {
    (mani, devi, id) = with_proposal()
    confirm_day(mani, id)
    kill()
    start([])
    expect answers(devi, id) == [(4, :confirmed)]
    move_tanker(devi, id, position: 0, day: 6)
    expect answers(devi, id) == [(6, :awaited)]
  })
}

test "an answer from an old screen is refused, even if the date has moved back" with scenarios {
  play(() => {
    (mani, devi, id) = with_proposal()
    seen = seen_tanker(mani, id)
    move_tanker(devi, id, position: 0, day: 6)
    expect mani.send(Server.answering.confirm(seen)) fails e
      and e.message.contains(unbroken("It's now for Sat 6 Mar."))
    expect mani.send(Server.answering.decline(seen, "")) fails e
      and e.message.contains("has changed")
    move_tanker(devi, id, position: 0, day: 4)
    expect mani.send(Server.answering.confirm(seen)) fails e and e.message.contains("has changed")
    expect answers(mani, id) == [(4, :awaited)]

    devi.send(Server.proposals.withdraw(seen_tanker(devi, id)))
    expect mani.send(Server.answering.confirm(seen)) fails e and e.message.contains("withdrawn")
  })
}

test "of a confirmation and a new date that are sent at once, just one is saved" with scenarios {
  is_reversed = each(false, true)
  play(() => {
    (mani, devi, id) = with_proposal()
    seen = seen_tanker(mani, id)
    var both = [
      mani.new_call(Server.answering.confirm(seen)),
      devi.new_call(
        Server.proposals.propose(seen_plan(devi, id), seen.value.proposal.id, march(6))
      ),
    ]
    if is_reversed { both.reverse() }
    expect tasks.map(both, call => call.send()).count(reply => reply.contains("changed")) == 1
    expect answers(mani, id) is [(4, :confirmed)] | [(6, :awaited)]
  })
}

test "a day that has passed can't be confirmed" with scenarios {
  play(() => {
    (_, _, id) = with_proposal()
    move_clock(82h)
    expect confirm_day(signed_in("mani"), id) fails e
      and e.message.contains(unbroken("Thu 4 Mar has passed."))
  })
}

test "a confirmed day can be called off, but not confirmed again" with scenarios {
  play(() => {
    (mani, _, id) = with_proposal()
    confirm_day(mani, id)
    mani.send(Server.answering.decline(seen_tanker(mani, id), "Road works"))
    expect confirm_day(mani, id) fails e and e.message.contains("You've declined")
    expect answers(mani, id) == [(4, :declined("Road works"))]
  })
}

test "neither side can take the other's part" with scenarios {
  play(() => {
    (mani, devi, id) = with_proposal()
    seen = seen_tanker(mani, id)
    expect move_tanker(mani, id, position: 0, day: 5) fails e and e.kind is :forbidden
    expect mani.send(Server.proposals.withdraw(seen)) fails e and e.kind is :forbidden
    for office in [devi, signed_in("admin")] {
      expect confirm_day(office, id) fails e and e.kind is :forbidden
      expect office.send(Server.answering.decline(seen, "")) fails e and e.kind is :forbidden
    }
  })
}

test "one tanker's move leaves another's confirmation and mail alone" with test_tabs, scenarios {
  play(() => {
    (mani, devi, id) = with_tankers([])
    set_peer("smtp", :down)
    for day in [2, 4] { add_tanker(devi, id, day) }
    (tuesday, thursday) = (seen_tanker(mani, id, 0), seen_tanker(mani, id, 1))
    move_tanker(devi, id, position: 1, day: 5)
    expect mani.send(Server.answering.confirm(thursday)) fails e
      and e.message.contains(unbroken("It's now for Fri 5 Mar."))
    mani.send(Server.answering.confirm(tuesday))
    expect answers(mani, id) == [(2, :confirmed), (5, :awaited)]

    since = checkpoint()
    set_peer("smtp", :ok)
    wait(15m)
    expect ["Tue 2 Mar", "Thu 4 Mar", "Fri 5 Mar"].map(it => mails_saying(since, "mani", it))
      == [1, 0, 1]

    move_tanker(devi, id, position: 0, day: 2)
    expect answers(mani, id) == [(2, :awaited), (5, :awaited)]
    devi.send(Server.proposals.withdraw(seen_tanker(devi, id, 0)))
    wait(15m)
    expect mails_saying(
      since,
      "mani",
      "One tanker that was confirmed for Kaveri Flats on Tue 2 Mar is off",
    ) == 1
    expect mails_saying(since, "mani", " is off") == 1
  })
}

// ## Through the page

test "a slow confirmation doesn't land on a date that was changed meanwhile"
    with scenarios, test_tabs {
  play(() => {
    (mani, devi, id) = with_proposal()
    tab = mani.open_tab("/")
    tab.set_network(:late_request(1s))
    tab.click(unbroken("Confirm Thu 4 Mar"))
    move_tanker(devi, id, position: 0, day: 6)
    wait(5s)
    expect tab.has_text(css("body"), unbroken("It's now for Sat 6 Mar."))
    expect answers(mani, id) == [(6, :awaited)]
    tab.click(unbroken("Confirm Sat 6 Mar"))
    expect answers(mani, id) == [(6, :confirmed)]
  })
}

test "a press just after the date changed on the screen confirms nothing"
    with scenarios, test_tabs {
  is_on_home = each(true, false)
  play(() => {
    (mani, devi, id) = with_proposal()
    tab = mani.open_tab(if is_on_home { "/" } else { "/buildings/{id}" })
    move_tanker(devi, id, position: 0, day: 6)
    wait(3s)
    expect tab.is_visible(unbroken("A tanker is proposed for Sat 6 Mar"))
    tab.click(unbroken("Confirm Sat 6 Mar"))
    expect answers(mani, id) == [(6, :awaited)]
    wait(3s)
    tab.click(unbroken("Confirm Sat 6 Mar"))
    expect answers(mani, id) == [(6, :confirmed)]
  })
}

test "on an open screen, only the tanker that has changed stops a press" with scenarios, test_tabs {
  play(() => {
    (mani, devi, id) = with_tankers([2, 4])
    tab = mani.open_tab("/")
    move_tanker(devi, id, position: 1, day: 5)
    wait(3s)
    tab.click(unbroken("Confirm Tue 2 Mar"))
    tab.click(unbroken("Confirm Fri 5 Mar"))
    expect answers(mani, id) == [(2, :confirmed), (5, :awaited)]
  })
}

test "each card confirms its own building's day" with scenarios, test_tabs {
  play(() => {
    (mani, devi, id) = with_proposal()
    tab = mani.open_tab("/")

    // This card comes first, and pushes the other along.
    nest = add_building(mani, "Adyar Nest")
    read_twice(mani, nest)
    add_tanker(devi, nest, 6)
    wait(3s)
    tab.click(unbroken("Confirm Thu 4 Mar"))
    expect answers(mani, id) == [(4, :confirmed)] and answers(mani, nest) == [(6, :awaited)]
  })
}

test "a confirmation that's sent again doesn't land on a newer date" with scenarios, test_tabs {
  was_received = each(true, false)
  play(() => {
    (mani, devi, id) = with_proposal()
    tab = mani.open_tab("/")
    tab.set_network(if was_received { :lost_reply(3) } else { :offline })
    tab.click(unbroken("Confirm Thu 4 Mar"))
    expect answers(mani, id) == [(4, if was_received { :confirmed } else { :awaited })]
    move_tanker(devi, id, position: 0, day: 6)
    tab.set_network(:ok)
    wait(1m)
    expect answers(mani, id) == [(6, :awaited)] and tab.is_visible(unbroken("Confirm Sat 6 Mar"))
  })
}

test "once its day has passed, a proposal says so and has no Confirm" with scenarios, test_tabs {
  play(() => {
    (_, _, id) = with_proposal()
    move_clock(82h)
    tab = signed_in("mani").open_tab("/")
    expect tab.is_visible("That day has passed, and no delivery is recorded.")
    expect not tab.is_visible(unbroken("Confirm Thu 4 Mar"))
    office = signed_in("devi").open_tab("/buildings/{id}")
    office.click("Change the day for Kaveri Flats")
    expect office.texts(css(".day strong")) == ["Fri 5 Mar", "Sat 6 Mar", "Sun 7 Mar"]
  })
}
