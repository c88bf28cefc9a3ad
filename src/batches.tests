// Confirming several tankers with one press. It's Monday 1 March at 2:30 pm, and a load is
// 12,000 L.
import calls { Edit }
import tasks
import test_tabs { css, wait }
import server/scenarios { becomes_true, checkpoint, kill, move_clock, start }
import ../share/tankers { Answer }
import ../share/test_dates { march, march_at, unbroken }
import ./answering
import ./buildings
import ./deliveries
import ./helpers {
  add_building, add_tanker, answers, confirm_buttons, confirm_day, counted_as, joined, mails_saying,
  move_tanker, picked, read_tank, runs_out, seen_batch, seen_plan, seen_tanker, signed_in,
  with_tankers, with_two_a_day,
}
import ./main { play }
import ./proposals
import ./samples { kaveri }
import ./state { Details }

test "a batch is confirmed, outlasts a crash and changes nothing else" with scenarios {
  play(() => {
    (mani, _, id) = with_tankers([2, 4, 6])
    before = mani.send(Server.buildings.one(id))
    expect mani.send(Server.batches.confirm_all(seen_batch(mani, id, [0, 1, 2]))) == 3
    kill()
    start([])
    expect answers(mani, id) == [(2, :confirmed), (4, :confirmed), (6, :confirmed)]

    after = mani.send(Server.buildings.one(id))
    expect after.schedule.tankers.map(it => (it.proposal.terms, it.window))
      == before.schedule.tankers.map(it => (it.proposal.terms, it.window))
    expect summary.Summary { ..after, schedule: before.schedule } == before
  })
}

test "each tanker of a batch is mailed as off if it's moved or withdrawn"
    with scenarios, test_tabs {
  play(() => {
    (mani, devi, id) = with_tankers([2, 4, 6])
    _ = mani.send(Server.batches.confirm_all(seen_batch(mani, id, [0, 1, 2])))
    since = checkpoint()
    move_tanker(devi, id, position: 1, day: 5)
    devi.send(Server.proposals.withdraw(seen_tanker(devi, id, 2)))
    wait(20s)
    expect answers(mani, id) == [(2, :confirmed), (5, :awaited)]
    expect [2, 4, 6].map(day => mails_saying(since, "mani", " {day} Mar is off")) == [0, 1, 1]
  })
}

// What happens after the screen was drawn, and what the refusal then says of which tanker.
table Change | why: Str {
  moved      | "Sat 6 Mar has changed since you saw it"
  moved_back | "Sat 6 Mar has changed since you saw it"
  withdrawn  | "Sat 6 Mar has been withdrawn, or has already come"
  delivered  | "Tue 2 Mar has been withdrawn, or has already come"
  declined   | "Sat 6 Mar has already been answered"
  confirmed  | "Sat 6 Mar has already been answered"
  no_room    | "Tue 2 Mar now has a warning"
  other_load | "Tue 2 Mar now has a warning"
  passed     | "Tue 2 Mar now has a warning"
}

test "a batch from an old screen saves nothing, and says why" with scenarios {
  change = each(Change.all)
  play(() => {
    (mani, devi, id) = with_tankers([2, 4, 6])
    seen = seen_batch(mani, id, [0, 1, 2])
    match change {
      :moved => move_tanker(devi, id, position: 2, day: 7)
      :moved_back => for day in [7, 6] { move_tanker(devi, id, position: 2, day) }
      :withdrawn => devi.send(Server.proposals.withdraw(seen_tanker(devi, id, 2)))
      :delivered => devi.send(Server.deliveries.record(id, 500, none, false, picked(devi, id)))
      :declined => mani.send(Server.answering.decline(seen_tanker(mani, id, 2), ""))
      :confirmed => confirm_day(mani, id, 2)
      :no_room => devi.send(Server.deliveries.record(id, 7_000, none))
      :other_load => {
        smaller = Details { ..kaveri, load: 9_000 }
        _ = mani.send(Server.buildings.update(id, Edit.of(kaveri, smaller)))
      }
      :passed => move_clock(34h)  // It's then Wednesday in Chennai, and still Tuesday in UTC.
    }

    caretaker = signed_in("mani")
    before = answers(caretaker, id)
    expect caretaker.send(Server.batches.confirm_all(seen)) fails e
      and e.message == "Nothing was saved, because the tanker for {unbroken(change.why)}."
    expect answers(caretaker, id) == before
  })
}

test "a tanker that's added after the screen was drawn stays unanswered" with scenarios {
  play(() => {
    (mani, devi, id) = with_tankers([2, 4])
    seen = seen_batch(mani, id, [0, 1])
    add_tanker(devi, id, 6)
    expect mani.send(Server.batches.confirm_all(seen)) == 2
    expect answers(mani, id) == [(2, :confirmed), (4, :confirmed), (6, :awaited)]
  })
}

test "a made-up batch can't confirm a declined or a warned tanker, or count one twice"
    with scenarios {
  positions = each([1, 2, 0], [1, 2, 3], [1, 2, 1])
  play(() => {
    (mani, devi, id) = with_tankers([2, 4, 6, 8])
    mani.send(Server.answering.decline(seen_tanker(mani, id, 3), ""))
    devi.send(Server.deliveries.record(id, 7_000, none))
    expect mani.send(Server.batches.confirm_all(seen_batch(mani, id, positions))) fails e
      and e.kind is :invalid
    expect answers(mani, id) == [(2, :awaited), (4, :awaited), (6, :awaited), (8, :declined(""))]
  })
}

test "of a batch and a new date that are sent at once, just one is saved" with scenarios {
  is_reversed = each(false, true)
  play(() => {
    (mani, devi, id) = with_tankers([2, 4, 6])
    var both = [
      mani.new_call(Server.batches.confirm_all(seen_batch(mani, id, [0, 1, 2]))),
      devi.new_call(
        Server.proposals.propose(seen_plan(devi, id), picked(devi, id, 2)?.id, march(7))
      ),
    ]
    if is_reversed { both.reverse() }
    expect tasks.map(both, call => call.send()).count(reply => reply.contains("changed")) == 1
    saved = answers(mani, id)
    expect saved == [(2, :confirmed), (4, :confirmed), (6, :confirmed)]
      or saved == [(2, :awaited), (4, :awaited), (7, :awaited)]
  })
}

test "nobody but its caretaker can confirm a building's batch" with scenarios {
  play(() => {
    ((mani, devi, id), selvi) = (with_tankers([2, 4, 6]), joined("selvi"))
    seen = seen_batch(mani, id, [0, 1, 2])
    for office in [devi, signed_in("admin")] {
      expect office.send(Server.batches.confirm_all(seen)) fails e and e.kind is :forbidden
    }

    replies = [id, "no-such-id", add_building(selvi)].map(building_id => {
      selvi.post_call(Server.batches.confirm_all(Seen.of(Batch { ..seen.value, building_id })))
    })

    expect replies.map(it => Int(it.status())) == [404, 404, 400]
    expect replies[0].body == replies[1].body
    expect answers(mani, id) == [(2, :awaited), (4, :awaited), (6, :awaited)]
  })
}

// ## Through the page

test "one press confirms all three, and mails nothing" with scenarios, test_tabs {
  is_on_home = each(true, false)
  play(() => {
    (mani, devi, id) = with_tankers([2, 4, 6])
    wait(20s)
    (since, tab) = (checkpoint(), mani.open_tab(if is_on_home { "/" } else { "/buildings/{id}" }))
    end = unbroken("With the planned tankers, the water runs out on Tue 9 Mar, 4 pm.")
    expect tab.is_visible(end)
    expect confirm_buttons(tab)
      == ["Confirm all 3", "Confirm Tue 2 Mar", "Confirm Thu 4 Mar", "Confirm Sat 6 Mar"]
    tab.click("Confirm all 3")
    expect tab.is_visible("3 tankers confirmed.") and confirm_buttons(tab).is_empty()
    expect tab.is_visible(end)

    office = devi.open_tab("/runs")
    expect office.texts(css(".stop .badge")) == ["Confirmed", "Confirmed", "Confirmed"]
    office.visit("/")
    expect counted_as(office) == ["Confirmed"]
    wait(15m)
    expect since.outgoing_calls("MAIL").is_empty()
  })
}

test "the button counts down as tankers are confirmed singly, and goes at one"
    with scenarios, test_tabs {
  takes_the_rest = each(false, true)
  play(() => {
    (mani, _, id) = with_tankers([2, 4, 6])
    tab = mani.open_tab("/")
    tab.click(unbroken("Confirm Tue 2 Mar"))
    expect confirm_buttons(tab) == ["Confirm all 2", "Confirm Thu 4 Mar", "Confirm Sat 6 Mar"]
    if takes_the_rest {
      tab.click("Confirm all 2")
      expect tab.is_visible("2 tankers confirmed.")
      expect answers(mani, id) == [(2, :confirmed), (4, :confirmed), (6, :confirmed)]
    } else {
      tab.click(unbroken("Confirm Thu 4 Mar"))
      expect confirm_buttons(tab) == ["Confirm Sat 6 Mar"]
    }
  })
}

test "a tanker with a warning is left to its own button" with scenarios, test_tabs {
  play(() => {
    (mani, devi, id) = with_tankers([2, 4, 6])
    devi.send(Server.deliveries.record(id, 7_000, none))
    tab = mani.open_tab("/buildings/{id}")
    tab.click("Confirm the 2 with no warning")
    expect tab.is_visible("2 tankers confirmed.")
    expect answers(mani, id) == [(2, :awaited), (4, :confirmed), (6, :confirmed)]
    expect tab.count(css(".trouble")) == 1 and tab.count(css(".awaited .trouble")) == 1
    tab.click(unbroken("Confirm Tue 2 Mar"))
    expect answers(mani, id) == [(2, :confirmed), (4, :confirmed), (6, :confirmed)]
  })
}

test "a warning only changes the button's words if its tanker is unanswered"
    with scenarios, test_tabs {
  play(() => {
    (mani, devi, id) = with_tankers([2, 4, 6])
    devi.send(Server.deliveries.record(id, 7_000, none))
    confirm_day(mani, id, 0)
    expect confirm_buttons(mani.open_tab("/"))[0] == "Confirm all 2"
  })
}

test "there's no button if only one unanswered tanker has no warning" with scenarios, test_tabs {
  play(() => {
    (mani, devi, id) = with_tankers([2, 4])
    devi.send(Server.deliveries.record(id, 7_000, none))
    expect confirm_buttons(mani.open_tab("/")) == ["Confirm Tue 2 Mar", "Confirm Thu 4 Mar"]
  })
}

test "a declined tanker stays declined, and a confirmed one can be withdrawn by itself"
    with scenarios, test_tabs {
  play(() => {
    (mani, devi, id) = with_tankers([2, 4, 6, 8])
    tab = mani.open_tab("/")
    tab.click(unbroken("Not that day, Mon 8 Mar"))
    tab.type("Note for the dispatcher", "The gate is being mended")
    tab.click("Decline it")
    tab.click("Confirm all 3")
    monday = (8, Answer.declined("The gate is being mended"))
    expect answers(mani, id) == [(2, :confirmed), (4, :confirmed), (6, :confirmed), monday]

    since = checkpoint()
    devi.send(Server.proposals.withdraw(seen_tanker(devi, id, 2)))
    wait(20s)
    expect mails_saying(since, "mani", "Kaveri Flats on Sat 6 Mar is off") == 1
    expect answers(mani, id) == [(2, :confirmed), (4, :confirmed), monday]
  })
}

test "each card's button is for its own building, and the dispatcher has none"
    with scenarios, test_tabs {
  play(() => {
    (mani, devi, id) = with_tankers([2, 4, 6])
    palar = add_building(mani, "Palar Court")
    read_tank(mani, palar, day: 0, litres: 20_000)
    read_tank(mani, palar, day: 1, litres: 14_000)
    for day in [2, 4, 6] { add_tanker(devi, palar, day) }
    for address in ["/", "/buildings/{id}"] {
      expect not devi.open_tab(address).screen().contains("Confirm all")
    }

    tab = mani.open_tab("/")
    tab.click(css(".building-card:first-child .overview button"))
    expect answers(mani, id) == [(2, :confirmed), (4, :confirmed), (6, :confirmed)]
    expect answers(mani, palar) == [(2, :awaited), (4, :awaited), (6, :awaited)]
    tab.click("Confirm all 3")
    expect answers(mani, palar) == [(2, :confirmed), (4, :confirmed), (6, :confirmed)]
  })
}

// A later tanker's window moves with the clock here, which mustn't make the screen out of date.
test "two tankers a day are confirmed at once, and one is then called off"
    with scenarios, test_tabs {
  play(() => {
    (mani, _, id) = with_two_a_day()
    tab = mani.open_tab("/")
    tab.resize(390, 800)
    expect confirm_buttons(tab)[..2] == ["Confirm all 4", "Confirm Mon 1 Mar"]
    wait(5m)
    tab.click("Confirm all 4")
    expect tab.is_visible("4 tankers confirmed.")
    tab.click("{unbroken("Call it off, Tue 2 Mar")} (2\u{a0}of\u{a0}2)")
    tab.click("Decline it")
    expect answers(mani, id)
      == [(1, :confirmed), (1, :confirmed), (2, :confirmed), (2, :declined(""))]
    expect runs_out(mani, id) == "Wed 3 Mar, 12:48 pm"
  })
}

test "a press just after the batch changed on the screen confirms nothing"
    with scenarios, test_tabs {
  (change, label) = each(
    ("move", "Confirm all 3"),
    ("add", "Confirm all 4"),
    ("warn", "Confirm the 2 with no warning"),
  )
  play(() => {
    (mani, devi, id) = with_tankers([2, 4, 6])
    tab = mani.open_tab("/")
    match change {
      "move" => move_tanker(devi, id, position: 2, day: 7)
      "add" => add_tanker(devi, id, 8)
      else => devi.send(Server.deliveries.record(id, 7_000, none))
    }

    wait(3s)
    tab.click(label)
    expect answers(mani, id).all(it => it.1 is :awaited) and tab.has_text(css("body"), "changed")
    wait(3s)
    tab.click(label)
    expect answers(mani, id).count(it => it.1 is :awaited) == if change == "warn" { 1 } else { 0 }
  })
}

test "a press that arrives after midnight is refused, and the day that has passed is then left out"
    with scenarios, test_tabs {
  play(() => {
    (mani, _, id) = with_two_a_day()
    move_clock(march_at(2, 0) - 3s - Clock.now())
    tab = mani.open_tab("/")
    tab.set_network(:offline)
    tab.click("Confirm all 4")
    wait(4s)
    tab.set_network(:ok)
    wait(10s)
    expect tab.has_text(css("body"), unbroken("the tanker for Mon 1 Mar now has a warning"))

    // The batch has also changed on the open screen, which stops one press.
    tab.click("Confirm the 2 with no warning")
    expect answers(mani, id).all(it => it.1 is :awaited) and tab.has_text(css("body"), "changed")
    tab.click("Confirm the 2 with no warning")
    expect answers(mani, id) == [(1, :awaited), (1, :awaited), (2, :confirmed), (2, :confirmed)]
  })
}

test "a press whose reply is lost is counted once, and doesn't land on a newer date"
    with scenarios, test_tabs {
  was_received = each(true, false)
  play(() => {
    (mani, devi, id) = with_tankers([2, 4, 6])
    tab = mani.open_tab("/")
    tab.set_network(if was_received { :lost_reply(3) } else { :offline })
    tab.click("Confirm all 3")
    move_tanker(devi, id, position: 2, day: 7)
    tab.set_network(:ok)
    told = if was_received { "3 tankers confirmed." } else { "Sat 6 Mar has changed" }
    expect becomes_true(1m, () => tab.has_text(css("body"), unbroken(told)))
    earlier = if was_received { Answer.confirmed } else { Answer.awaited }
    expect answers(mani, id) == [(2, earlier), (4, earlier), (7, :awaited)]
  })
}

test "one press confirms as many tankers as a building can have" with scenarios, test_tabs {
  play(() => {
    (mani, _, id) = with_tankers(List.filled_by(30, i => 2 + 2 * i))
    tab = mani.open_tab("/")
    tab.click("Confirm all 30")
    expect tab.is_visible("30 tankers confirmed.")
    expect tab.texts(css(".overview strong")) == ["30 tankers: 30 confirmed"]
  })
}
