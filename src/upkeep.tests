import calls { Edit }
import test_tabs { css }
import server/scenarios { move_clock }
import ../share/test_dates { unbroken }
import ./answering
import ./buildings
import ./deliveries
import ./helpers {
  add_building, add_tanker, answers, confirm_day, counted_as, deliver, id_of, invited, move_tanker,
  picked, press_unheard, read_tank, read_twice, remove_line, seen_tanker, signed_in, tenure,
  with_building, with_proposal, with_tankers,
}
import ./main { play }
import ./people
import ./proposals
import ./runs
import ./samples { kaveri }

test "a building that's handed over leaves one caretaker's screen for another's"
    with scenarios, test_tabs {
  play(() => {
    ((mani, devi, id), (selvi, _)) = (with_proposal(), invited("selvi"))
    (old_tab, old_plan) = (mani.open_tab("/buildings/{id}"), seen_tanker(mani, id))
    office = devi.open_tab("/buildings/{id}")
    office.click("More")
    office.click("Change the caretaker")
    office.type("New caretaker", "sel")
    office.click("selvi (selvi@example.com)")
    office.click("Hand it over")

    test_tabs.wait(5s)
    expect not old_tab.screen().contains("Kaveri")
    expect mani.send(Server.answering.confirm(old_plan)) fails e and e.kind is :not_found
    confirm_day(selvi, id)
    expect answers(devi, id) == [(4, :confirmed)]
  })
}

test "only a dispatcher hands over, from a fresh screen, to a working caretaker" with scenarios {
  play(() => {
    ((mani, devi, id), (_, selvi_id)) = (with_building(), invited("selvi"))
    to_selvi = Server.upkeep.hand_over(tenure(id, "mani"), selvi_id)
    expect mani.send(to_selvi) fails e and e.kind is :forbidden
    expect devi.send(Server.upkeep.hand_over(tenure(id, "selvi"), selvi_id)) fails e
      and e.message.contains("changed")
    expect devi.send(Server.upkeep.hand_over(tenure(id, "mani"), id_of(devi, "devi"))) fails e
      and e.message.contains("Choose a caretaker")
    devi.send(Server.people.set_disabled(selvi_id, true))
    expect devi.send(to_selvi) fails e and e.message.contains("Choose a caretaker")
  })
}

test "an invitation can't be withdrawn from someone who has been handed a building" with scenarios {
  play(() => {
    (_, devi, id) = with_building()
    devi.send(Server.people.invite("Anbu", "anbu@example.com", :caretaker))
    devi.send(Server.upkeep.hand_over(tenure(id, "mani"), id_of(devi, "anbu")))
    expect devi.send(Server.people.withdraw(id_of(devi, "anbu"))) fails e
      and e.message == "Hand their buildings to another caretaker first."
  })
}

test "a paused building gets no proposals until it's resumed" with scenarios, test_tabs {
  play(() => {
    (mani, devi, id) = with_proposal()
    expect mani.send(Server.upkeep.set_paused(id, true)) fails e
      and e.message.contains(unbroken("Thu 4 Mar has to be declined"))
    mani.send(Server.answering.decline(seen_tanker(mani, id), "The monsoon has filled our well"))
    tab = mani.open_tab("/buildings/{id}")
    tab.click("More")
    tab.click("Pause deliveries")

    office = devi.open_tab("/")
    expect office.is_visible("Paused") and office.texts(css(".tallies strong"))[1] == "0"
    expect move_tanker(devi, id, position: 0, day: 5) fails e
      and e.message == "This building's deliveries are paused."
    devi.send(Server.upkeep.set_paused(id, false))
    move_tanker(devi, id, position: 0, day: 5)
  })
}

test "a paused building gets no proposal, even when it's dry" with scenarios, test_tabs {
  play(() => {
    (mani, devi, id) = with_building()
    read_tank(mani, id, day: 0, litres: 0)
    mani.send(Server.upkeep.set_paused(id, true))
    expect add_tanker(devi, id, 1) fails e and e.message == "This building's deliveries are paused."
    expect not devi.open_tab("/buildings/{id}").is_visible("Propose a day for Kaveri Flats")
  })
}

test "a paused building isn't dry until it's resumed, and needs a day only for a warning"
    with scenarios, test_tabs {
  play(() => {
    (_, _, id) = with_tankers([2])
    move_clock(72h)
    (mani, devi) = (signed_in("mani"), signed_in("devi"))
    mani.send(Server.upkeep.set_paused(id, true))
    office = devi.open_tab("/")
    expect office.texts(css(".stage")) == ["Paused"]
    expect office.is_visible("Wants no tankers for now") and office.is_visible("Call 98400 12345")
    expect office.texts(css(".offer")) == ["Tue 2 Mar has passed"]
    expect counted_as(office) == ["Need a day"]

    devi.send(Server.proposals.withdraw(seen_tanker(devi, id)))
    office.reload()
    expect office.texts(css(".tallies strong")) == ["0", "0", "0", "0"]

    mani.send(Server.upkeep.set_paused(id, false))
    expect mani.open_tab("/").has_text(css(".tankers"), "Phone them now")
    office.reload()
    expect office.texts(css(".stage")) == ["Dry"]
    office.click("Propose a day for Kaveri Flats")
    expect office.texts(css(".day strong")) == ["Thu 4 Mar", "Fri 5 Mar"]
  })
}

test "removing a delivery doesn't send a tanker to a building that has since been paused"
    with scenarios {
  play(() => {
    (mani, devi, id) = with_building()
    read_tank(mani, id, day: -2, litres: 9_000)
    read_tank(mani, id, day: 0, litres: 5_000)
    add_tanker(devi, id, 1)
    confirm_day(mani, id)
    devi.send(Server.deliveries.record(id, 12_000, none, false, picked(devi, id)))
    mani.send(Server.upkeep.set_paused(id, true))

    remove_line(devi, id)
    expect devi.send(Server.runs.planned()).is_empty()
    mani.send(Server.upkeep.set_paused(id, false))
    expect answers(mani, id).is_empty()
  })
}

test "a caretaker removes a building, unless it has had a delivery" with scenarios, test_tabs {
  play(() => {
    (mani, devi, id) = with_building()
    read_twice(mani, id)
    expect devi.send(Server.upkeep.remove(id, Seen.of(kaveri))) fails e and e.kind is :forbidden
    tab = mani.open_tab("/buildings/{id}")
    tab.click("More")
    tab.click("Remove this building")
    tab.click("Remove it")
    expect tab.is_visible("Start with your building")

    served = add_building(mani)
    deliver(devi, served, day: 1, litres: 12_000)
    expect mani.send(Server.upkeep.remove(served, Seen.of(kaveri))) fails e
      and e.message.contains("can't be removed")
  })
}

test "a building isn't removed while it has a proposal, or from an old screen" with scenarios {
  play(() => {
    (mani, devi, id) = with_proposal()
    removal = Server.upkeep.remove(id, Seen.of(kaveri))
    expect mani.send(removal) fails e and e.message.contains("can't be removed")
    devi.send(Server.proposals.withdraw(seen_tanker(devi, id)))
    _ = mani.send(Server.buildings.update(id, Edit.of(kaveri, Details { ..kaveri, load: 9_000 })))
    expect mani.send(removal) fails e and e.message.contains("changed")
  })
}

test "after a handover, the old caretaker can't get the details by repeating a call"
    with scenarios {
  play(() => {
    ((mani, devi, id), (_, selvi_id)) = (with_building(), invited("selvi"))
    same_call = mani.with_header("idempotency-key", "k1")
    change = Server.buildings.update(id, Edit.of(kaveri, Details { ..kaveri, load: 9_000 }))
    for _ in 0..2 { expect same_call.post_call(change).contains("Kaveri") }
    devi.send(Server.upkeep.hand_over(tenure(id, "mani"), selvi_id))
    expect not same_call.post_call(change).contains("Kaveri")
  })
}

test "a building that's handed over keeps its forecast, its answer and its pause" with scenarios {
  play(() => {
    ((mani, devi, id), (selvi, selvi_id)) = (with_proposal(), invited("selvi"))
    mani.send(Server.answering.decline(seen_tanker(mani, id), "Monsoon"))
    mani.send(Server.upkeep.set_paused(id, true))
    was = mani.send(Server.buildings.one(id))
    devi.send(Server.upkeep.hand_over(tenure(id, "mani"), selvi_id))
    now = selvi.send(Server.buildings.one(id))
    expect now.details == was.details and now.outlook == was.outlook
    expect now.schedule == was.schedule
    expect now.stage is :paused
  })
}

test "a building that's handed back after a lost reply can be handed over again"
    with scenarios, test_tabs {
  play(() => {
    ((_, devi, id), _) = (with_building(), invited("selvi"))
    office = devi.open_tab("/buildings/{id}")
    for is_first in [true, false] {
      office.click("More")
      office.click("Change the caretaker")
      office.type("New caretaker", "sel")
      office.click("selvi (selvi@example.com)")
      if is_first {
        press_unheard(office, "Hand it over")
        office.click("Cancel")
        devi.send(Server.upkeep.hand_over(tenure(id, "selvi"), id_of(devi, "mani")))
        test_tabs.wait(3s)
      }
    }

    office.click("Hand it over")
    expect devi.send(Server.buildings.one(id)).caretaker == "selvi"
  })
}
