// Which of a building's tankers a delivery closes, and what its form suggests for that tanker.
import calls { Edit }
import tasks
import test_tabs { BrowserTab, css, wait }
import server/scenarios { TestClient, checkpoint, move_clock }
import ../share/test_dates { march, march_at, unbroken }
import ./answering
import ./buildings
import ./helpers {
  add_tanker, answers, confirm_day, deliver, in_words, invited, move_tanker, picked, read_tank,
  remove_line, runs_out, seen_tanker, signed_in, tanker_field, tanker_option, when, with_building,
  with_proposal, with_tankers, with_two_a_day,
}
import ./main { play }
import ./proposals
import ./runs
import ./samples { kaveri }
import ./state { Details }
import ./upkeep

fn room_from(reader: TestClient, id: Str) -> List<Text> {
  reader.send(Server.buildings.one(id)).schedule.tankers.map(it => in_words(it.window?.fits_at))
}

test "a delivery closes the tanker that it's recorded as, early or late, and removing it reopens that"
    with scenarios {
  day = each(2, 4, 5)
  play(() => {
    (mani, _, id) = with_proposal()
    confirm_day(mani, id)
    move_clock(96h)
    devi = signed_in("devi")
    deliver(devi, id, day, litres: 500, hour: 7)
    expect answers(devi, id) == [(4, :confirmed)]
    deliver(devi, id, day, litres: 12_000, tanker: picked(devi, id))
    expect answers(devi, id).is_empty()
    deliver(devi, id, day, litres: 500, hour: 9)

    remove_line(devi, id, 2)
    expect answers(devi, id).is_empty()
    remove_line(devi, id, 1)
    expect answers(devi, id) == [(4, :confirmed)]
  })
}

test "a delivery is refused if its tanker has moved or gone, or was proposed after it"
    with scenarios {
  play(() => {
    (mani, devi, id) = with_proposal()
    thursday = picked(devi, id)
    expect deliver(devi, id, day: 1, litres: 500, hour: 14, tanker: thursday) fails e
      and e.message.contains(unbroken("last proposed on Mon 1 Mar, 2:30 pm"))
    move_tanker(devi, id, position: 0, day: 5)
    move_clock(2h)
    expect deliver(devi, id, day: 1, litres: 500, hour: 15, tanker: thursday) fails e
      and e.message.contains(unbroken("moved to Fri 5 Mar"))

    // An answer makes no difference.
    friday = picked(devi, id)
    mani.send(Server.answering.decline(seen_tanker(mani, id), ""))
    deliver(devi, id, day: 1, litres: 500, hour: 15, tanker: friday)
    expect deliver(devi, id, day: 1, litres: 500, hour: 16, tanker: friday) fails e
      and e.message.contains("already recorded")
    expect devi.send(Server.logbook.lines(id)).count(it => it.kind is :delivery) == 1
  })
}

test "a delivery that's none of the tankers closes none, and warns about the one it crowds out"
    with scenarios, test_tabs {
  play(() => {
    (mani, devi, id) = with_tankers([2, 4, 6], are_confirmed: true)
    office = devi.open_tab("/buildings/{id}")
    office.click("Record a delivery to Kaveri Flats")
    expect office.is_visible("Every planned tanker will stay open.")
    office.type("Litres delivered", "7000")
    office.click("Save delivery")
    expect answers(mani, id) == [(2, :confirmed), (4, :confirmed), (6, :confirmed)]
    expect office.count(css(".trouble")) == 1
    expect office.texts(css(".open"))[0].contains("It fits from Wed 3 Mar, 12 pm.")
    expect runs_out(mani, id) == "Mon 8 Mar, 8 pm"

    office.click(unbroken("Withdraw, Tue 2 Mar"))
    expect office.is_visible("Kaveri Flats keeps its other tankers.")
    office.click("Withdraw it")
    expect answers(mani, id) == [(4, :confirmed), (6, :confirmed)]
    expect runs_out(mani, id) == "Mon 8 Mar, 8 pm"
    expect mani.send(Server.upkeep.set_paused(id, true)) fails e
      and e.message.contains(unbroken("Thu 4 Mar has to be declined"))
  })
}

test "of two tankers on one day, a delivery closes one, and the rest keep their windows"
    with scenarios, test_tabs {
  play(() => {
    (mani, devi, id) = with_two_a_day()
    later: List<Text> = ["Mon 1 Mar, 7:12 pm", "Tue 2 Mar, 4:48 am", "Tue 2 Mar, 2:24 pm"]
    expect room_from(mani, id)[0] == "Mon 1 Mar, 9:36 am" and room_from(mani, id)[1..] == later
    expect runs_out(mani, id) == "Wed 3 Mar, 10:24 pm"
    tab = mani.open_tab("/")
    tab.click("{unbroken("Confirm Mon 1 Mar")} (2\u{a0}of\u{a0}2)")
    expect answers(mani, id) == [(1, :awaited), (1, :confirmed), (2, :awaited), (2, :awaited)]
    for position in [0, 2, 3] { confirm_day(mani, id, position) }

    move_clock(30m)
    (all, first) = (answers(mani, id), picked(devi, id))
    expect deliver(devi, id, day: 1, litres: 12_000, hour: 13, tanker: first) fails e
      and e.message.contains("last proposed")
    deliver(devi, id, day: 1, litres: 12_000, hour: 15, tanker: first)
    expect room_from(mani, id) == later
    remove_line(devi, id)
    expect answers(mani, id) == all and picked(devi, id) == first
  })
}

test "two dispatchers who record one tanker for different times save one delivery" with scenarios {
  play(() => {
    (_, _, id) = with_tankers([2, 4])
    move_clock(24h)
    (devi, ravi) = (signed_in("devi"), invited("ravi", :dispatcher).0)
    both = [
      devi.new_call(Server.deliveries.record(id, 12_000, when(2, 9), false, picked(devi, id))),
      ravi.new_call(Server.deliveries.record(id, 12_000, when(2, 10), false, picked(devi, id))),
    ]
    expect tasks.map(both, call => call.send()).count(reply => reply.status() == 200) == 1
    expect answers(devi, id) == [(4, :awaited)]
    expect devi.send(Server.logbook.lines(id)).count(it => it.kind is :delivery) == 1
  })
}

// ## The form

test "a tanker that comes a day early is picked on the form, and nothing is mailed"
    with scenarios, test_tabs {
  play(() => {
    (mani, devi, id) = with_building(tank: 50_000)
    read_tank(mani, id, day: 0, litres: 19_000)
    read_tank(mani, id, day: 1, litres: 16_000)
    for position, day in [2, 6] {
      add_tanker(devi, id, day)
      confirm_day(mani, id, position)
    }

    wait(20s)
    move_clock(30m)
    expect runs_out(mani, id) == "Sun 14 Mar, 4 pm"
    (since, office) = (checkpoint(), devi.open_tab("/buildings/{id}"))
    office.click("Record a delivery to Kaveri Flats")
    expect office.value(tanker_field) == ""
    expect office.texts(css("option"))
      == ["Tue 2 Mar, confirmed", "Sat 6 Mar, confirmed", "None of them"]
    office.type(tanker_field, tanker_option(devi, id, 0))
    office.click("Save delivery")

    office.visit("/runs")
    expect office.texts(css(".run h2")) == ["Sat 6 Mar"] and office.count(css(".trouble")) == 0
    expect answers(mani, id) == [(6, :confirmed)] and runs_out(mani, id) == "Sun 14 Mar, 4 pm"
    wait(20s)
    expect since.outgoing_calls("MAIL").is_empty()
  })
}

test "the form starts on the stop that was pressed, or else on the first that's due and not declined"
    with scenarios, test_tabs {
  ending = each("Cancel", "reload")
  play(() => {
    (mani, devi, id) = with_two_a_day()
    mani.send(Server.answering.decline(seen_tanker(mani, id), ""))
    office = devi.open_tab("/buildings/{id}")
    for _ in 0..2 {
      office.click("Record a delivery to Kaveri Flats")
      expect office.value(tanker_field) == tanker_option(devi, id, 1)
      office.type(tanker_field, tanker_option(devi, id, 0))
      if ending == "reload" { office.reload() } else { office.click(ending) }
    }

    office.visit("/runs")
    expect office.texts(css("a.name"))
      == ["Kaveri Flats", "Kaveri Flats (1 of 2)", "Kaveri Flats (2 of 2)"]
    kept = picked(devi, id, 2)
    office.click(css(".run:last-child .stop:last-child button"))
    expect office.value(tanker_field) == tanker_option(devi, id, 3)
    office.click("Save delivery")
    expect answers(devi, id).size == 3 and picked(devi, id, 2) == kept
  })
}

test "the form's date follows the tanker that's picked" with scenarios, test_tabs {
  play(() => {
    (_, _, id) = with_tankers([2, 4])
    move_clock(72h)
    devi = signed_in("devi")
    office = devi.open_tab("/buildings/{id}")
    office.click("Record a delivery to Kaveri Flats")
    expect office.value("Date") == "2027-03-02"
    office.type(tanker_field, tanker_option(devi, id, 1))
    expect not office.is_visible("Date")
    office.click("Save delivery")
    expect answers(devi, id) == [(2, :awaited)]
    expect chennai.day(devi.send(Server.logbook.lines(id))[0].at) == march(4)
  })
}

test "an open form is refused if its tanker moves or goes, and doesn't turn to another"
    with scenarios, test_tabs {
  is_moved = each(true, false)
  play(() => {
    (_, devi, id) = with_two_a_day()
    office = devi.open_tab("/buildings/{id}")
    devi.send(Server.proposals.withdraw(seen_tanker(devi, id, 3)))
    wait(3s)
    office.click("Record a delivery to Kaveri Flats")
    if is_moved {
      move_tanker(devi, id, position: 0, day: 2)
    } else {
      devi.send(Server.proposals.withdraw(seen_tanker(devi, id)))
    }

    wait(3s)
    before = answers(devi, id)
    expect office.texts(css("option"))[0] == "Mon 1 Mar, no longer planned"
    office.click("Save delivery")
    expect office.has_text(
      css("dialog"),
      if is_moved { "has been moved" } else { "has been withdrawn" },
    )
    expect answers(devi, id) == before
    office.type(tanker_field, "")
    office.click("Save delivery")
    expect office.is_visible("Delivery recorded.") and answers(devi, id) == before
  })
}

// Takes all that the dialog suggests, and types a time only if it asks for one.
fn save_delivery(tab: BrowserTab) {
  if tab.is_visible("Time") { tab.type("Time", "10:00") }
  tab.click("Save delivery")
}

test "a tanker that's recorded days late isn't added to a reading that shows it"
    with scenarios, test_tabs {
  play(() => {
    (mani, _, id) = with_proposal()
    confirm_day(mani, id)

    // The tanker came on Thursday, the tank was read on Friday, and it's now Sunday.
    move_clock(144h)
    read_tank(signed_in("mani"), id, day: 5, litres: 17_000)
    tab = signed_in("devi").open_tab("/runs")
    tab.click("Record a delivery to Kaveri Flats")
    save_delivery(tab)

    // 17,000 L lasts eight and a half days.
    expect signed_in("mani").send(Server.buildings.one(id)).outlook.forecast()?.window.empty_at
      == march_at(13, 20)
  })
}

test "a tanker that's recorded as suggested is saved with the run sheet's day and load"
    with scenarios, test_tabs {
  days_late = each(0, 1, 3)
  load_now = each(Volume(12_000), Volume(6_000))
  is_on_run_sheet = each(true, false)
  play(() => {
    (mani, _, id) = with_proposal()
    _ = mani.send(Server.buildings.update(id, Edit.of(kaveri, Details {
      ..kaveri,
      load: load_now,
    })))

    move_clock(72h + 24h * days_late)
    devi = signed_in("devi")
    tab = devi.open_tab(if is_on_run_sheet { "/runs" } else { "/buildings/{id}" })
    tab.click("Record a delivery to Kaveri Flats")
    save_delivery(tab)

    saved = devi.send(Server.logbook.lines(id))[0]
    expect (chennai.day(saved.at), saved.litres) == (march(4), 12_000)
    expect devi.send(Server.runs.planned()).is_empty()
  })
}

test "a late tanker that has only just come can still be recorded as of now"
    with scenarios, test_tabs {
  play(() => {
    (_, _, id) = with_proposal()
    move_clock(96h)
    devi = signed_in("devi")
    tab = devi.open_tab("/runs")
    tab.click("Record a delivery to Kaveri Flats")
    expect tab.has_text(css("dialog"), unbroken("This tanker was planned for Thu 4 Mar."))
    tab.click("It finished unloading earlier, not just now")
    tab.click("Save delivery")
    expect chennai.day(devi.send(Server.logbook.lines(id))[0].at) == march(5)
  })
}
