// Which of a building's tankers a delivery closes. It's Monday 1 March at 2:30 pm.
import tasks
import test_tabs { css, wait }
import server/scenarios { TestClient, checkpoint, move_clock }
import ../share/chennai
import ../share/test_dates { march, unbroken }
import ./buildings
import ./deliveries
import ./helpers {
  add_tanker, answers, choice, confirm_day, deliver, in_words, invited, move_tanker, offered,
  read_tank, remove_line, runs_out, seen_tanker, signed_in, tanker_field, tanker_option, when,
  with_building, with_tankers, with_two_a_day,
}
import ./logbook
import ./main { play }
import ./proposals
import ./upkeep

fn room_from(reader: TestClient, id: Str) -> List<Text> {
  reader.send(Server.buildings.one(id)).schedule.tankers.map(it => in_words(it.window?.fits_at))
}

test "a delivery that's none of the tankers closes none, and warns about the one it crowds out"
    with scenarios, test_tabs {
  play(() => {
    (mani, devi, id) = with_tankers([2, 4, 6], are_confirmed: true)
    office = devi.open_tab("/buildings/{id}")
    office.click("Record a delivery to Kaveri Flats")
    expect office.is_visible("Every planned tanker will stay open.")
    office.type("Litres delivered", "7000")
    office.click("Save delivery")
    expect answers(mani, id) == [(2, :confirmed), (4, :confirmed), (6, :confirmed)]
    expect office.count(css(".trouble")) == 1
    expect office.texts(css(".open"))[0].contains("It fits from Wed 3 Mar, 12 pm.")
    expect runs_out(mani, id) == "Mon 8 Mar, 8 pm"

    office.click(unbroken("Withdraw, Tue 2 Mar"))
    expect office.is_visible("Kaveri Flats keeps its other tankers.")
    office.click("Withdraw it")
    expect answers(mani, id) == [(4, :confirmed), (6, :confirmed)]
    expect runs_out(mani, id) == "Mon 8 Mar, 8 pm"
    expect mani.send(Server.upkeep.set_paused(id, true)) fails e
      and e.message.contains(unbroken("Thu 4 Mar has to be declined"))
  })
}

test "of two tankers on one day, a delivery closes one, and the rest keep their windows"
    with scenarios, test_tabs {
  play(() => {
    (mani, devi, id) = with_two_a_day()
    later: List<Text> = ["Mon 1 Mar, 7:12 pm", "Tue 2 Mar, 4:48 am", "Tue 2 Mar, 2:24 pm"]
    expect room_from(mani, id)[0] == "Mon 1 Mar, 9:36 am" and room_from(mani, id)[1..] == later
    expect runs_out(mani, id) == "Wed 3 Mar, 10:24 pm"
    tab = mani.open_tab("/")
    tab.click("{unbroken("Confirm Mon 1 Mar")} (2\u{a0}of\u{a0}2)")
    expect answers(mani, id) == [(1, :awaited), (1, :confirmed), (2, :awaited), (2, :awaited)]
    for position in [0, 2, 3] { confirm_day(mani, id, position) }

    move_clock(30m)
    (all, first) = (answers(mani, id), choice(devi, id))
    expect deliver(devi, id, day: 1, litres: 12_000, hour: 13, tanker: first) fails e
      and e.message.contains("last proposed")
    deliver(devi, id, day: 1, litres: 12_000, hour: 15, tanker: first)
    expect room_from(mani, id) == later
    remove_line(devi, id)
    expect answers(mani, id) == all and choice(devi, id) == first
  })
}

test "a tanker that comes a day early is picked on the form, and nothing is mailed"
    with scenarios, test_tabs {
  play(() => {
    (mani, devi, id) = with_building(tank: 50_000)
    read_tank(mani, id, day: 0, litres: 19_000)
    read_tank(mani, id, day: 1, litres: 16_000)
    for position, day in [2, 6] {
      add_tanker(devi, id, day)
      confirm_day(mani, id, position)
    }

    wait(20s)
    move_clock(30m)
    expect runs_out(mani, id) == "Sun 14 Mar, 4 pm"
    (since, office) = (checkpoint(), devi.open_tab("/buildings/{id}"))
    office.click("Record a delivery to Kaveri Flats")
    expect office.value(tanker_field) == ""
    expect office.texts(css("option"))
      == ["Tue 2 Mar, confirmed", "Sat 6 Mar, confirmed", "None of them"]
    office.type(tanker_field, tanker_option(devi, id, 0))
    office.click("Save delivery")

    office.visit("/runs")
    expect office.texts(css(".run h2")) == ["Sat 6 Mar"] and office.count(css(".trouble")) == 0
    expect answers(mani, id) == [(6, :confirmed)] and runs_out(mani, id) == "Sun 14 Mar, 4 pm"
    wait(20s)
    expect since.outgoing_calls("MAIL").is_empty()
  })
}

test "the form starts on the stop that was pressed, or else on the first that's due and not declined"
    with scenarios, test_tabs {
  ending = each("Cancel", "reload")
  play(() => {
    (mani, devi, id) = with_two_a_day()
    mani.send(Server.proposals.decline(seen_tanker(mani, id), ""))
    office = devi.open_tab("/buildings/{id}")
    for _ in 0..2 {
      office.click("Record a delivery to Kaveri Flats")
      expect office.value(tanker_field) == tanker_option(devi, id, 1)
      office.type(tanker_field, tanker_option(devi, id, 0))
      if ending == "reload" { office.reload() } else { office.click(ending) }
    }

    office.visit("/runs")
    expect office.texts(css("a.name"))
      == ["Kaveri Flats", "Kaveri Flats (1 of 2)", "Kaveri Flats (2 of 2)"]
    kept = choice(devi, id, 2)
    office.click(css(".run:last-child .stop:last-child button"))
    expect office.value(tanker_field) == tanker_option(devi, id, 3)
    office.click("Save delivery")
    expect answers(devi, id).size == 3 and choice(devi, id, 2) == kept
  })
}

test "the form's date follows the tanker that's picked" with scenarios, test_tabs {
  play(() => {
    (_, _, id) = with_tankers([2, 4])
    move_clock(72h)
    devi = signed_in("devi")
    office = devi.open_tab("/buildings/{id}")
    office.click("Record a delivery to Kaveri Flats")
    expect office.value("Date") == "2027-03-02"
    office.type(tanker_field, tanker_option(devi, id, 1))
    expect not office.is_visible("Date")
    office.click("Save delivery")
    expect answers(devi, id) == [(2, :awaited)]
    expect chennai.day(devi.send(Server.logbook.lines(id))[0].at) == march(4)
  })
}

test "an open form is refused if its tanker moves or goes, and doesn't turn to another"
    with scenarios, test_tabs {
  is_moved = each(true, false)
  play(() => {
    (_, devi, id) = with_two_a_day()
    office = devi.open_tab("/buildings/{id}")
    devi.send(Server.proposals.withdraw(seen_tanker(devi, id, 3)))
    wait(3s)
    office.click("Record a delivery to Kaveri Flats")
    if is_moved {
      move_tanker(devi, id, position: 0, day: 2)
    } else {
      devi.send(Server.proposals.withdraw(seen_tanker(devi, id)))
    }

    wait(3s)
    before = answers(devi, id)
    expect office.texts(css("option"))[0] == "Mon 1 Mar, no longer planned"
    office.click("Save delivery")
    expect office.has_text(
      css("dialog"),
      if is_moved { "has been moved" } else { "has been withdrawn" },
    )
    expect answers(devi, id) == before
    office.type(tanker_field, "")
    office.click("Save delivery")
    expect office.is_visible("Delivery recorded.") and answers(devi, id) == before
  })
}

test "two dispatchers who record one tanker for different times save one delivery" with scenarios {
  play(() => {
    (_, _, id) = with_tankers([2, 4])
    move_clock(24h)
    (devi, ravi) = (signed_in("devi"), invited("ravi", :dispatcher).0)
    both = [
      devi.new_call(Server.deliveries.record(id, 12_000, when(2, 9), false, choice(devi, id))),
      ravi.new_call(Server.deliveries.record(id, 12_000, when(2, 10), false, choice(devi, id))),
    ]
    expect tasks.map(both, call => call.send()).count(reply => reply.status() == 200) == 1
    expect answers(devi, id) == [(4, :awaited)]
    expect devi.send(Server.logbook.lines(id)).count(it => it.kind is :delivery) == 1
  })
}

test "a 31st tanker can't be added, but removing a delivery reopens one" with scenarios {
  play(() => {
    (mani, devi, id) = with_building(tank: 500_000)
    read_tank(mani, id, day: 0, litres: 19_000)
    read_tank(mani, id, day: 1, litres: 16_000)
    for _ in 0..30 { add_tanker(devi, id, 2) }
    expect add_tanker(devi, id, 2) fails e
      and e.message == "A building can have up to 30 open tankers."
    expect offered(devi, id).is_empty()

    devi.send(Server.deliveries.record(id, 12_000, none, false, choice(devi, id)))
    add_tanker(devi, id, 2)
    remove_line(devi, id)
    move_tanker(devi, id, position: 0, day: 3)
    expect answers(devi, id).size == 31
  })
}
