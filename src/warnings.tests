// What the screens say about a tanker's day: its warning, and its best hours.
import calls { Edit }
import test_tabs { css, wait }
import server/scenarios { move_clock }
import ../share/test_dates { unbroken }
import ./answering
import ./buildings
import ./helpers {
  add_tanker, answers, confirm_buttons, counted_as, deliver, move_tanker, read_tank, remove_line,
  seen_tanker, signed_in, warning, with_building, with_proposal, with_tankers,
}
import ./main { play }
import ./samples { kaveri }
import ./state { Details }

test "a proposal is flagged when the window or the load changes under it" with scenarios {
  play(() => {
    (mani, devi, id) = with_proposal()
    expect warning(mani, id) is none
    read_tank(mani, id, day: 1, litres: 4_000)
    expect warning(mani, id) == :too_late
    remove_line(mani, id)
    deliver(devi, id, day: 1, litres: 6_000)
    expect warning(mani, id) == :too_early
    remove_line(mani, id, 1)
    expect warning(mani, id) == :no_forecast
    _ = mani.send(Server.buildings.update(id, calls.Edit.of(kaveri, state.Details {
      ..kaveri,
      load: 6_000,
    })))

    expect warning(mani, id) == :other_load
  })
}

test "after the load is changed, each tanker keeps its litres and gets a warning"
    with scenarios, test_tabs {
  play(() => {
    (mani, devi, id) = with_tankers([2, 4])
    _ = mani.send(Server.buildings.update(id, Edit.of(kaveri, Details { ..kaveri, load: 9_000 })))
    tab = mani.open_tab("/")
    expect tab.texts(css(".open p:not(.trouble)")).map(it => it.starts_with("12,000 L"))
      == [true, true]
    expect tab.texts(css(".trouble"))
      == List<Text>.filled(2, "The size of this building's load has changed since.")
    expect confirm_buttons(tab) == ["Confirm Tue 2 Mar", "Confirm Thu 4 Mar"]
    expect tab.texts(css(".runs-out"))
      == ["With the planned tankers, the water runs out on Sun 7 Mar, 4 pm."]

    office = devi.open_tab("/")
    expect office.texts(css(".offer")) == ["Tue 2 Mar, Thu 4 Mar need checking"]
    expect counted_as(office) == ["Need a day"]
  })
}

test "declining one tanker warns about a later one, until the declined one is moved"
    with scenarios, test_tabs {
  play(() => {
    (mani, devi, id) = with_tankers([2, 4, 6], are_confirmed: true)
    tab = mani.open_tab("/")
    tab.click(unbroken("Call it off, Thu 4 Mar"))
    tab.click("Decline it")
    expect answers(mani, id) == [(2, :confirmed), (4, :declined("")), (6, :confirmed)]
    expect tab.texts(css(".open:last-child .trouble")) == [
      "By the latest forecast, the tank runs dry before that day. It's dry from Fri 5 Mar, 4 pm.",
    ]
    expect tab.count(css(".trouble")) == 1
    expect devi.open_tab("/runs").texts(css(".run h2")) == ["Tue 2 Mar", "Sat 6 Mar"]

    office = devi.open_tab("/")
    office.click(unbroken("Change the day for Kaveri Flats, Thu 4 Mar"))
    office.click(css("[value='2027-03-05']"))
    office.click("Propose it")
    wait(3s)
    expect answers(mani, id) == [(2, :confirmed), (5, :awaited), (6, :confirmed)]
    expect tab.count(css(".trouble")) == 0
  })
}

test "a tanker whose tank is dry from the start of its day has a warning and no hour"
    with scenarios, test_tabs {
  play(() => {
    (mani, devi, id) = with_tankers([2, 4, 6])
    mani.send(Server.answering.decline(seen_tanker(mani, id), ""))
    warning: Text =
      "By the latest forecast, the tank runs dry before that day. It's dry from Sat 6 Mar, 12 am."
    for address in ["/", "/buildings/{id}"] {
      expect mani.open_tab(address).texts(css(".open:last-child p")) == ["12,000 L.", warning]
    }

    office = devi.open_tab("/runs")
    expect office.texts(css(".run:last-child .amount")) == ["12,000 L"]
    expect office.texts(css(".run:last-child .trouble")) == [warning]
  })
}

test "a tank that runs dry in a day's first minute needs its tanker before 12:01 am"
    with scenarios, test_tabs {
  play(() => {
    (mani, devi, id) = with_building()
    read_tank(mani, id, day: 0, litres: 16_002)
    read_tank(mani, id, day: 1, litres: 10_002)
    add_tanker(devi, id, 3)
    expect mani.open_tab("/").texts(css(".open p"))
      == ["12,000 L, in 2 days, best before 12:01 am."]
    expect devi.open_tab("/runs").texts(css(".amount small")) == ["before 12:01 am"]
  })
}

test "every screen gives the hour that a tank runs dry until then, and then says to hurry"
    with scenarios, test_tabs {
  // The tank is empty at 8 pm on Sunday 7 March. It's half past one of that day's hours.
  hour = each(0, 19, 20, 23)
  advice = if hour < 20 { "before 8 pm" } else { "as early as possible" }
  play(() => {
    (_, devi, id) = with_proposal()
    move_tanker(devi, id, position: 0, day: 7)
    move_clock(130h + 1h * hour)
    expect signed_in("mani").open_tab("/").is_visible(unbroken("12,000 L, today, best {advice}."))

    office = signed_in("devi").open_tab("/runs")
    expect office.texts(css(".amount small")) == [advice]
    office.click("Kaveri Flats")
    office.click("Change the day for Kaveri Flats")
    expect office.texts(css(".day .hours"))
      == List<Text>.filled(if hour < 20 { 1 } else { 2 }, advice)
  })
}
