import calls { Edit }
import test_tabs { BrowserTab, css }
import server/scenarios { move_clock }
import ../share/chennai
import ../share/test_dates { march, march_at, unbroken }
import ./buildings
import ./helpers {
  add_tanker, busy_week, confirm_day, joined, move_tanker, read_tank, read_twice, signed_in,
  with_building, with_proposal,
}
import ./logbook
import ./main { play }
import ./samples { kaveri }
import ./state { Details }

test "the run sheet totals each day's tankers, and drops one that's delivered"
    with scenarios, test_tabs {
  play(() => {
    tab = busy_week().open_tab("/runs")
    expect tab.texts(css(".run h2")) == ["Mon 1 Mar", "Thu 4 Mar"]
    expect tab.texts(css(".run-total"))
      == ["1 tanker · 12,000 of 12,000 L confirmed", "2 tankers · 12,000 of 24,000 L confirmed"]
    expect tab.texts(css("a.name")) == ["Palar Court", "Kaveri Flats", "Cooum View"]
    expect tab.texts(css(".badge")) == ["Confirmed", "Not confirmed", "Confirmed"]
    expect tab.texts(css(".amount strong")) == ["12,000 L", "12,000 L", "12,000 L"]
    expect tab.texts(css(".trouble"))
      == ["By the latest forecast, a full load won't fit that day. It fits from Sat 6 Mar, 8 pm."]

    tab.click("Record a delivery to Palar Court")
    tab.click("Save delivery")
    expect tab.texts(css(".run h2")) == ["Thu 4 Mar"] and tab.is_visible("Delivery recorded.")
  })
}

test "a tanker that's recorded days late isn't added to a reading that shows it"
    with scenarios, test_tabs {
  play(() => {
    (mani, _, id) = with_proposal()
    confirm_day(mani, id)

    // The tanker came on Thursday, the tank was read on Friday, and it's now Sunday.
    move_clock(144h)
    read_tank(signed_in("mani"), id, day: 5, litres: 17_000)
    tab = signed_in("devi").open_tab("/runs")
    tab.click("Record a delivery to Kaveri Flats")
    save_delivery(tab)

    // 17,000 L lasts eight and a half days.
    expect signed_in("mani").send(Server.buildings.one(id)).window?.empty_at == march_at(13, 20)
  })
}

test "a tanker that's recorded as suggested is saved with the run sheet's day and load"
    with scenarios, test_tabs {
  days_late = each(0, 1, 3)
  load_now = each(state.Volume(12_000), state.Volume(6_000))
  is_on_run_sheet = each(true, false)
  play(() => {
    (mani, _, id) = with_proposal()
    _ = mani.send(Server.buildings.update(id, Edit.of(kaveri, Details {
      ..kaveri,
      load: load_now,
    })))

    move_clock(72h + 24h * days_late)
    devi = signed_in("devi")
    tab = devi.open_tab(if is_on_run_sheet { "/runs" } else { "/buildings/{id}" })
    tab.click("Record a delivery to Kaveri Flats")
    save_delivery(tab)

    saved = devi.send(Server.logbook.lines(id))[0]
    expect (chennai.day(saved.at), saved.litres) == (march(4), 12_000)
    expect devi.send(Server.runs.planned()).is_empty()
  })
}

test "a late tanker that has only just come can still be recorded as of now"
    with scenarios, test_tabs {
  play(() => {
    (_, _, id) = with_proposal()
    move_clock(96h)
    devi = signed_in("devi")
    tab = devi.open_tab("/runs")
    tab.click("Record a delivery to Kaveri Flats")
    expect tab.has_text(css("dialog"), unbroken("This tanker was planned for Thu 4 Mar."))
    tab.click("It finished unloading earlier, not just now")
    tab.click("Save delivery")
    expect chennai.day(devi.send(Server.logbook.lines(id))[0].at) == march(5)
  })
}

// Takes all that the dialog suggests, and types a time only if it asks for one.
fn save_delivery(tab: BrowserTab) {
  if tab.is_visible("Time") { tab.type("Time", "10:00") }
  tab.click("Save delivery")
}

test "a day's stops are in order of area, each with the load that was proposed"
    with scenarios, test_tabs {
  play(() => {
    (mani, devi, _) = with_proposal()
    nest = Details { ..kaveri, name: "The Nest", area: "Adyar", load: 9_000 }
    id = mani.send(Server.buildings.add(nest))
    read_twice(mani, id)
    add_tanker(devi, id, 4)
    _ = mani.send(Server.buildings.update(id, Edit.of(nest, Details { ..nest, load: 6_000 })))

    tab = devi.open_tab("/runs")
    expect tab.texts(css("a.name")) == ["The Nest", "Kaveri Flats"]
    expect tab.texts(css(".amount strong")) == ["9,000 L", "12,000 L"]
    expect tab.texts(css(".run-total")) == ["2 tankers · 0 of 21,000 L confirmed"]
  })
}

test "the run sheet doesn't give the driver of a dry tank an hour that has passed"
    with scenarios, test_tabs {
  play(() => {
    (mani, devi, id) = with_building()
    read_tank(mani, id, day: 0, litres: 5_000)
    read_tank(mani, id, day: 1, litres: 0)
    add_tanker(devi, id, 1)
    expect devi.open_tab("/runs").texts(css(".amount small")) == ["as early as possible"]
  })
}

test "every screen gives the hour that a tank runs dry until then, and then says to hurry"
    with scenarios, test_tabs {
  // The tank is empty at 8 pm on Sunday 7 March. It's half past one of that day's hours.
  hour = each(0, 19, 20, 23)
  advice = if hour < 20 { "before 8 pm" } else { "as early as possible" }
  play(() => {
    (_, devi, id) = with_proposal()
    move_tanker(devi, id, position: 0, day: 7)
    move_clock(130h + 1h * hour)
    expect signed_in("mani").open_tab("/").is_visible(unbroken("12,000 L, today, best {advice}."))

    office = signed_in("devi").open_tab("/runs")
    expect office.texts(css(".amount small")) == [advice]
    office.click("Kaveri Flats")
    office.click("Change the day for Kaveri Flats")
    expect office.texts(css(".day .hours"))
      == List<Text>.filled(if hour < 20 { 1 } else { 2 }, advice)
  })
}

test "the choice of days shows how busy each is with other buildings" with scenarios, test_tabs {
  play(() => {
    tab = busy_week().open_tab("/")
    tab.click("Change the day for Noyyal House")
    expect tab.texts(css(".day .others"))[..4]
      == ["1 other tanker", "no others", "no others", "2 other tankers"]
    tab.click("Cancel")
    tab.click("Kaveri Flats")
    tab.click("Change the day for Kaveri Flats")
    expect tab.texts(css(".day .others"))[..2] == ["no others", "1 other tanker"]
  })
}

test "the run sheet starts empty, and a caretaker can't open it" with scenarios, test_tabs {
  play(() => {
    expect signed_in("admin").open_tab("/runs").is_visible("No tankers are planned")
    expect joined("mani").send(Server.runs.planned()) fails e and e.kind is :forbidden
  })
}
