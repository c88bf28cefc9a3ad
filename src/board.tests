// The dispatcher's board, with a building in each state. It's Monday 1 March.
import test_tabs { BrowserTab, css }
import server/scenarios { move_clock }
import ../share/test_dates { unbroken }
import ./answering
import ./helpers {
  add_read, add_tanker, busy_week, confirm_day, invited, joined, read_tank, remove_line,
  seen_tanker, signed_in, with_building, with_proposal, with_tankers, with_two_a_day,
}
import ./main { play }
import ./proposals

test "the board has the most urgent first, and says what each needs" with scenarios, test_tabs {
  play(() => {
    tab = busy_week().open_tab("/")
    expect tab.texts(css("a.name")) == [
      "Vaigai Towers", "Palar Court", "Noyyal House", "Kaveri Flats", "Cooum View", "Bhavani Villa",
      "Adyar Nest",
    ]
    expect tab.texts(css(".stage")) == [
      "Dry", "Running low", "Room for a load", "No room yet", "No room yet", "No room yet",
      "No forecast",
    ]
    expect tab.texts(css(".empty-on")) == [
      "Sun 28 Feb", "Tue 2 Mar", "Tue 9 Mar", "Sun 7 Mar", "Wed 10 Mar", "Wed 7 Apr", "Not known",
    ]
    expect tab.texts(css(".offer")) == [
      "Mon 1 Mar is confirmed",
      "Tue 2 Mar was declined",
      "Thu 4 Mar is proposed",
      "Thu 4 Mar is too early",
    ]
    expect tab.count("Call 98400 12345") == 0 and tab.is_visible("Propose a day for Vaigai Towers")
    expect tab.is_visible("Change the day for Cooum View")
      and not tab.is_visible("Change the day for Palar Court")
  })
}

test "each count leads to the buildings that it counts" with scenarios, test_tabs {
  play(() => {
    tab = busy_week().open_tab("/")
    expect tab.texts(css(".tallies strong")) == ["2", "3", "1", "1"]
    tab.click(css(".tallies span", text: "Need a day"))
    expect tab.texts(css("a.name")) == ["Vaigai Towers", "Noyyal House", "Cooum View"]
    tab.click(css(".tallies span", text: "Dry or running low"))
    expect tab.texts(css("a.name")) == ["Vaigai Towers", "Palar Court"]
    tab.click(css(".tallies span", text: "Dry or running low"))
    expect tab.count(css("a.name")) == 7
  })
}

test "a building's strip marks its window and its tanker" with scenarios, test_tabs {
  play(() => {
    tab = busy_week().open_tab("/?search=kaveri")
    expect tab.texts(css(".fortnight .day-full")) == ["1", "2"]
    expect tab.texts(css(".fortnight .day-fits")) == ["3", "", "5", "6", "7"]
    expect tab.texts(css(".fortnight .day-dry")) == ["8", "9", "10", "11", "12", "13", "14"]
    expect tab.count(css(".fortnight b")) == 1 and tab.count(css(".fortnight b.confirmed")) == 0
  })
}

test "a building needs a day once its window is a week away" with scenarios, test_tabs {
  play(() => {
    (mani, (devi, _)) = (joined("mani"), invited("devi", :dispatcher))
    tab = devi.open_tab("/")
    expect tab.has_text(css("main"), "There are no buildings yet.")
    _ = add_read(mani, "Fits on the 8th", 18_000, 16_000)
    _ = add_read(mani, "Fits on the 9th", 19_000, 17_000)
    tab.visit("/?filter=booking:needed")
    expect tab.texts(css("a.name")) == ["Fits on the 8th"]
  })
}

test "a building that needs a day and has none to offer gets a phone link"
    with scenarios, test_tabs {
  play(() => {
    (mani, devi, id) = with_proposal()
    remove_line(mani, id)
    tab = devi.open_tab("/")
    expect tab.is_visible("Call 98400 12345")
      and not tab.is_visible("Change the day for Kaveri Flats")
  })
}

// ## Several tankers

// Returns how many buildings need a day, are waiting for an answer, and are confirmed.
fn bookings(board: BrowserTab) -> Text {
  board.reload()
  board.texts(css(".tallies strong"))[1..].join(" ")
}

test "a building needs a day until its tankers last beyond a week" with scenarios, test_tabs {
  play(() => {
    (mani, devi, id) = with_tankers([2, 4])
    office = devi.open_tab("/")
    expect bookings(office) == "1 0 0"
    expect office.texts(css(".runs-out")) == ["With tankers: Sun 7 Mar, 4 pm"]
    office.click("Add a tanker for Kaveri Flats")
    office.click(css("[value='2027-03-06']"))
    office.click("Propose it")
    expect bookings(office) == "0 1 0" and office.texts(css(".empty-on")) == ["Wed 3 Mar"]
    expect office.texts(css(".offer")) == ["Tue 2 Mar, Thu 4 Mar, Sat 6 Mar are proposed"]
    expect office.count(css(".fortnight b")) == 3
    for address in ["/", "/buildings/{id}"] {
      expect mani.open_tab(address).texts(css(".runs-out"))
        == ["With the planned tankers, the water runs out on Tue 9 Mar, 4 pm."]
    }

    for position in [0, 2] { confirm_day(mani, id, position) }
    expect bookings(office) == "0 1 0"
    confirm_day(mani, id, 1)
    expect bookings(office) == "0 0 1"

    // These reach 3:30 and 4:30 pm on Tuesday, either side of 168 hours before it runs out.
    for (step, expected) in [(25h, "0 0 1"), (1h, "1 0 0")] {
      move_clock(step)
      expect bookings(signed_in("devi").open_tab("/")) == expected
    }
  })
}

test "a dry spell between two tankers is given as well as the end of the last one's water"
    with scenarios, test_tabs {
  play(() => {
    (mani, devi, id) = with_tankers([2, 4, 6], are_confirmed: true)
    mani.send(Server.answering.decline(seen_tanker(mani, id, 1), ""))
    expect mani.open_tab("/").texts(css(".runs-out")) == [
      "With the planned tankers, the water runs out on Fri 5 Mar, 4 pm, and again on Mon 8 Mar, 12 am.",
    ]

    office = devi.open_tab("/")
    expect office.texts(css(".offer"))
      == ["Tue 2 Mar is confirmed", "Thu 4 Mar was declined", "Sat 6 Mar is too late"]
    expect office.count(css(".fortnight b")) == 2
  })
}

test "a declined tanker needs a day, however long the others last" with scenarios, test_tabs {
  play(() => {
    (mani, devi, id) = with_tankers([2, 4, 6, 8])
    mani.send(Server.answering.decline(seen_tanker(mani, id, 3), ""))
    office = devi.open_tab("/")
    expect bookings(office) == "1 0 0" and office.count(css(".trouble")) == 0
    expect office.is_visible(unbroken("Change the day for Kaveri Flats, Mon 8 Mar"))
    devi.send(Server.proposals.withdraw(seen_tanker(devi, id, 3)))
    expect bookings(office) == "0 1 0"
  })
}

test "the strip counts a day's tankers, and is green once all of them are confirmed"
    with scenarios, test_tabs {
  play(() => {
    (mani, devi, id) = with_two_a_day()
    for position in 0..3 { confirm_day(mani, id, position) }
    office = devi.open_tab("/")
    expect office.texts(css(".fortnight b")) == ["×2", "×2"]
    expect office.count(css(".fortnight b.confirmed")) == 1
    expect office.texts(css(".offer"))
      == ["Mon 1 Mar ×2, Tue 2 Mar are confirmed", "Tue 2 Mar is proposed"]
  })
}

test "the strip says how many tankers fall off each end" with scenarios, test_tabs {
  play(() => {
    _ = with_tankers([2, 4, 6, 8, 10, 12, 14, 16, 18, 20])
    move_clock(48h)
    office = signed_in("devi").open_tab("/")
    expect office.count(css(".fortnight b")) == 7
    expect office.texts(css(".beyond small")) == ["1 tanker earlier", "2 tankers later"]
  })
}

test "with no forecast, a tanker is on the strip, and nothing says when the water runs out"
    with scenarios, test_tabs {
  play(() => {
    (mani, devi, id) = with_building(tank: 20_000)
    read_tank(mani, id, day: 1, litres: 0)
    add_tanker(devi, id, 2)
    office = devi.open_tab("/")
    expect office.count(css(".fortnight b")) == 1 and bookings(office) == "0 1 0"
    expect office.count(css(".runs-out")) == 0 and mani.open_tab("/").count(css(".runs-out")) == 0
  })
}
