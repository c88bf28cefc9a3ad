// A date has its year exactly when that isn't Chennai's current one.
import test_tabs { css, wait }
import server/scenarios { checkpoint, move_clock }
import ../share/chennai
import ../share/test_dates { march, march_at, unbroken }
import ../share/words
import ./answering
import ./buildings
import ./deliveries
import ./helpers {
  add_building, add_tanker, confirm_day, deliver, invited, joined, move_tanker, picked, read_tank,
  seen_plan, seen_tanker, signed_in, when, with_building,
}
import ./logbook { When }
import ./main { play }
import ./proposals
import ./readings
import ./samples { kaveri }
import ./state { Details }
import ./upkeep

test "a window in October of next year doesn't read as this year's" with scenarios, test_tabs {
  play(() => {
    (mani, (devi, _)) = (joined("mani"), invited("devi", :dispatcher))
    id = mani.send(Server.buildings.add(Details { ..kaveri, tank: 200_000 }))
    read_tank(mani, id, day: 0, litres: 200_000)
    read_tank(mani, id, day: 1, litres: 199_980)
    expect add_tanker(devi, id, 2) fails e
      and e.message == unbroken("A full load won't fit until Fri 20 Oct 2028.")
    for address in ["/", "/buildings/{id}"] {
      expect mani.open_tab(address).texts(css(".figure"))[2..]
        == ["Fri 20 Oct 2028", "Thu 16 Jul 2054"]
    }

    office = devi.open_tab("/")
    expect office.texts(css(".empty-on")) == ["Thu 16 Jul 2054"]
    expect office.attribute(css(".fortnight"), "aria-label")
      == unbroken("Window from Fri 20 Oct 2028 to Thu 16 Jul 2054")
  })
}

// Checks each date in a text from around New Year 2028, and that there is one.
fn check_dates(text: Str, this_year: Int) {
  parts = words.plain(text).replace("|", " ").words().list()
  var found = 0
  for i, month in parts {
    year = if month.starts_with("Dec") {
      2027
    } else if month.starts_with("Jan") {
      2028
    } else {
      continue
    }

    // The chart's axis has no weekdays, and may go without the year.
    if i < 2 or not ["Mon", "Tue", "Wed", "Thu", "Fri", "Sat", "Sun"].has(parts[i - 2]) { continue }
    has_year = month.size == 3 and parts.get(i + 1)?.starts_with("{year}") == true
    expect (text, has_year) == (text, year != this_year)
    found += 1
  }

  expect (text, found > 0) == (text, true)
}

test "around New Year, every screen, refusal and mail gives just the other year's dates a year"
    with scenarios, test_tabs {
  // Day 306 of March is 31 December. These reach 11:30 pm that day, and 12:30 am on 1 January, when
  // it's still 2027 in UTC.
  (later, year) = each((9h, 2027), (10h, 2028))
  play(() => {
    var (mani, devi, id) = with_building()
    dry = add_building(mani, "Vaigai Towers")
    move_clock(24h * 305)
    (mani, devi) = (signed_in("mani"), signed_in("devi"))

    // Kaveri Flats has a rise that's unexplained, and its window is from 2 to 6 January.
    for (day, litres) in [(301, 5_000), (304, 19_000), (306, 15_000)] {
      read_tank(mani, id, day, litres)
    }

    deliver(devi, id, day: 302, litres: 500, was_dry: true)
    read_tank(mani, dry, day: 303, litres: 9_000)
    for hour in 0..24 { read_tank(mani, dry, day: 304, litres: 0, hour) }
    add_tanker(devi, dry, 306)
    move_clock(later)
    (mani, devi) = (signed_in("mani"), signed_in("devi"))

    since = checkpoint()
    add_tanker(devi, id, 310)
    old_plan = seen_tanker(mani, id)
    confirm_day(mani, id)
    wait(20s)
    move_tanker(devi, id, position: 0, day: 309)
    wait(20s)
    expect since.outgoing_calls("MAIL").size == 3
    for mail in since.outgoing_calls("MAIL") { check_dates(mail.body, year) }

    for day in [305, 307, 320] {
      reply = devi.post_call(
        Server.proposals.propose(seen_plan(devi, id), picked(devi, id)?.id, march(day))
      )
      check_dates(reply.text_at("message"), year)
    }

    refusals = [
      mani.post_call(Server.answering.confirm(old_plan)),
      mani.post_call(Server.answering.decline(old_plan, "")),
      mani.post_call(Server.upkeep.set_paused(id, true)),
      mani.post_call(Server.readings.add(id, 0, when(306, 8))),
      mani.post_call(Server.readings.add(id, 0, when(308, 8))),
      mani.post_call(Server.readings.add(dry, 0, When {
        day: march(304),
        clock: chennai.clock(march_at(304, 8) + 1m),
      })),
      devi.post_call(Server.deliveries.record(id, 500, when(302, 8))),
    ]
    for reply in refusals { check_dates(reply.text_at("message"), year) }
    if year == 2028 {
      expect confirm_day(mani, dry) fails e
        and e.message.starts_with(unbroken("Fri 31 Dec 2027 has passed."))
    }

    for (person, address, buttons) in [
      (mani, "/", ""),
      (mani, "/buildings/{id}", "Daily use sums|Not that day"),
      (devi, "/", ""),
      (
        devi,
        "/runs",
        "Record a delivery to Vaigai Towers|Cancel|Record a delivery to Kaveri Flats",
      ),
      (devi, "/buildings/{id}", "Change the day for Kaveri Flats"),
    ] {
      tab = person.open_tab(address)
      check_dates(tab.screen(), year)
      for button in buttons.split('|') {
        if button.is_empty() { continue }
        tab.click(button)
        check_dates(tab.screen(), year)
      }
    }

    tab = mani.open_tab("/buildings/{id}")
    for (target, name) in [
      (".plot", "aria-label"),
      ("circle.delivery", "data-tip"),
      ("circle.reading:last-of-type", "data-tip"),
      ("tbody tr:first-child button", "aria-label"),
    ] {
      check_dates(tab.attribute(css(target), name) else "", year)
    }

    tab.click(
      if year == 2028 { unbroken("Confirm Mon 3 Jan") } else { unbroken("Confirm Mon 3 Jan 2028") }
    )
    expect seen_tanker(mani, id).value.proposal.answer == :confirmed
  })
}
