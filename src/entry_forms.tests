// What the forms for a reading and a delivery save. It's Monday 1 March at 2:30 pm.
import test_tabs { css }
import server/scenarios { TestClient, move_clock }
import ../share/chennai { march_at }
import ./account { signed_in }
import ./closing { option, which }
import ./logbook { Kind, read_tank }
import ./main { play }
import ./tankers { answers, with_tankers }
import ./buildings

const record = "Record a delivery to Kaveri Flats"

// Returns the time and the litres of each entry of this kind, with the oldest first.
fn saved(reader: TestClient, id: Str, kind: Kind) -> List<(Moment, Int)> {
  lines = reader.send(Server.logbook.lines(id)).filter(it => it.kind == kind)
  lines.reversed().map(it => (it.at, it.litres))
}

// ## A typed date and time

test "a typed date and time are still saved after picking none of the tankers"
    with scenarios, test_tabs {
  is_refused_first = each(true, false)
  play(() => {
    (_, _, id) = with_tankers([2])
    move_clock(48h)
    read_tank(signed_in("mani"), id, day: 2, litres: 14_000)
    devi = signed_in("devi")
    office = devi.open_tab("/buildings/{id}")
    office.click(record)
    office.type("Litres delivered", "6000")
    office.type("Date", "2027-03-01")
    office.type("Time", "13:00")
    if is_refused_first {
      office.click("Save delivery")
      expect office.has_text(css("dialog"), "it can't have come before then")
    }

    office.type(which, "")
    expect office.is_visible("Date") and office.is_visible("Time")
    expect (office.value("Date"), office.value("Time")) == ("2027-03-01", "13:00")
    office.click("Save delivery")
    expect saved(devi, id, :delivery) == [(march_at(1, 13), 6_000)]
    expect office.texts(css(".figure"))[1] == "6,000 L"
    expect devi.send(Server.buildings.one(id)).window?.empty_at == march_at(4, 16)
    expect answers(devi, id) == [(2, :awaited)]
  })
}

test "the date follows the tanker until a time is typed, and then it stays"
    with scenarios, test_tabs {
  play(() => {
    (_, _, id) = with_tankers([2, 4])
    move_clock(96h)
    devi = signed_in("devi")
    office = devi.open_tab("/buildings/{id}")
    office.click(record)
    expect office.value("Date") == "2027-03-02"
    office.type(which, option(devi, id, 1))
    expect office.value("Date") == "2027-03-04"
    office.type(which, "")
    expect not office.is_visible("Date")
    office.click("Cancel")

    office.click(record)
    office.type("Time", "13:00")
    office.type(which, "")
    expect office.is_visible("Date") and office.is_visible("Time")
    expect (office.value("Date"), office.value("Time")) == ("2027-03-02", "13:00")
    office.click("Save delivery")
    expect saved(devi, id, :delivery) == [(march_at(2, 13), 12_000)]
  })
}
