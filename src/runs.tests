import calls { Edit }
import test_tabs { css }
import server/scenarios
import ./answering
import ./buildings
import ./helpers {
  add_tanker, busy_week, joined, read_twice, seen_tanker, signed_in, with_proposal, with_tankers,
}
import ./main { play }
import ./samples { kaveri }
import ./state { Details }

test "the run sheet totals each day's tankers, and drops one that's delivered"
    with scenarios, test_tabs {
  play(() => {
    tab = busy_week().open_tab("/runs")
    expect tab.texts(css(".run h2")) == ["Mon 1 Mar", "Thu 4 Mar"]
    expect tab.texts(css(".run-total"))
      == ["1 tanker · 12,000 of 12,000 L confirmed", "2 tankers · 12,000 of 24,000 L confirmed"]
    expect tab.texts(css("a.name")) == ["Palar Court", "Kaveri Flats", "Cooum View"]
    expect tab.texts(css(".badge")) == ["Confirmed", "Not confirmed", "Confirmed"]
    expect tab.texts(css(".amount strong")) == ["12,000 L", "12,000 L", "12,000 L"]
    expect tab.texts(css(".trouble"))
      == ["By the latest forecast, a full load won't fit that day. It fits from Sat 6 Mar, 8 pm."]

    tab.click("Record a delivery to Palar Court")
    tab.click("Save delivery")
    expect tab.texts(css(".run h2")) == ["Thu 4 Mar"] and tab.is_visible("Delivery recorded.")
  })
}

test "a day's stops are in order of area, each with the load that was proposed"
    with scenarios, test_tabs {
  play(() => {
    (mani, devi, _) = with_proposal()
    nest = Details { ..kaveri, name: "The Nest", area: "Adyar", load: 9_000 }
    id = mani.send(Server.buildings.add(nest))
    read_twice(mani, id)
    add_tanker(devi, id, 4)
    _ = mani.send(Server.buildings.update(id, Edit.of(nest, Details { ..nest, load: 6_000 })))

    tab = devi.open_tab("/runs")
    expect tab.texts(css("a.name")) == ["The Nest", "Kaveri Flats"]
    expect tab.texts(css(".amount strong")) == ["9,000 L", "12,000 L"]
    expect tab.texts(css(".run-total")) == ["2 tankers · 0 of 21,000 L confirmed"]
  })
}

test "a declined tanker leaves the run sheet, and brings no water on the board"
    with scenarios, test_tabs {
  play(() => {
    (mani, devi, id) = with_tankers([2, 4])
    mani.send(Server.answering.decline(seen_tanker(mani, id, 0), ""))
    office = devi.open_tab("/runs")
    expect office.count(css(".stop")) == 1 and office.texts(css(".run h2")) == ["Thu 4 Mar"]

    mani.send(Server.answering.decline(seen_tanker(mani, id, 1), ""))
    office.reload()
    expect office.is_visible("No tankers are planned")
    office.visit("/")
    expect office.texts(css(".offer")) == ["Tue 2 Mar, Thu 4 Mar were declined"]
    expect office.texts(css(".runs-out")) == ["With tankers: Wed 3 Mar, 4 pm"]
  })
}

test "the run sheet starts empty, and a caretaker can't open it" with scenarios, test_tabs {
  play(() => {
    expect signed_in("admin").open_tab("/runs").is_visible("No tankers are planned")
    expect joined("mani").send(Server.runs.planned()) fails e and e.kind is :forbidden
  })
}
