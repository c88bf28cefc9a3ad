import test_tabs { BrowserTab, css, open_tab }
import server/scenarios { TestClient }
import ./account { join_by_form, joined }
import ./main { play }
import ./people { invited }

// Most tests use this building. A load fits once its tank is down to 8,000 L.
pub const kaveri = Details {
  name: "Kaveri Flats",
  area: "Velachery",
  address: "12, 3rd Main Road",
  phone: "98400 12345",
  tank: 20_000,
  load: 12_000,
}

pub fn add_building(caretaker: TestClient, name: state.PlaceName = "Kaveri Flats") -> Text {
  caretaker.send(Server.buildings.add(Details { ..kaveri, name }))
}

fn fill_in(tab: BrowserTab, tank: Str, load: Str) {
  tab.type("Building name", "Kaveri Flats")
  tab.type("Area", "Velachery")
  tab.type("Address", "12, 3rd Main Road")
  tab.type("Phone", "98400 12345")
  tab.type("Tank size in litres", tank)
  tab.type("Full load in litres", load)
}

test "a caretaker joins and adds a building, whose load has to fit its tank"
    with scenarios, test_tabs {
  play(() => {
    tab = open_tab("/")
    join_by_form(tab, "mani")
    tab.click("Add a building")
    fill_in(tab, tank: "11999", load: "12000")
    tab.click("Add building")
    expect tab.is_visible("A full load has to fit in the empty tank. Choose a smaller load.")
    tab.type("Tank size in litres", "120000")
    tab.click("Add building")
    expect tab.has_text(css("main"), "1,20,000 L tank")
  })
}

test "a caretaker can't add the same name twice, but another can use it" with scenarios {
  play(() => {
    (mani, selvi) = (joined("mani"), joined("selvi"))
    _ = add_building(mani)
    expect add_building(mani, "kaveri flats") fails e
      and e.message == "You already have a building with that name."
    id = add_building(selvi)
    expect selvi.send(Server.buildings.list()).map(it => it.id) == [id]
  })
}

test "a dispatcher sees every building, and can't add one" with scenarios {
  play(() => {
    (devi, _) = invited("devi", :dispatcher)
    _ = (add_building(joined("selvi"), "Palar Court"), add_building(joined("mani")))
    expect devi.send(Server.buildings.list()).map(it => it.caretaker) == ["mani", "selvi"]
    expect add_building(devi, "Devi Towers") fails e and e.kind is :forbidden
  })
}
