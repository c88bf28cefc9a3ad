import test_tabs { css, open_tab }
import server/scenarios
import ./helpers {
  add_building, enter_details, invited, join_by_form, joined, read_twice, signed_in, with_building,
}
import ./main { play }
import ./people
import ./samples { kaveri }

test "a caretaker joins and adds a building, whose load has to fit its tank"
    with scenarios, test_tabs {
  play(() => {
    tab = open_tab("/")
    join_by_form(tab, "mani")
    tab.click("Add a building")
    enter_details(tab, tank: "11999", load: "12000")
    tab.click("Add building")
    expect tab.is_visible("A full load has to fit in the empty tank. Choose a smaller load.")
    tab.type("Tank size in litres", "1,20,000")
    tab.click("Add building")
    expect tab.has_text(css("main"), "1,20,000 L tank")
  })
}

test "a caretaker can't add the same name twice, but another can use it" with scenarios {
  play(() => {
    (mani, selvi) = (joined("mani"), joined("selvi"))
    _ = add_building(mani)
    expect add_building(mani, "kaveri flats") fails e
      and e.message == "You already have a building with that name."
    id = add_building(selvi)
    expect selvi.send(Server.buildings.list()).map(it => it.id) == [id]
  })
}

test "a rename only clashes with one's own buildings, even after becoming a dispatcher"
    with scenarios {
  play(() => {
    (mani, mani_id) = invited("mani")
    id = add_building(mani)
    _ = (add_building(mani, "Adyar Nest"), add_building(joined("selvi"), "Palar Court"))
    signed_in("admin").send(Server.people.set_role(mani_id, :dispatcher))

    to_own = Edit.of(kaveri, Details { ..kaveri, name: "Adyar Nest" })
    expect mani.send(Server.buildings.update(id, to_own)) fails e
      and e.message == "You already have a building with that name."
    to_selvis = Edit.of(kaveri, Details { ..kaveri, name: "Palar Court" })
    expect mani.send(Server.buildings.update(id, to_selvis)).name == "Palar Court"
  })
}

test "a dispatcher sees every building, and can't add one" with scenarios {
  play(() => {
    (devi, _) = invited("devi", :dispatcher)
    _ = (add_building(joined("selvi"), "Palar Court"), add_building(joined("mani")))
    expect devi.send(Server.buildings.list()).map(it => it.caretaker) == ["mani", "selvi"]
    expect add_building(devi, "Devi Towers") fails e and e.kind is :forbidden
  })
}

test "a smaller load opens the window sooner, and only the caretaker can choose it"
    with scenarios, test_tabs {
  play(() => {
    (mani, devi, id) = with_building()
    read_twice(mani, id)
    office = devi.open_tab("/buildings/{id}")
    expect office.attribute("98400 12345", "href") == "tel:9840012345"
    expect not office.is_visible("Edit") and not office.is_visible("Add a reading for Kaveri Flats")
    change = Edit.of(kaveri, Details { ..kaveri, load: 9_000 })
    expect devi.send(Server.buildings.update(id, change)) fails e and e.kind is :forbidden

    tab = mani.open_tab("/buildings/{id}")
    tab.click("Edit")
    tab.type("Phone", "+91 98400 12345")
    tab.type("Full load in litres", "9000")
    tab.click("Save")
    expect tab.texts(css(".figure"))[2..] == ["Tue 2 Mar", "Sun 7 Mar"]
    expect tab.attribute("+91 98400 12345", "href") == "tel:+919840012345"
    expect mani.send(Server.buildings.update(id, change)) fails e and e.message.contains("changed")
  })
}

test "a caretaker can add 50 buildings, and no more" with scenarios {
  play(() => {
    mani = joined("mani")
    for n in 1..=50 {
      _ = add_building(mani, state.PlaceName.of("Block {n}") else panic("too long"))
    }

    expect add_building(mani) fails e and e.message == "One caretaker can add up to 50 buildings."
  })
}
