// Tankers that found the tank dry. It's Monday 1 March, and each figure was worked out by hand.
import test_tabs { css }
import server/scenarios { kill, start }
import ./logbook { cells, deliver, read_tank, usual_people }
import ./main { play }

test "a tank that its tanker found dry isn't promised water that it hasn't got"
    with scenarios, test_tabs {
  play(() => {
    (mani, devi, id) = usual_people()
    read_tank(mani, id, day: -8, litres: 4_000)
    read_tank(mani, id, day: 1, litres: 10_000)
    office = devi.open_tab("/buildings/{id}")
    office.click("Record a delivery to Kaveri Flats")
    office.click("The tank was dry")
    office.click("It finished unloading earlier, not just now")
    office.type("Date", "2027-02-28")
    office.type("Time", "08:00")
    office.click("Save delivery")
    expect office.texts(css(".figure"))[1..] == ["2,000 L", "Tue 2 Mar", "Sat 6 Mar"]
    expect office.texts(css(".note"))[2..] == ["tomorrow, about 8 am", "in 5 days, about 8 am"]
  })
}

test "both people see a tick in the logbook, on its own delivery alone" with scenarios, test_tabs {
  play(() => {
    (mani, devi, id) = usual_people()
    deliver(devi, id, day: -4, litres: 6_000)
    deliver(devi, id, day: 0, litres: 12_000, was_dry: true)
    read_tank(mani, id, day: 0, litres: 12_000)
    kill()
    start([])
    for person in [mani, devi] {
      tab = person.open_tab("/buildings/{id}")
      expect [1, 2, 3].map(row => copy cells(tab, row)[1])
        == ["Reading", "Delivery The tank was dry", "Delivery"]
    }
  })
}

test "the box starts unticked, for a dry tank too, and however it was left"
    with scenarios, test_tabs {
  ending = each("Save delivery", "Cancel", "reload")
  play(() => {
    (mani, devi, id) = usual_people()
    read_tank(mani, id, day: 0, litres: 0)
    office = devi.open_tab("/buildings/{id}")
    office.click("Record a delivery to Kaveri Flats")
    expect not office.is_checked(css("[name=was_dry]"))
    office.click("The tank was dry")
    if ending == "reload" { office.reload() } else { office.click(ending) }
    office.click("Record a delivery to Kaveri Flats")
    expect not office.is_checked(css("[name=was_dry]"))
  })
}

test "a tick goes with its delivery, and an old screen can't remove the correction" with scenarios {
  play(() => {
    (_, devi, id) = usual_people()
    deliver(devi, id, day: 0, litres: 12_000, was_dry: true)
    removal = Server.deliveries.remove(Seen.of(devi.send(Server.logbook.lines(id))[0]))
    devi.send(removal)
    deliver(devi, id, day: 0, litres: 12_000)
    expect devi.send(removal) fails e and e.message.contains("changed")
    expect devi.send(Server.logbook.lines(id)).map(it => it.was_dry) == [false]
  })
}
