// Tankers that found the tank dry. It's Monday 1 March, and each figure was worked out by hand.
import test_tabs { css }
import server/scenarios
import ./logbook { read_tank, usual_people }
import ./main { play }

test "a tank that its tanker found dry isn't promised water that it hasn't got"
    with scenarios, test_tabs {
  play(() => {
    (mani, devi, id) = usual_people()
    read_tank(mani, id, day: -8, litres: 4_000)
    read_tank(mani, id, day: 1, litres: 10_000)
    office = devi.open_tab("/buildings/{id}")
    office.click("Record a delivery to Kaveri Flats")
    office.click("The tank was dry")
    office.click("It finished unloading earlier, not just now")
    office.type("Date", "2027-02-28")
    office.type("Time", "08:00")
    office.click("Save delivery")
    expect office.texts(css(".figure"))[1..] == ["2,000 L", "Tue 2 Mar", "Sat 6 Mar"]
    expect office.texts(css(".note"))[2..] == ["tomorrow, about 8 am", "in 5 days, about 8 am"]
  })
}
