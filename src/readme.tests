// Follows the example in README.md, step by step.
import test_tabs { css, open_tab, wait }
import server/scenarios { move_clock }
import ../share/test_dates { march_at, unbroken }
import ./helpers { enter_details, enter_reading, join_by_form, sign_in_by_form }
import ./main { play }

test "the example in README.md gives its figures at any time of day" with scenarios, test_tabs {
  hour = each(0, 9, 23)
  play(() => {
    move_clock(march_at(3, hour) + 30m - Clock.now())
    tab = open_tab("/")
    join_by_form(tab, "mani")
    tab.click("Add a building")
    enter_details(tab, tank: "20000", load: "12000")
    tab.click("Add building")

    enter_reading(tab, "18000", "2027-03-01")
    expect tab.is_visible("No forecast")
    enter_reading(tab, "12000", "2027-03-02")
    expect tab.texts(css(".figure"))[1] == "6,000 L" and tab.is_visible("Running low")
    expect tab.texts(css(".note"))[2..] == ["today, about 12 am", "tomorrow, about 8 am"]

    office = open_tab("/", browser: "private")
    sign_in_by_form(office, "admin", "a-password")
    office.click("Propose a day for Kaveri Flats")
    expect office.texts(css(".day strong")) == ["Wed 3 Mar", "Thu 4 Mar"]
    office.click(css("[value='2027-03-03']"))
    office.click("Propose it")
    wait(3s)
    tab.click(unbroken("Confirm Wed 3 Mar"))

    office.click("Run sheet")
    expect office.texts(css(".stop .badge")) == ["Confirmed"]
    office.click("Record a delivery to Kaveri Flats")
    office.click("Save delivery")
    expect office.is_visible("No tankers are planned")
    wait(3s)
    expect tab.texts(css(".note"))[3] == "in 3 days, about 8 am"
  })
}
