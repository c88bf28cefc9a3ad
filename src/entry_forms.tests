// What the forms for a reading and a delivery save. It's Monday 1 March at 2:30 pm.
import test_tabs { BrowserTab, css, wait }
import server/scenarios { TestClient, move_clock }
import ../share/test_dates { march, march_at, unbroken }
import ../share/words
import ./buildings
import ./helpers {
  answers, press_unheard, read_tank, signed_in, tanker_field, tanker_option, with_building,
  with_tankers,
}
import ./logbook { Kind }
import ./main { play }

const record = "Record a delivery to Kaveri Flats"

// Returns the time and the litres of each entry of this kind, with the oldest first.
fn saved(reader: TestClient, id: Str, kind: Kind) -> List<(Moment, Int)> {
  lines = reader.send(Server.logbook.lines(id)).filter(it => it.kind == kind)
  lines.reversed().map(it => (it.at, it.litres))
}

// ## A typed date and time

test "a typed date and time are still saved after picking none of the tankers"
    with scenarios, test_tabs {
  is_refused_first = each(true, false)
  play(() => {
    (_, _, id) = with_tankers([2])
    move_clock(48h)
    read_tank(signed_in("mani"), id, day: 2, litres: 14_000)
    devi = signed_in("devi")
    office = devi.open_tab("/buildings/{id}")
    office.click(record)
    office.type("Litres delivered", "6000")
    office.type("Date", "2027-03-01")
    office.type("Time", "13:00")
    if is_refused_first {
      office.click("Save delivery")
      expect office.has_text(css("dialog"), "it can't have come before then")
    }

    office.type(tanker_field, "")
    expect office.is_visible("Date") and office.is_visible("Time")
    expect (office.value("Date"), office.value("Time")) == ("2027-03-01", "13:00")
    office.click("Save delivery")
    expect saved(devi, id, :delivery) == [(march_at(1, 13), 6_000)]
    expect office.texts(css(".figure"))[1] == "6,000 L"
    expect devi.send(Server.buildings.one(id)).outlook.forecast()?.window.empty_at
      == march_at(4, 16)
    expect answers(devi, id) == [(2, :awaited)]
  })
}

test "the date follows the tanker until a time is typed, and then it stays"
    with scenarios, test_tabs {
  play(() => {
    (_, _, id) = with_tankers([2, 4])
    move_clock(96h)
    devi = signed_in("devi")
    office = devi.open_tab("/buildings/{id}")
    office.click(record)
    expect office.value("Date") == "2027-03-02"
    office.type(tanker_field, tanker_option(devi, id, 1))
    expect office.value("Date") == "2027-03-04"
    office.type(tanker_field, "")
    expect not office.is_visible("Date")
    office.click("Cancel")

    office.click(record)
    office.type("Time", "13:00")
    office.type(tanker_field, "")
    expect office.is_visible("Date") and office.is_visible("Time")
    expect (office.value("Date"), office.value("Time")) == ("2027-03-02", "13:00")
    office.click("Save delivery")
    expect saved(devi, id, :delivery) == [(march_at(2, 13), 12_000)]
  })
}

type Pick = Int where 0 <= it <= 3
type PastDay = Int where 2 <= it <= 3
type Hour = Int where 0 <= it <= 13
type Touch = pick(Pick) | type_day(PastDay) | type_hour(Hour) | type_litres | press_the_box
type Touches = List<Touch> where it.size <= 10

// Returns what the Date and Time fields hold, if they're showing.
fn shown_when(tab: BrowserTab) -> (Text, Text)? {
  if tab.is_visible("Date") { (tab.value("Date"), tab.value("Time")) } else { none }
}

fn as_shown(day: Int, hour: Int?) -> (Text, Text) {
  ("{march(day)}", hour.map(it => "{it.zero_pad(2)}:00") else "")
}

// It's Thursday, so one tanker is late, one is today's and one is early. The last pick is none.
test "a delivery is saved as it was entered, in whatever order its form is filled in" (
  touches: Touches,
) with scenarios, test_tabs {
  set_time_limit(2m)
  play(() => {
    (_, _, id) = with_tankers([2, 4, 6])
    move_clock(72h)
    devi = signed_in("devi")
    office = devi.open_tab("/buildings/{id}")
    office.click(record)

    var day = 2, litres = 12_000, suggested_day = 2
    var hour: Int? = none
    var is_earlier = true, has_said_if_earlier = false, has_typed = false
    for touch in touches {
      match touch {
        :pick(position) => {
          office.type(
            tanker_field,
            if position == 3 { "" } else { tanker_option(devi, id, position) },
          )
          suggested_day = if position == 0 { 2 } else { 4 }
        }
        :type_day(_) | :type_hour(_) if not is_earlier => continue
        :type_day(typed) => {
          office.type("Date", as_shown(typed, hour).0)
          (day, has_typed, has_said_if_earlier) = (typed, true, true)
        }
        :type_hour(typed) => {
          office.type("Time", as_shown(day, typed).1)
          (hour, has_typed, has_said_if_earlier) = (typed, true, true)
        }
        :type_litres => {
          office.type("Litres delivered", "6000")
          litres = 6_000
        }
        :press_the_box => {
          office.click("It finished unloading earlier, not just now")
          (is_earlier, hour, has_typed, has_said_if_earlier) = (not is_earlier, none, false, true)
        }
      }

      if not has_typed { day = suggested_day }
      if not has_said_if_earlier { is_earlier = suggested_day < 4 }
      expect shown_when(office) == if is_earlier { some(as_shown(day, hour)) } else { none }
    }

    if is_earlier and hour is none { office.type("Time", "09:00") }
    office.click("Save delivery")
    at = if is_earlier { march_at(day, hour else 9) } else { march_at(4, 14) + 30m }
    expect saved(devi, id, :delivery).map(it => (it.0.round_down(10m), it.1)) == [(at, litres)]
  })
}

test "a time that's typed for a reading before midnight keeps its date" with scenarios, test_tabs {
  play(() => {
    (mani, _, id) = with_tankers([])
    move_clock(9h + 29m)
    tab = mani.open_tab("/")
    tab.click("Add a reading for Kaveri Flats")
    tab.click("½")
    tab.click("I read it earlier, not just now")
    tab.type("Time", "23:00")
    wait(2m)
    expect tab.is_visible("Last read yesterday: 14,000 L.")
    expect shown_when(tab) == as_shown(1, 23)
    tab.click("Save reading")
    expect saved(mani, id, :reading).last() == (march_at(1, 23), 10_000)
  })
}

// A browser gives such a field no value, and sends no input event, until all of it is filled in.
test "a time that's only partly typed isn't hidden either" with scenarios, test_tabs {
  (key, stays) = each(("1", true), ("tab", false))
  play(() => {
    (_, _, id) = with_tankers([2])
    move_clock(48h)
    office = signed_in("devi").open_tab("/buildings/{id}")
    office.click(record)
    office.press_in("Time", key)
    office.type(tanker_field, "")
    expect shown_when(office) == if stays { some(as_shown(2, none)) } else { none }
  })
}

// ## Lost replies

type Sequel = save_again | five_hours_later | at_once | after_removing

test "after a lost reply, the open form saves a delivery once, and a fresh one is a new delivery"
    with scenarios, test_tabs {
  set_time_limit(2m)
  sequel = each(Sequel.all)
  play(() => {
    (mani, devi, id) = with_building(tank: 60_000)
    read_tank(mani, id, day: 0, litres: 20_000)
    read_tank(mani, id, day: 1, litres: 14_000)
    office = devi.open_tab("/buildings/{id}")
    office.click(record)
    press_unheard(office, "Save delivery")
    if sequel is not :save_again {
      office.click("Cancel")
      if sequel is :five_hours_later { move_clock(5h) }
      if sequel is :after_removing {
        office.click(unbroken("Remove the delivery of Mon 1 Mar, 2:30 pm"))
        office.click("Remove it")
      }

      office.click(record)
    }

    office.click("Save delivery")
    if sequel is :at_once {
      expect office.has_text(css("dialog"), "A delivery is already recorded for")
    } else {
      expect office.is_visible("Delivery recorded.")
    }

    (times, last_day) = match sequel {
      :save_again | :at_once => ("2:30 pm", 5)
      :five_hours_later => ("2:30 pm, 7:31 pm", 7)
      :after_removing => ("2:31 pm", 5)
    }

    delivered = saved(devi, id, :delivery)
    expect delivered.map(it => words.clock(it.0)).join(", ") == unbroken(times)
    expect delivered.all(it => it.1 == 12_000)
    expect office.texts(css(".figure"))[3].ends_with(" {last_day} Mar")
    expect office.texts(css(".note"))[3].ends_with("about 4 pm")
  })
}

test "after a lost reply, the same reading on the next morning is a new one"
    with scenarios, test_tabs {
  play(() => {
    (mani, _, id) = with_tankers([])
    tab = mani.open_tab("/")
    tab.click("Add a reading for Kaveri Flats")
    tab.click("½")
    press_unheard(tab, "Save reading")
    tab.click("Cancel")

    move_clock(18h)
    tab.click("Add a reading for Kaveri Flats")
    tab.click("½")
    tab.click("Save reading")
    expect saved(mani, id, :reading)[2..].map(it => (it.0.round_down(30m), it.1))
      == [(march_at(1, 14) + 30m, 10_000), (march_at(2, 8) + 30m, 10_000)]
    expect tab.is_visible("Last read today: 10,000 L.")
  })
}

test "after a lost reply, a form that has been changed is stopped once, and then saves a new entry"
    with scenarios, test_tabs {
  play(() => {
    (mani, _, id) = with_tankers([])
    tab = mani.open_tab("/")
    tab.click("Add a reading for Kaveri Flats")
    tab.click("½")
    press_unheard(tab, "Save reading")
    tab.click("¾")
    tab.click("Save reading")
    expect tab.has_text(
      css("dialog"),
      "Your earlier try was saved, so this one wasn't sent. Please check.",
    )
    expect saved(mani, id, :reading)[2..].map(it => it.1) == [10_000]
    tab.click("Save reading")
    expect saved(mani, id, :reading)[2..].map(it => it.1) == [10_000, 15_000]
  })
}

type Ending = heard | unheard_then_cancel | unheard_then_save_again | unheard_then_remove

// The form is opened, filled in for just now and saved.
data Visit { is_hours_later: Bool, is_large: Bool, ending: Ending }
type Visits = List<Visit> where it.size <= 4

test "each opening of a form saves one entry or is refused, whichever replies are lost" (
  kind: Kind,
  visits: Visits,
) with scenarios, test_tabs {
  set_time_limit(5m)
  (open, field, save, done) = match kind {
    :reading =>
      ("Add a reading for Kaveri Flats", "Litres in the tank", "Save reading", "Reading saved.")
    :delivery => (record, "Litres delivered", "Save delivery", "Delivery recorded.")
  }

  play(() => {
    (mani, devi, id) = with_building(tank: 60_000)
    person = if kind is :reading { mani } else { devi }
    tab = person.open_tab("/buildings/{id}")
    var hour = 14, entered = List<(Moment, Int)>()
    for visit in visits {
      if visit.is_hours_later {
        move_clock(2h)
        hour += 2
      }

      entry = (march_at(1, hour) + 30m, if visit.is_large { 12_000 } else { 6_000 })
      tab.click(open)
      tab.type(field, "{entry.1}")
      if kind is :delivery and entered.last()?.0 == entry.0 {
        tab.click(save)
        expect tab.has_text(css("dialog"), "A delivery is already recorded for")
        tab.click("Cancel")
        continue
      }

      if visit.ending is not :heard { press_unheard(tab, save) }
      if visit.ending is :heard | :unheard_then_save_again {
        tab.click(save)
        expect tab.is_visible(done) and not tab.is_visible(save)
      } else {
        tab.click("Cancel")
      }

      entered.push(entry)
      expect saved(person, id, kind).map(it => (it.0.round_down(30m), it.1)) == entered
      if visit.ending is :unheard_then_remove {
        tab.click(css("tbody tr:first-child button"))
        tab.click("Remove it")
        _ = entered.pop()
      }
    }
  })
}
