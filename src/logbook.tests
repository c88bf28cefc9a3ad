import calls { Seen }
import tasks
import test_server
import test_tabs { css }
import server/scenarios { TestClient, kill, start }
import ../share/test_dates { march, unbroken }
import ./deliveries
import ./helpers { add_building, cells, deliver, invited, read_tank, read_twice, with_building }
import ./main { play }
import ./readings

fn listed(reader: TestClient, id: Str) -> List<Text> {
  reader.send(Server.logbook.lines(id)).map(it => "{it.kind.name} {it.litres} {it.author}")
}

test "readings and deliveries are listed by when they happened" with scenarios {
  play(() => {
    (mani, devi, id) = with_building()
    mani.send(Server.readings.add(id, 9_000, none))
    read_twice(mani, id)
    deliver(devi, id, day: 0, litres: 500)
    expect listed(mani, id)
      == ["reading 9000 mani", "reading 15000 mani", "delivery 500 devi", "reading 19000 mani"]
    expect listed(mani, add_building(mani, "Palar Court")).is_empty()
  })
}

test "a mistaken amount or time is refused, with the reason" with scenarios {
  play(() => {
    (mani, devi, id) = with_building()
    too_much = "The tank only holds 20,000 L."
    expect read_tank(mani, id, 1, 20_001) fails e and e.message == too_much
    expect deliver(devi, id, 1, 20_001) fails e and e.message == too_much

    too_soon = unbroken("That's in the future. In Chennai it's now Mon 1 Mar, 2:30 pm.")
    expect read_tank(mani, id, 1, 100, hour: 15) fails e and e.message == too_soon
    expect deliver(devi, id, 1, 100, hour: 15) fails e and e.message == too_soon
    expect read_tank(mani, id, -365, 100) fails e and e.message.contains("over a year ago")

    read_tank(mani, id, 1, 20_000, hour: 14)
    expect read_tank(mani, id, 1, 100, hour: 14) fails e
      and e.message.contains(unbroken("already a reading for Mon 1 Mar, 2 pm"))
    expect listed(mani, id) == ["reading 20000 mani"]
  })
}

test "readings are the caretaker's to add and remove, and deliveries the dispatcher's"
    with scenarios {
  play(() => {
    (mani, devi, id) = with_building()
    expect read_tank(devi, id, 1, 100) fails e
      and e.message == "Only this building's caretaker can do that."
    expect deliver(mani, id, 0, 200) fails e and e.kind is :forbidden
    read_tank(mani, id, 1, 100)
    deliver(devi, id, 0, 200)

    seen = mani.send(Server.logbook.lines(id)).map(it => Seen.of(it))
    expect devi.send(Server.readings.remove(seen[0])) fails e and e.kind is :forbidden
    expect mani.send(Server.deliveries.remove(seen[1])) fails e and e.kind is :forbidden
    mani.send(Server.readings.remove(seen[0]))
    devi.send(Server.deliveries.remove(seen[1]))
    expect listed(mani, id).is_empty()

    // An old screen can't remove the corrections.
    read_tank(mani, id, 1, 1_000)
    deliver(devi, id, 0, 2_000)
    expect mani.send(Server.readings.remove(seen[0])) fails e and e.message.contains("changed")
    expect devi.send(Server.deliveries.remove(seen[1])) fails e and e.message.contains("changed")
  })
}

test "an entry can be dated 365 days back, and no further" with scenarios {
  play(() => {
    (mani, devi, id) = with_building()
    read_tank(mani, id, -364, 100, hour: 15)
    deliver(devi, id, -364, 100, hour: 15)
    expect deliver(devi, id, -364, 100, hour: 14) fails e and e.message.contains("over a year ago")
  })
}

test "a second tanker is taken ten minutes either side of the first, and no closer" with scenarios {
  play(() => {
    (_, devi, id) = with_building()
    statuses = [30, 21, 39, 20, 40].map(minute => {
      clock = time.TimeOfDay.of(8, minute, 0) else panic("no such minute")
      devi.post_call(Server.deliveries.record(id, 6_000, When { day: march(1), clock })).status()
    })

    expect statuses == [200, 400, 400, 200, 200]
  })
}

test "a day takes 24 readings, and no more" with scenarios {
  play(() => {
    (mani, _, id) = with_building()
    for _ in 0..24 { mani.send(Server.readings.add(id, 9_000, none)) }
    expect read_tank(mani, id, 1, 9_000) fails e
      and e.message.contains(unbroken("Mon 1 Mar already has 24 readings"))
    read_tank(mani, id, 0, 9_000, hour: 23)
  })
}

test "two dispatchers who record the same tanker at once save one delivery" with scenarios {
  play(() => {
    (mani, devi, id) = with_building()
    both = [devi, invited("ravi", :dispatcher).0]
    replies = tasks.map(both, one => one.post_call(Server.deliveries.record(id, 12_000, none)))
    expect replies.count(
      reply => reply.contains(unbroken("already recorded for Mon 1 Mar, 2:30 pm"))
    ) == 1
    expect listed(mani, id).size == 1
  })
}

test "a reading that's sent again after a crash is saved once" with scenarios {
  play(() => {
    (mani, _, id) = with_building()
    same_call = mani.with_header("idempotency-key", "k1")
    same_call.send(Server.readings.add(id, 9_000, none))
    kill()
    start([])
    same_call.send(Server.readings.add(id, 9_000, none))
    expect listed(mani, id) == ["reading 9000 mani"]
  })
}

test "a delivery moves the caretaker's forecast, and removing it moves it back"
    with scenarios, test_tabs {
  play(() => {
    (mani, devi, id) = with_building()
    read_twice(mani, id)
    (tab, office) = (mani.open_tab("/buildings/{id}"), devi.open_tab("/buildings/{id}"))
    office.click("Record a delivery to Kaveri Flats")
    expect office.value("Litres delivered") == "12000"
    office.type("Litres delivered", "6000")
    office.click("Save delivery")
    test_tabs.wait(3s)
    expect tab.texts(css(".figure")) == ["18,460 L", "2,000 L", "Sat 6 Mar", "Wed 10 Mar"]
    expect cells(tab, 1)[..4] == ["Mon 1 Mar, 2:30 pm", "Delivery", "+6,000", "devi"]
    expect cells(tab, 2)[..4] == ["Sun 28 Feb, 8 am", "Reading", "15,000", "mani"]

    (undo_delivery, undo_reading) = (
      unbroken("Remove the delivery of Mon 1 Mar, 2:30 pm"),
      unbroken("Remove the reading of Sun 28 Feb, 8 am"),
    )
    expect not tab.is_visible(undo_delivery) and not office.is_visible(undo_reading)
    office.click(undo_delivery)
    office.click("Remove it")
    expect office.texts(css(".figure"))[3] == "Sun 7 Mar"
    test_tabs.wait(3s)
    tab.click(undo_reading)
    tab.click("Remove it")
    expect tab.has_text(css(".no-forecast"), "One reading isn't enough")
  })
}

test "a tanker that a reading already shows is dated before it, and counted once"
    with scenarios, test_tabs {
  play(() => {
    (mani, devi, id) = with_building()
    read_tank(mani, id, day: -1, litres: 6_000)
    read_tank(mani, id, day: 1, litres: 14_000)
    office = devi.open_tab("/buildings/{id}")
    office.click("Record a delivery to Kaveri Flats")
    expect office.has_text(css("dialog"), unbroken("The tank was read on Mon 1 Mar, 8 am."))
    office.type("Litres delivered", "12,000")
    office.click("It finished unloading earlier, not just now")
    office.type("Time", "06:45")
    office.click("Save delivery")
    expect office.texts(css(".figure")) == ["13,460 L", "2,000 L", "Thu 4 Mar", "Mon 8 Mar"]
  })
}

test "an entry that's made again after its removal's reply was lost can be removed again"
    with scenarios, test_tabs {
  kind = each(Kind.all)
  play(() => {
    (mani, devi, id) = with_building()
    tab = (if kind is :reading { mani } else { devi }).open_tab("/buildings/{id}")
    for is_lost in [true, false] {
      if kind is :reading { read_tank(mani, id, 1, 500) } else { deliver(devi, id, 1, 500) }
      test_tabs.wait(5s)
      tab.click(unbroken("Remove the {kind.name} of Mon 1 Mar, 8 am"))
      if is_lost { tab.set_network(:lost_reply(test_server.every_time)) }
      tab.click("Remove it")
      test_tabs.wait(1m)
      tab.set_network(:ok)
      expect listed(mani, id).is_empty()
    }
  })
}
