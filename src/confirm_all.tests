// Confirming several tankers with one press. It's Monday 1 March at 2:30 pm, and a load is
// 12,000 L.
import calls { Edit, Seen }
import tasks
import test_tabs { wait }
import server/scenarios { TestClient, checkpoint, kill, move_clock, start }
import ../share/chennai { march }
import ../share/words { unbroken }
import ./account { joined, signed_in }
import ./buildings { Details, add_building, kaveri }
import ./deliveries
import ./logbook { deliver }
import ./main { play }
import ./proposal_mail { mails_saying }
import ./proposals { Batch, choice, confirm_day, seen_plan, seen_tanker }
import ./summary
import ./tankers { add_tanker, answers, move_tanker, with_tankers }

// Returns the tankers at these positions, as a screen would send them back.
pub fn seen_batch(reader: TestClient, id: Str, positions: [Int]) -> Seen<Batch> {
  tankers = reader.send(Server.buildings.one(id)).schedule.tankers
  Seen.of(Batch { building_id: id, offers: positions.map(i => tankers[i].offer) })
}

test "a batch is confirmed, outlasts a crash and changes nothing else" with scenarios {
  play(() => {
    (mani, _, id) = with_tankers([2, 4, 6])
    before = mani.send(Server.buildings.one(id))
    expect mani.send(Server.proposals.confirm_all(seen_batch(mani, id, [0, 1, 2]))) == 3
    kill()
    start([])
    expect answers(mani, id) == [(2, :confirmed), (4, :confirmed), (6, :confirmed)]

    after = mani.send(Server.buildings.one(id))
    expect after.schedule.tankers.map(it => (it.offer.terms, it.window))
      == before.schedule.tankers.map(it => (it.offer.terms, it.window))
    expect summary.Summary { ..after, plan: before.plan, schedule: before.schedule } == before
  })
}

test "each tanker of a batch is mailed as off if it's moved or withdrawn"
    with scenarios, test_tabs {
  play(() => {
    (mani, devi, id) = with_tankers([2, 4, 6])
    _ = mani.send(Server.proposals.confirm_all(seen_batch(mani, id, [0, 1, 2])))
    since = checkpoint()
    move_tanker(devi, id, position: 1, day: 5)
    devi.send(Server.proposals.withdraw(seen_tanker(devi, id, 2)))
    wait(20s)
    expect answers(mani, id) == [(2, :confirmed), (5, :awaited)]
    expect [2, 4, 6].map(day => mails_saying(since, "mani", " {day} Mar is off")) == [0, 1, 1]
  })
}

// What happens after the screen was drawn, and what the refusal then says of which tanker.
table Change | why: Str {
  moved      | "Sat 6 Mar has changed since you saw it"
  moved_back | "Sat 6 Mar has changed since you saw it"
  withdrawn  | "Sat 6 Mar has been withdrawn, or has already come"
  delivered  | "Tue 2 Mar has been withdrawn, or has already come"
  declined   | "Sat 6 Mar has already been answered"
  confirmed  | "Sat 6 Mar has already been answered"
  no_room    | "Tue 2 Mar now has a warning"
  other_load | "Tue 2 Mar now has a warning"
  passed     | "Tue 2 Mar now has a warning"
}

test "a batch from an old screen saves nothing, and says why" with scenarios {
  change = each(Change.all)
  play(() => {
    (mani, devi, id) = with_tankers([2, 4, 6])
    seen = seen_batch(mani, id, [0, 1, 2])
    match change {
      :moved => move_tanker(devi, id, position: 2, day: 7)
      :moved_back => for day in [7, 6] { move_tanker(devi, id, position: 2, day) }
      :withdrawn => devi.send(Server.proposals.withdraw(seen_tanker(devi, id, 2)))
      :delivered => devi.send(Server.deliveries.record(id, 500, none, false, choice(devi, id)))
      :declined => mani.send(Server.proposals.decline(seen_tanker(mani, id, 2), ""))
      :confirmed => confirm_day(mani, id, 2)
      :no_room => devi.send(Server.deliveries.record(id, 7_000, none))
      :other_load => {
        smaller = Details { ..kaveri, load: 9_000 }
        _ = mani.send(Server.buildings.update(id, Edit.of(kaveri, smaller)))
      }
      :passed => move_clock(34h)  // It's then Wednesday in Chennai, and still Tuesday in UTC.
    }

    caretaker = signed_in("mani")
    before = answers(caretaker, id)
    expect caretaker.send(Server.proposals.confirm_all(seen)) fails e
      and e.message == "Nothing was saved, because the tanker for {unbroken(change.why)}."
    expect answers(caretaker, id) == before
  })
}

test "a tanker that's added after the screen was drawn stays unanswered" with scenarios {
  play(() => {
    (mani, devi, id) = with_tankers([2, 4])
    seen = seen_batch(mani, id, [0, 1])
    add_tanker(devi, id, 6)
    expect mani.send(Server.proposals.confirm_all(seen)) == 2
    expect answers(mani, id) == [(2, :confirmed), (4, :confirmed), (6, :awaited)]
  })
}

test "a made-up batch can't confirm a declined or a warned tanker, or count one twice"
    with scenarios {
  positions = each([1, 2, 0], [1, 2, 3], [1, 2, 1])
  play(() => {
    (mani, devi, id) = with_tankers([2, 4, 6, 8])
    mani.send(Server.proposals.decline(seen_tanker(mani, id, 3), ""))
    devi.send(Server.deliveries.record(id, 7_000, none))
    expect mani.send(Server.proposals.confirm_all(seen_batch(mani, id, positions))) fails e
      and e.kind is :invalid
    expect answers(mani, id) == [(2, :awaited), (4, :awaited), (6, :awaited), (8, :declined(""))]
  })
}

test "of a batch and a new date that are sent at once, just one is saved" with scenarios {
  is_reversed = each(false, true)
  play(() => {
    (mani, devi, id) = with_tankers([2, 4, 6])
    var both = [
      mani.new_call(Server.proposals.confirm_all(seen_batch(mani, id, [0, 1, 2]))),
      devi.new_call(
        Server.proposals.propose(seen_plan(devi, id), choice(devi, id, 2)?.id, march(7))
      ),
    ]
    if is_reversed { both.reverse() }
    expect tasks.map(both, call => call.send()).count(reply => reply.contains("changed")) == 1
    saved = answers(mani, id)
    expect saved == [(2, :confirmed), (4, :confirmed), (6, :confirmed)]
      or saved == [(2, :awaited), (4, :awaited), (7, :awaited)]
  })
}

test "nobody but its caretaker can confirm a building's batch" with scenarios {
  play(() => {
    ((mani, devi, id), selvi) = (with_tankers([2, 4, 6]), joined("selvi"))
    seen = seen_batch(mani, id, [0, 1, 2])
    for office in [devi, signed_in("admin")] {
      expect office.send(Server.proposals.confirm_all(seen)) fails e and e.kind is :forbidden
    }

    replies = [id, "no-such-id", add_building(selvi)].map(building_id => {
      selvi.post_call(Server.proposals.confirm_all(Seen.of(Batch { ..seen.value, building_id })))
    })

    expect replies.map(it => Int(it.status())) == [404, 404, 400]
    expect replies[0].body == replies[1].body
    expect answers(mani, id) == [(2, :awaited), (4, :awaited), (6, :awaited)]
  })
}
