import tasks
import server/scenarios {
  Behavior, checkpoint, kill, move_clock, set_peer, set_peer_behavior, start, wait,
}
import ../share/test_dates { march }
import ./answering
import ./deliveries
import ./helpers {
  add_building, add_tanker, answers, confirm_day, deliver, id_of, invited, joined, mails_saying,
  move_tanker, picked, read_tank, read_twice, remove_line, seen_plan, seen_tanker, signed_in,
  tenure, with_building, with_proposal, with_tankers,
}
import ./main { play }
import ./people
import ./proposals
import ./upkeep

test "a caretaker is mailed the day, the amount and a link" with scenarios {
  play(() => {
    (mani, devi, id) = with_building()
    read_twice(mani, id)
    since = checkpoint()
    add_tanker(devi, id, 4)
    wait(20s)
    sent = since.outgoing_calls("MAIL mani@example.com")
    expect sent.size == 1 and sent[0].body.contains("12,000 L to Kaveri Flats on Thu 4 Mar")
    expect sent[0].body.contains("https://app.example/buildings/{id}")
  })
}

test "after an outage, no mail goes for a day that was changed or withdrawn" with scenarios {
  is_withdrawn = each(false, true)
  play(() => {
    (mani, devi, id) = with_building()
    read_twice(mani, id)
    set_peer("smtp", :down)
    add_tanker(devi, id, 4)
    move_tanker(devi, id, position: 0, day: 6)
    if is_withdrawn { devi.send(Server.proposals.withdraw(seen_tanker(devi, id))) }
    wait(20s)

    since = checkpoint()
    set_peer("smtp", :ok)
    wait(15m)
    sent = since.outgoing_calls("MAIL mani@example.com")
    expect sent.size == if is_withdrawn { 0 } else { 1 }
    expect sent.all(it => it.body.contains("Sat 6 Mar"))
  })
}

test "a delayed mail never goes to a caretaker who has since left" with scenarios {
  is_handed_over = each(false, true)
  play(() => {
    ((mani, devi, id), (_, selvi_id)) = (with_building(), invited("selvi"))
    read_twice(mani, id)
    set_peer("smtp", :down)
    add_tanker(devi, id, 4)
    if is_handed_over {
      devi.send(Server.upkeep.hand_over(tenure(id, "mani"), selvi_id))
    } else {
      devi.send(Server.people.set_disabled(id_of(devi, "mani"), true))
    }

    wait(20s)
    since = checkpoint()
    set_peer("smtp", :ok)
    wait(15m)
    expect since.outgoing_calls("MAIL mani@example.com").is_empty()
    expect since.outgoing_calls("MAIL selvi@example.com").size == if is_handed_over { 1 } else { 0 }
  })
}

test "a delayed mail still goes on the proposed day, but not after it" with scenarios {
  // These reach the afternoons of 4 and 5 March.
  (delay, mails) = each((72h, 1), (96h, 0))
  play(() => {
    (mani, devi, id) = with_building()
    read_twice(mani, id)
    set_peer("smtp", :down)
    add_tanker(devi, id, 4)
    wait(20s)
    move_clock(delay)

    since = checkpoint()
    set_peer("smtp", :ok)
    wait(15m)
    expect since.outgoing_calls("MAIL mani@example.com").size == mails
  })
}

test "no mail goes for a tanker that's withdrawn by removing a paused building's delivery"
    with scenarios {
  play(() => {
    (mani, devi, id) = with_building()
    read_twice(mani, id)
    set_peer("smtp", :down)
    add_tanker(devi, id, 4)
    confirm_day(mani, id)
    devi.send(Server.deliveries.record(id, 500, none, false, picked(devi, id)))
    mani.send(Server.upkeep.set_paused(id, true))
    remove_line(devi, id)

    since = checkpoint()
    set_peer("smtp", :ok)
    wait(15m)
    expect since.outgoing_calls("MAIL").is_empty()
  })
}

// ## Tankers that are called off

test "a caretaker hears that a withdrawn tanker is off, despite an outage and a later proposal"
    with scenarios {
  play(() => {
    (mani, devi, id) = with_building()
    read_tank(mani, id, day: 0, litres: 10_000)
    read_tank(mani, id, day: 1, litres: 8_000)
    add_tanker(devi, id, 2)
    confirm_day(mani, id)
    wait(20s)
    set_peer("smtp", :down)
    devi.send(Server.proposals.withdraw(seen_tanker(devi, id)))
    add_tanker(devi, id, 3)
    wait(20s)

    since = checkpoint()
    set_peer("smtp", :ok)
    wait(15m)
    expect mails_saying(since, "mani", "Kaveri Flats on Tue 2 Mar is off") == 1
    expect mails_saying(since, "mani", "12,000 L to Kaveri Flats on Wed 3 Mar") == 1

    devi.send(Server.proposals.withdraw(seen_tanker(devi, id)))
    wait(15m)
    expect since.outgoing_calls("MAIL").size == 2
  })
}

test "a caretaker hears both that a moved tanker is off and which day is proposed" with scenarios {
  play(() => {
    (mani, devi, id) = with_building()
    read_tank(mani, id, day: 0, litres: 10_000)
    read_tank(mani, id, day: 1, litres: 8_000)
    add_tanker(devi, id, 2)
    confirm_day(mani, id)
    wait(20s)

    since = checkpoint()
    move_tanker(devi, id, position: 0, day: 4)
    wait(20s)
    expect mails_saying(since, "mani", "Kaveri Flats on Tue 2 Mar is off") == 1
    expect mails_saying(since, "mani", "12,000 L to Kaveri Flats on Thu 4 Mar") == 1
    expect mails_saying(since, "mani", "https://app.example/buildings/{id}") == 2
  })
}

type Standing = unanswered | confirmed | declined | delivered

test "just a confirmed tanker that's still to come is mailed as off, when it goes or moves"
    with scenarios {
  standing = each(Standing.all)
  new_day = each(none, some(4), some(6))

  // The tanker is for 4 March. These reach 11:30 pm that day, and 12:30 am on the next.
  (later, today) = each((0h, 1), (81h, 4), (82h, 5))
  if (standing is :delivered and today < 4) or (new_day == 4 and today > 4) { return }
  play(() => {
    (mani, _, id) = with_proposal()
    if standing is not :unanswered { confirm_day(mani, id) }
    if standing is :declined {
      mani.send(Server.answering.decline(seen_tanker(mani, id), ""))
    }

    wait(20s)
    move_clock(later)
    devi = signed_in("devi")
    seen = seen_tanker(devi, id)
    if standing is :delivered {
      deliver(devi, id, day: 4, litres: 500, tanker: picked(devi, id))
    }

    since = checkpoint()
    if new_day is some(day) {
      if standing is :delivered {
        add_tanker(devi, id, day)
      } else {
        move_tanker(devi, id, position: 0, day)
      }
    } else {
      reply = devi.post_call(Server.proposals.withdraw(seen))
      expect reply.status() == if standing is :delivered { 400 } else { 200 }
    }

    wait(20s)
    off = if standing is :confirmed and today <= 4 and new_day != 4 { 1 } else { 0 }
    expect mails_saying(since, "mani", "Kaveri Flats on Thu 4 Mar is off") == off
    expect since.outgoing_calls("MAIL").size == off + if new_day is none { 0 } else { 1 }
  })
}

test "a confirmed day that's proposed again is still mailed as off, unless it's declined"
    with scenarios {
  (repeats, is_declined) = each((1, false), (2, false), (1, true))
  is_moved = each(false, true)
  play(() => {
    (mani, devi, id) = with_proposal()
    confirm_day(mani, id)
    since = checkpoint()
    for _ in 0..repeats { move_tanker(devi, id, position: 0, day: 4) }
    expect answers(mani, id) == [(4, :awaited)]
    if is_declined {
      mani.send(Server.answering.decline(seen_tanker(mani, id), ""))
      move_tanker(devi, id, position: 0, day: 4)
    }

    if is_moved { move_tanker(devi, id, position: 0, day: 6) }
    devi.send(Server.proposals.withdraw(seen_tanker(devi, id)))
    wait(20s)
    off = if is_declined { 0 } else { 1 }
    expect mails_saying(since, "mani", "Thu 4 Mar is off") == off
    expect mails_saying(since, "mani", " is off") == off
  })
}

test "each of a day's tankers has its own mail, and one that's off says nothing against the other"
    with scenarios {
  play(() => {
    (mani, devi, id) = with_building(tank: 50_000)
    read_twice(mani, id)
    set_peer("smtp", :down)
    for _ in 0..3 { add_tanker(devi, id, 4) }
    confirm_day(mani, id)
    devi.send(Server.proposals.withdraw(seen_tanker(devi, id)))

    since = checkpoint()
    set_peer("smtp", :ok)
    wait(15m)
    expect mails_saying(since, "mani", "12,000 L to Kaveri Flats on Thu 4 Mar") == 2
    expect mails_saying(
      since,
      "mani",
      "is off.\n\nThis doesn't affect any other, even for the same day.",
    ) == 1
  })
}

test "the news outlasts a crash and a week's outage, and goes to whoever is caretaker by then"
    with scenarios {
  is_handed_over = each(false, true)
  play(() => {
    ((mani, devi, id), (_, selvi_id)) = (with_proposal(), invited("selvi"))
    confirm_day(mani, id)
    wait(20s)
    set_peer("smtp", :down)
    devi.send(Server.proposals.withdraw(seen_tanker(devi, id)))
    if is_handed_over {
      devi.send(Server.upkeep.hand_over(tenure(id, "mani"), selvi_id))
    }

    kill()
    start([])
    for _ in 0..7 {
      move_clock(24h)
      wait(15m)
    }

    since = checkpoint()
    set_peer("smtp", :ok)
    wait(15m)
    expect since.outgoing_calls("MAIL").size == 1
    expect mails_saying(since, if is_handed_over { "selvi" } else { "mani" }, "Thu 4 Mar is off")
      == 1
  })
}

test "two dispatchers who withdraw and move a tanker at once call it off once" with scenarios {
  is_reversed = each(false, true)
  play(() => {
    ((mani, devi, id), (ravi, _)) = (with_proposal(), invited("ravi", :dispatcher))
    confirm_day(mani, id)
    (seen, since) = (seen_tanker(devi, id), checkpoint())
    var both = [
      devi.new_call(Server.proposals.withdraw(seen)),
      ravi.new_call(
        Server.proposals.propose(seen_plan(ravi, id), seen.value.proposal.id, march(6))
      ),
    ]
    if is_reversed { both.reverse() }
    expect tasks.map(both, call => call.send()).count(reply => reply.status() == 200) == 1
    wait(20s)
    expect mails_saying(since, "mani", "Thu 4 Mar is off") == 1
  })
}

// ## Mail that's refused

// Has the relay refuse Mani's mail with this code, and take everyone else's.
fn refuse_mani(code: Int) {
  set_peer("smtp", :ok, optional: true)
  refusal = Behavior { response: :status(code), path: "mani@example.com" }
  set_peer_behavior("smtp", refusal, optional: true)
}

test "a full mailbox delays a proposal's mail until its day has passed, and stops nobody else's"
    with scenarios {
  is_full_until_thursday = each(false, true)
  play(() => {
    ((_, devi, id), selvi) = (with_tankers([2], are_confirmed: true), joined("selvi"))
    hers = add_building(selvi, "Palar Court")
    read_twice(selvi, hers)
    wait(20s)

    since = checkpoint()
    refuse_mani(552)
    move_tanker(devi, id, position: 0, day: 3)
    wait(3s)
    if is_full_until_thursday {
      add_tanker(devi, hers, 4)
      wait(20s)
      expect mails_saying(since, "selvi", "12,000 L to Palar Court on Thu 4 Mar") == 1
      move_clock(58h)
      wait(15m)
    }

    expect since.outgoing_calls("MAIL mani@example.com").is_empty()
    set_peer("smtp", :ok, optional: true)
    wait(30m)
    expect mails_saying(since, "mani", "Tue 2 Mar is off") == 1
    expect mails_saying(since, "mani", "Wed 3 Mar") == if is_full_until_thursday { 0 } else { 1 }
  })
}

test "a proposal's mail outlasts an outage of over three days" with scenarios {
  play(() => {
    (mani, devi, id) = with_building()
    read_twice(mani, id)
    set_peer("smtp", :down)
    add_tanker(devi, id, 7)
    wait(20s)
    move_clock(74h)
    wait(15m)

    since = checkpoint()
    set_peer("smtp", :ok)
    wait(15m)
    expect mails_saying(since, "mani", "Sun 7 Mar") == 1
  })
}

type RefusalCode = Int where 450 <= it <= 452 or 550 <= it <= 554

// A relay that stalls is left out. It takes the mail and doesn't say so, so each try is a copy.
type Obstacle = refusal(RefusalCode) | outage | crash
type Days = Int where 0 <= it <= 4
type Spells = List<(Obstacle, Days)> where it.size <= 4

test "whatever stops a proposal's mail, and for however long, it goes if its day hasn't passed" (
  spells: Spells,
) with scenarios {
  set_time_limit(5m)
  play(() => {
    (mani, devi, id) = with_building()
    read_twice(mani, id)
    since = checkpoint()
    set_peer("smtp", :down)
    add_tanker(devi, id, 7)
    for (obstacle, days) in spells {
      match obstacle {
        :refusal(code) => refuse_mani(code)
        :outage => set_peer("smtp", :down, optional: true)
        :crash => {
          kill()
          start([])
        }
      }

      wait(12m)
      move_clock(24h * days)
      wait(12m)
    }

    expect since.outgoing_calls("MAIL").is_empty()
    set_peer("smtp", :ok, optional: true)
    wait(30m)
    today = 1 + spells.sum(it => Int(it.1))
    expect mails_saying(since, "mani", "Sun 7 Mar") == if today <= 7 { 1 } else { 0 }
  })
}
