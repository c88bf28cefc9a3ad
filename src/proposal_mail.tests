import server/scenarios { checkpoint, set_peer, wait }
import ./logbook { read_twice, usual_people }
import ./main { play }
import ./proposals { propose_day, seen_plan }

test "a caretaker is mailed the day, the amount and a link" with scenarios {
  play(() => {
    (mani, devi, id) = usual_people()
    read_twice(mani, id)
    since = checkpoint()
    propose_day(devi, id, 4)
    wait(20s)
    sent = since.outgoing_calls("MAIL mani@example.com")
    expect sent.size == 1 and sent[0].body.contains("12,000 L to Kaveri Flats on Thu 4 Mar")
    expect sent[0].body.contains("https://app.example/buildings/{id}")
  })
}

test "after an outage, no mail goes for a day that was changed or withdrawn" with scenarios {
  is_withdrawn = each(false, true)
  play(() => {
    (mani, devi, id) = usual_people()
    read_twice(mani, id)
    set_peer("smtp", :down)
    propose_day(devi, id, 4)
    propose_day(devi, id, 6)
    if is_withdrawn { devi.send(Server.proposals.withdraw(seen_plan(devi, id))) }
    wait(20s)

    since = checkpoint()
    set_peer("smtp", :ok)
    wait(15m)
    sent = since.outgoing_calls("MAIL mani@example.com")
    expect sent.size == if is_withdrawn { 0 } else { 1 }
    expect sent.all(it => it.body.contains("Sat 6 Mar"))
  })
}
