import calls { Edit, Seen }
import server/access_test { Customer }
import server/scenarios { TestClient, anonymous }
import server/two_worlds
import ../share/tankers { Batch, OpenProposal, ShownProposal, Terms }
import ../share/test_dates { march }
import ./answering
import ./batches
import ./buildings
import ./chart
import ./deliveries
import ./helpers {
  add_building, add_tanker, confirm_day, deliver, invited, joined, picked, read_twice, seen_batch,
  seen_line, seen_plan, seen_tanker, signed_in, tenure, with_proposal,
}
import ./logbook { Line }
import ./main { play }
import ./people
import ./proposals
import ./readings
import ./samples { kaveri }
import ./state { Details }
import ./upkeep
import ./workings

// This fails if a user can see or change what's another's, or use what's only for staff. It finds
// each export by itself.
test "each route keeps users apart" with scenarios {
  set_time_limit(5m)
  access_test.run(play, set_up_users, [
    :shared("/_calls/account/join"),
    :shared("/_calls/reset/*"),
  ])
}

// The test above lets a `:shared` route send anything. This one plays a scene twice, changing only
// a secret, and fails if any route then sends an outsider something different.
test "only dispatchers can tell what a caretaker's email address is" with scenarios {
  set_time_limit(5m)
  two_worlds.run(play, worlds => {
    (admin, (bo, _)) = (signed_in("admin"), invited("bo"))
    _ = worlds.secretly_either(
      owner: admin,
      outsiders: [copy bo, anonymous()],
      () => admin.post_call(Server.people.invite("Ann", "ann@example.com", :caretaker)),
      () => admin.post_call(Server.people.invite("Ann", "amy@example.com", :caretaker)),
    )
    _ = bo.post_call(Server.deliveries.record("no-such-id", 6_000, none))
  })
}

test "no reply to another caretaker depends on a building's readings" with scenarios {
  set_time_limit(5m)
  two_worlds.run(play, worlds => {
    ((mani, _, id), selvi) = (with_proposal(), joined("selvi"))
    read_twice(selvi, add_building(selvi))
    _ = worlds.secretly_either(
      owner: mani,
      outsiders: [copy selvi, anonymous()],
      () => mani.post_call(Server.readings.add(id, 1_000, none)),
      () => mani.post_call(Server.readings.add(id, 9_000, none)),
    )
    _ = try_everything(selvi, id)
  })
}

// Something that happens to Mani's building in one world, and not in the other.
type Secret =
  | delivery
  | removed_reading
  | new_day
  | withdrawal
  | confirmation
  | refusal
  | details
  | pause
  | handover

test "no reply to another caretaker depends on anything else about a building" with scenarios {
  set_time_limit(10m)
  secret = each(Secret.all)
  two_worlds.run(play, worlds => {
    ((mani, devi, id), selvi) = (with_proposal(), joined("selvi"))
    hers = add_building(selvi, "Palar Court")
    read_twice(selvi, hers)
    add_tanker(devi, hers, 4)
    tanker = seen_tanker(mani, id)
    call = secret_call(secret, mani, devi, id)
    _ = worlds.secretly(owner: copy devi, outsiders: [copy selvi], () => call.send())
    _ = try_everything(selvi, id)
    _ = selvi.post_call(Server.proposals.withdraw(tanker))
  })
}

fn secret_call(secret: Secret, mani: TestClient, devi: TestClient, id: Str) -> scenarios.Call {
  (plan, tanker) = (seen_plan(mani, id), seen_tanker(mani, id))
  match secret {
    :delivery => devi.new_call(Server.deliveries.record(id, 6_000, none))
    :removed_reading => { mani.new_call(Server.readings.remove(seen_line(mani, id))) }
    :new_day => devi.new_call(Server.proposals.propose(plan, tanker.value.proposal.id, march(6)))
    :withdrawal => devi.new_call(Server.proposals.withdraw(tanker))
    :confirmation => mani.new_call(Server.answering.confirm(tanker))
    :refusal => mani.new_call(Server.answering.decline(tanker, "Road works"))
    :details => mani.new_call(Server.buildings.update(id, Edit.of(kaveri, Details {
      name: "Palar Court",
      area: "Adyar",
      address: "1, Beach Road",
      phone: "98400 54321",
      tank: 30_000,
      load: 9_000,
    })))
    :pause => {
      mani.send(Server.answering.decline(tanker, ""))
      mani.new_call(Server.upkeep.set_paused(id, true))
    }
    :handover => devi.new_call(Server.upkeep.hand_over(tenure(id, "mani"), invited("anbu").1))
  }
}

test "another caretaker can't tell that a building was added, even by adding one" with scenarios {
  set_time_limit(5m)
  two_worlds.run(play, worlds => {
    (mani, (selvi, _)) = (joined("mani"), invited("selvi"))
    added = worlds.secretly(
      owner: copy mani,
      outsiders: [copy selvi, anonymous()],
      () => mani.post_call(Server.buildings.add(kaveri)),
    )
    read_twice(selvi, add_building(selvi))
    _ = try_everything(selvi, added.text_at(""))
  })
}

test "to another caretaker, a building is just like one that doesn't exist" with scenarios {
  play(() => {
    ((_, _, id), selvi) = (with_proposal(), joined("selvi"))
    expect selvi.send(Server.buildings.list()).is_empty()
    expect try_everything(selvi, id).all(reply => reply.0 == 404)
    expect try_everything(selvi, id) == try_everything(selvi, "no-such-id")
    expect try_everything(anonymous(), id).all(reply => reply.0 == 401)
  })
}

test "a tanker can't be reached through another building" with scenarios {
  play(() => {
    ((mani, devi, id), selvi) = (with_proposal(), joined("selvi"))
    hers = add_building(selvi)
    read_twice(selvi, hers)
    his = seen_tanker(mani, id).value
    borrowed = Seen.of(ShownProposal { ..his, building_id: hers })
    replies = [
      selvi.post_call(Server.answering.confirm(borrowed)),
      selvi.post_call(Server.answering.decline(borrowed, "")),
      devi.post_call(Server.proposals.withdraw(borrowed)),
      devi.post_call(Server.proposals.propose(seen_plan(devi, hers), his.proposal.id, march(5))),
      devi.post_call(Server.deliveries.record(hers, 500, none, false, picked(devi, id))),
    ]
    expect replies.all(reply => reply.status() == 400 and reply.contains("has been withdrawn"))
    expect seen_tanker(mani, id).value == his
  })
}

// Makes each call that a caretaker can make about a building, and returns each status and body.
fn try_everything(caller: TestClient, id: Str) -> List<(Int, Text)> {
  terms = Terms { day: march(4), litres: 12_000, made_at: Moment.epoch() }
  proposal = OpenProposal { id, terms, answer: :awaited }
  tanker = Seen.of(ShownProposal { building_id: id, load: 12_000, proposal })
  line = Line { building_id: id, kind: :reading, at: Moment.epoch(), litres: 0, author: "" }
  replies = [
    caller.post_call(Server.buildings.one(id)),
    caller.post_call(Server.buildings.update(id, Edit.of(kaveri, kaveri))),
    caller.post_call(Server.chart.points(id)),
    caller.post_call(Server.logbook.lines(id)),
    caller.post_call(Server.workings.sums(id)),
    caller.post_call(Server.readings.add(id, 30_000, none)),
    caller.post_call(Server.readings.remove(Seen.of(line))),
    caller.post_call(Server.answering.confirm(tanker)),
    caller.post_call(Server.batches.confirm_all(Seen.of(Batch {
      building_id: id,
      proposals: [proposal],
    }))),
    caller.post_call(Server.answering.decline(tanker, "")),
    caller.post_call(Server.upkeep.set_paused(id, true)),
    caller.post_call(Server.upkeep.remove(id, Seen.of(kaveri))),
  ]

  replies.map(reply => (Int(reply.status()), copy reply.body))
}

// List what a lower role may use after `except`, so that a route that's added later is refused too.
const only_for_admins = """
  /_calls/people/* except /_calls/people/list /_calls/people/invite /_calls/people/withdraw
  /_calls/people/set_disabled
  """

// This is called for each of two users, on one server. If the test can't make an export work, it
// prints a line to add here, and a release waits for that.
fn set_up_users(name: Str) -> Customer {
  (user, signed_out, admin) = (joined(name), joined("old-{name}"), signed_in("admin"))
  expect signed_out.post("/_calls/sign_out", "").status() == 204
  ((clerk, _), (leaver, leaver_id)) =
    (invited("clerk-{name}", :dispatcher), invited("left-{name}", :dispatcher))
  id = add_building(user, state.PlaceName.of("{name} Flats") else panic("the name is too long"))
  read_twice(user, id)
  deliver(clerk, id, day: -5, litres: 6_000)

  // Some of these only work once, and the test needs such a call to be its sender's last.
  add_tanker(admin, id, 4)
  _ = user.send(Server.batches.confirm_all(seen_batch(user, id, [0])))
  confirm_day(user, id)
  user.send(Server.answering.decline(seen_tanker(user, id), "{name} is away"))
  clerk.send(Server.deliveries.record(id, 500, none, false, picked(clerk, id)))
  Customer {
    people: [user],
    staff: [copy admin, copy clerk],  // They may see every user's data.
    staff_only: [
      "/_calls/people/*", "/_calls/upkeep/hand_over", "/_calls/runs/*", "/_calls/deliveries/*",
      "/_calls/proposals/*",
    ],
    refused: [(signed_out, "/_calls/account/my_name"), (clerk, only_for_admins)],
    leavers: [(leaver, admin.new_call(Server.people.set_disabled(leaver_id, true)))],
  }
}
