// Proves that what a user is told about buildings doesn't depend on any that they may not see.
// Nothing calls this code. Give each new export that a caretaker can call a case here.
import calls { CallError, Edit, Seen }
import server/backend { Now, Tx, User }
import ../share/tankers { Batch, Reason, ShownProposal }
import ./access { may_see }
import ./answering
import ./batches
import ./buildings
import ./chart
import ./logbook { Line, When }
import ./readings
import ./state { Details, State }
import ./summary
import ./upkeep
import ./usage { Litres }
import ./workings

type Outcome<T, E> = replied(T) | refused(E)

fn outcome<T, E>(call: fn() -> T fails E) -> Outcome<T, E> {
  :replied(call() catch failure { return :refused(failure) })
}

// Every call about one building that a caretaker can make.
pub type Request =
  | one(id: Text)
  | chart(id: Text)
  | logbook(id: Text)
  | sums(id: Text)
  | update(id: Text, change: Edit<Details>)
  | add_reading(id: Text, litres: Litres, when: When?)
  | remove_reading(seen: Seen<Line>)
  | confirm(seen: Seen<ShownProposal>)
  | confirm_all(seen: Seen<Batch>)
  | decline(seen: Seen<ShownProposal>, reason: Reason)
  | set_paused(id: Text, is_paused: Bool)
  | remove(id: Text, seen: Seen<Details>)

fn Request.building_id(self) -> Text {
  match self {
    :one(id) | :chart(id) | :logbook(id) | :sums(id) => id
    :update(id, _) | :add_reading(id, _, _) | :set_paused(id, _) | :remove(id, _) => id
    :remove_reading(seen) => seen.value.building_id
    :confirm(seen) | :decline(seen, _) => seen.value.building_id
    :confirm_all(seen) => seen.value.building_id
  }
}

fn send(request: Request, user: User, edit db: State, edit tx: Tx, now: Now) {
  match request {
    :one(id) => _ = buildings.one(user, db, now, id)
    :chart(id) => _ = chart.points(user, db, now, id)
    :logbook(id) => _ = logbook.lines(user, db, id)
    :sums(id) => _ = workings.sums(user, db, id)
    :update(id, change) => _ = buildings.update(user, edit db, id, change)
    :add_reading(id, litres, when) => readings.add(user, edit db, edit tx, id, litres, when)
    :remove_reading(seen) => readings.remove(user, edit db, seen)
    :confirm(seen) => answering.confirm(user, edit db, edit tx, seen)
    :confirm_all(seen) => _ = batches.confirm_all(user, edit db, edit tx, seen)
    :decline(seen, reason) => answering.decline(user, edit db, edit tx, seen, reason)
    :set_paused(id, is_paused) => upkeep.set_paused(user, edit db, edit tx, id, is_paused)
    :remove(id, seen) => upkeep.remove(user, edit db, id, seen)
  }
}

// Someone else's building and one that doesn't exist get the same fixed refusal.
pub fn a_stranger_is_told_nothing(
  request: Request,
  user: User,
  edit db: State,
  edit tx: Tx,
  now: Now,
) -> ProofOnly<Bool> fails nothing {
  claim result

  spec is_allowed = may_see(db, user, request.building_id())
  given = outcome(() => send(request, user, edit db, edit tx, now))
  unknown =
    calls.not_found("That building isn't on your list. It may have been removed or handed over.")
  proof_only(is_allowed or (given is :refused(CallError(refusal)) and identical(refusal, unknown)))
}

// Whether two states differ only in buildings that the user may not see.
spec fn look_alike(db: State, other: State, user: User) -> Bool {
  identical(db.names, other.names) and every id: Text {
    if may_see(db, user, id) or may_see(other, user, id) { db.agrees_on(other, id) }
  }
}

pub fn other_buildings_change_no_forecast(
  db: State,
  other: State,
  user: User,
  now: Now,
  id: Text,
) -> ProofOnly<Bool> fails nothing {
  proved require look_alike(db, other, user)
  claim result

  if access.open(db, user, id) is some(permit) {
    (ours, theirs) = (db.recent_history(permit), other.recent_history(permit))
    proof state.same_history(db, other, id, ours, theirs)
    proposals = (db.open_proposals(permit), other.open_proposals(permit))
    proof state.same_proposals(db, other, id, proposals.0, proposals.1)
  }

  summaries = in_both(db, other, it => buildings.one(user, it, now, id))
  charts = in_both(db, other, it => chart.points(user, it, now, id))
  sums = in_both(db, other, it => workings.sums(user, it, id))
  proof_only(
    identical(summaries.0, summaries.1)
      and identical(charts.0, charts.1)
      and identical(sums.0, sums.1)
  )
}

pub fn other_buildings_change_no_logbook(
  db: State,
  other: State,
  user: User,
  id: Text,
) -> ProofOnly<Bool> fails nothing {
  proved require look_alike(db, other, user)
  claim result

  if access.open(db, user, id) is some(permit) {
    taken = (db.all_readings(permit), other.all_readings(permit))
    delivered = (db.all_deliveries(permit), other.all_deliveries(permit))
    proof state.same_entries(db, other, id, taken.0, taken.1)
    proof state.same_entries(db, other, id, delivered.0, delivered.1)
  }

  logbooks = in_both(db, other, it => logbook.lines(user, it, id))
  proof_only(identical(logbooks.0, logbooks.1))
}

pub fn other_buildings_change_no_list(
  db: State,
  other: State,
  user: User,
  now: Now,
) -> ProofOnly<Bool> fails nothing {
  proved require look_alike(db, other, user)
  claim result

  (ours, theirs) = (access.visible_buildings(db, user), access.visible_buildings(other, user))
  proof same_members_sorted(ours, theirs, (a, b) => a.id < b.id)
  lists = in_both(db, other, it => buildings.list(user, it, now))
  prove every permit in ours {
    identical(summary.of(db, user, permit, now), summary.of(other, user, permit, now))
  } by {
    state.same_history(
      db,
      other,
      permit.id,
      db.recent_history(permit),
      other.recent_history(permit),
    )
    state.same_proposals(
      db,
      other,
      permit.id,
      db.open_proposals(permit),
      other.open_proposals(permit),
    )
  }

  prove identical(
    ours.map(permit => summary.of(db, user, permit, now)),
    theirs.map(permit => summary.of(other, user, permit, now)),
  )
  proof_only(identical(lists.0, lists.1))
}

fn in_both<T, E>(
  db: State,
  other: State,
  query: fn(State) -> T fails E,
) -> (Outcome<T, E>, Outcome<T, E>) {
  (outcome(() => query(db)), outcome(() => query(other)))
}
