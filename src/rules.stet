// The rules that run after every change, whichever mutation, job or sign-up made it. A change that
// breaks one saves nothing. A `proved require` also has `stet prove` show that no change does.
part of state

pub State is saved_state.Stored {
  keeps_members = true
  keeps_jobs = true
  staff_role = Role.dispatcher.rank()  // The lowest rank for an export that takes `Staff`.

  fn rules(before: State, after: State, edit tx: saved_state.Tx) {
    // A new table won't compile until it's listed here.
    State { names, buildings: _, readings, deliveries, proposals: _ } = after
    is_dispatcher = roles.can_dispatch(tx.role)

    only_own_name = names.all_changes(before.names, (member_id, _, _) => member_id == tx.user_id)
    tx.guard_rule("only a dispatcher can set someone else's name", only_own_name or is_dispatcher)

    // The helpers are handed their way into a building, so a route can't borrow one of theirs.
    kept_details = tx.keeps_rule(
      "only its caretaker adds, edits or removes a building",
      edits_own_details(before, after, tx, owner => private_rows.read_as(owner)),
    )
    proved require kept_details

    kept_sizes = tx.keeps_rule(
      "no reading or delivery is larger than the tank",
      entries_fit(before, after, owner => private_rows.read_as(owner)),
    )
    proved require kept_sizes

    by_caretaker =
      readings.all_changes(before.readings, (key, _, _) => before.is_caretaker(tx.user_id, key.0))
    kept_readings = tx.keeps_rule("only its caretaker changes a building's readings", by_caretaker)
    proved require kept_readings

    by_dispatcher = deliveries.all_changes(before.deliveries, (_, _, _) => is_dispatcher)
    kept_deliveries = tx.keeps_rule("only a dispatcher changes the deliveries", by_dispatcher)
    proved require kept_deliveries

    are_past = all_new_entries(before, after, (key, _) => key.1 <= tx.now)
    kept_times = tx.keeps_rule("no reading or delivery is dated in the future", are_past)
    proved require kept_times

    kept_proposals = tx.keeps_rule(
      "only a dispatcher makes, withdraws or closes a proposal",
      is_dispatcher or only_answers_change(before, after),
    )
    proved require kept_proposals

    kept_answers = tx.keeps_rule(
      "only its caretaker answers a proposal, and an answer never moves to another day",
      answers_are_own(before, after, tx.user_id, is_dispatcher),
    )
    proved require kept_answers

    kept_days = tx.keeps_rule(
      "no day is proposed or confirmed once it has passed",
      days_are_ahead(before, after, chennai.day(tx.now)),
    )
    proved require kept_days

    kept_windows = tx.keeps_rule(
      "a tanker is only proposed for a day that gives it no warning, and gives no other a new one",
      days_are_in_windows(before, after, tx.now, owner => private_rows.read_as(owner)),
    )
    proved require kept_windows

    are_few = after.proposals.all_changes(before.proposals, (key, was, _) => {
      was is not none
        or after.open_proposals_without_permit(key.0).size
          <= max(30, before.open_proposals_without_permit(key.0).size)
    })

    kept_count = tx.keeps_rule("no tanker is added to a building that has 30 open", are_few)
    proved require kept_count

    kept_closed = tx.keeps_rule(
      "only a new delivery closes a tanker, and only one, and none that was proposed after it",
      closings_are_delivered(before, after),
    )
    proved require kept_closed

    kept_reopened = tx.keeps_rule(
      "a tanker stays closed for just as long as its delivery is recorded",
      closings_last(before, after),
    )
    proved require kept_reopened

    kept_pauses = tx.keeps_rule(
      "no change leaves a tanker on its way to a paused building",
      pauses_hold(before, after, chennai.day(tx.now), owner => private_rows.read_as(owner)),
    )
    proved require kept_pauses
  }

  fn invariants(before: State, after: State, edit checks: saved_state.Checks) {
    State { buildings, readings, deliveries, proposals, .. } = after

    have_buildings = readings.all_changes(
      before.readings,
      (key, _, row) => row is none or buildings.has(key.0),
    )
      and deliveries.all_changes(
        before.deliveries,
        (key, _, row) => row is none or buildings.has(key.0),
      )
      and proposals.all_changes(
        before.proposals,
        (key, _, row) => row is none or buildings.has(key.0),
      )
    kept_buildings = checks.keeps_rule("every record belongs to a building", have_buildings)
    proved require kept_buildings

    leaves_nothing = buildings.all_changes(before.buildings, (id, _, row) => {
      row is not none
        or (readings.count_under(id) == 0
          and deliveries.count_under(id) == 0
          and proposals.count_under(id) == 0)
    })

    kept_tidy = checks.keeps_rule("a building that's removed leaves no records", leaves_nothing)
    proved require kept_tidy
  }
}

fn State.is_caretaker(self, user_id: Str, building_id: Str) -> Bool {
  claim result == (@buildings.row(building_id) is some(row) and row.owner == user_id)

  @buildings.get(building_id)?.owner == user_id
}

// All that a dispatcher may change is what's outside the details, such as the caretaker.
fn edits_own_details(
  before: State,
  after: State,
  tx: saved_state.Tx,
  reader_for: fn(Str) -> Reader,
) -> Bool {
  after.buildings.all_changes(before.buildings, (_, old_row, new_row) => match (old_row, new_row) {
    (some(was), some(now)) => {
      keeps_details =
        was.read(reader_for(was.owner))?.details == now.read(reader_for(now.owner))?.details
      (was.owner == tx.user_id and now.owner == tx.user_id)
        or (keeps_details and roles.can_dispatch(tx.role))
    }
    (some(row), none) | (none, some(row)) => row.owner == tx.user_id
    (none, none) => true
  })
}

fn entries_fit(before: State, after: State, reader_for: fn(Str) -> Reader) -> Bool {
  all_new_entries(before, after, (key, entry) => {
    after.details_of(key.0, reader_for) is some(details) and entry.litres <= details.tank
  })
}

fn State.details_of(self, id: Str, reader_for: fn(Str) -> Reader) -> Details? {
  row = try @buildings.get(id)
  row.read(reader_for(row.owner))?.details
}

// Tests each reading and each delivery that a change has added or edited.
fn all_new_entries(before: State, after: State, passes: fn((Text, Moment), Entry) -> Bool) -> Bool {
  after.readings.all_changes(before.readings, (key, _, row) => passes(key, row else return true))
    and after.deliveries.all_changes(
      before.deliveries,
      (key, _, row) => passes(key, row else return true),
    )
}

fn closings_are_delivered(before: State, after: State) -> Bool {
  after.proposals.all_changes(before.proposals, (key, was, new_row) => {
    now = new_row else return true
    at = now.delivered_at else return true
    if was?.delivered_at == at { return true }
    is_alone = after.proposals.all_changes(before.proposals, (other, _, row) => {
      other == key or other.0 != key.0 or row?.delivered_at != at
    })

    is_alone
      and at >= now.terms.made_at
      and after.deliveries.has((key.0, at))
      and not before.deliveries.has((key.0, at))
  })
}

fn closings_last(before: State, after: State) -> Bool {
  after.proposals.all_changes(before.proposals, (key, was, now) => {
    at = was?.delivered_at else return true
    now == was or not after.deliveries.has((key.0, at))
  })
    and after.deliveries.all_changes(before.deliveries, (key, _, row) => {
      row is not none or after.proposals.count_by(it => it.closed_by, key) == 0
    })
}

fn only_answers_change(before: State, after: State) -> Bool {
  after.proposals.all_changes(before.proposals, (_, old_row, new_row) => {
    old_row is some(was)
      and new_row is some(now)
      and was.terms == now.terms
      and was.delivered_at == now.delivered_at
  })
}

// A dispatcher can only ask. Any answer stays with the terms that it was given to.
fn answers_are_own(before: State, after: State, user_id: Str, is_dispatcher: Bool) -> Bool {
  after.proposals.all_changes(before.proposals, (key, old_row, new_row) => {
    now = new_row else return true
    if now.answer is :awaited and is_dispatcher { return true }
    old_row is some(was)
      and was.terms == now.terms
      and (was.answer == now.answer or before.is_caretaker(user_id, key.0))
  })
}

fn days_are_ahead(before: State, after: State, today: time.Date) -> Bool {
  after.proposals.all_changes(before.proposals, (_, was, new_row) => {
    now = new_row else return true
    is_being_confirmed = now.answer is :confirmed and was?.answer != :confirmed
    now.terms.day >= today or (was?.terms == now.terms and not is_being_confirmed)
  })
}

fn days_are_in_windows(
  before: State,
  after: State,
  at: Moment,
  reader_for: fn(Str) -> Reader,
) -> Bool {
  after.proposals.all_changes(before.proposals, (key, was, new_row) => {
    now = new_row else return true
    if was?.terms == now.terms { return true }
    details = after.details_of(key.0, reader_for) else return false
    history = after.recent_history_without_permit(key.0)
    outlook = forecast.outlook(history, details.tank, details.load)
    tank = Tank.of(details, outlook, outlook.is_dry(history, at))
    earlier = tank.schedule(before.open_proposals_without_permit(key.0), at).tankers
    now.delivered_at is none
      and tank.schedule(after.open_proposals_without_permit(key.0), at).tankers.all(tanker => {
        tanker.trouble is none
          or (tanker.proposal.id != key.1
            and earlier.any(it => it.proposal.id == tanker.proposal.id and it.trouble is not none))
      })
  })
}

// A building that an earlier release left this way can still be changed.
fn pauses_hold(
  before: State,
  after: State,
  today: time.Date,
  reader_for: fn(Str) -> Reader,
) -> Bool {
  after.proposals.all_changes(before.proposals, (key, _, _) => {
    before.breaks_pause(key, today, reader_for) or not after.breaks_pause(key, today, reader_for)
  })
    and after.buildings.all_changes(before.buildings, (id, was, now) => {
      is_paused(was, reader_for)
        or not is_paused(now, reader_for)
        or after.next_tanker_day_without_permit(id, today) is none
    })
}

fn is_paused(building: Private<Building>?, reader_for: fn(Str) -> Reader) -> Bool {
  row = building else return false
  row.read(reader_for(row.owner))?.is_paused == true
}

fn State.breaks_pause(
  self,
  key: (Text, Text),
  today: time.Date,
  reader_for: fn(Str) -> Reader,
) -> Bool {
  proposal = @proposals.get(key) else return false
  is_paused(@buildings.get(key.0), reader_for)
    and proposal.delivered_at is none
    and proposal.answer is not :declined(_)
    and proposal.terms.day >= today
}
