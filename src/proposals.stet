// A dispatcher proposes a day for a building's next tanker, and its caretaker answers.
import calls { Seen }
import time
import server/backend { Staff, Tx, User }
import ../share/chennai
import ../share/window { is_today_or_tomorrow }
import ../share/words
import ./access
import ./access { Permit }
import ./forecast
import ./forecast { Outlook }
import ./proposal_mail
import ./schedule { Offer }
import ./state { Proposal, Reason, State, Terms }

// All that a decision about the next tanker depends on. The page sends back the one that it showed,
// and each mutation here refuses if any of it has changed since.
pub data Plan { building_id: Text, load: Int, offer: Offer? }

pub fn plan(db: State, permit: Permit) -> Plan {
  offer = db.open_offers(permit).first()
  Plan { building_id: permit.id, load: permit.building.details.load, offer }
}

// This replaces any earlier proposal, along with its answer.
export mutation propose(
  staff: Staff,
  edit db: State,
  edit tx: Tx,
  seen: Seen<Plan>,
  day: time.Date,
) {
  // What's proposed is the day that was picked and the load that was shown, with no answer yet.
  claim if succeeds {
    any id: Text {
      db.saved_proposal(seen.value.building_id, id) is some(saved)
        and saved.terms.day == day
        and saved.terms.litres == seen.value.load
        and saved.answer is :awaited
        and saved.delivered_at is none
    }
  }

  permit = access.permit(db, User.of_staff(staff), seen.value.building_id, :dispatch)
  seen.check_unchanged(plan(db, permit))
  if permit.building.is_paused { fail calls.invalid("This building's deliveries are paused.") }
  details = permit.building.details
  history = db.recent_history(permit)
  outlook = forecast.outlook(history, details.tank, details.load)
  check_day(outlook, outlook.is_dry(history, tx.now), day, today: chennai.day(tx.now))

  id = seen.value.offer?.id else tx.new_id()
  var was_confirmed = false
  if db.open_proposal(permit, id) is some(earlier) {
    if earlier.terms.day == day {
      was_confirmed = earlier.is_expected()
    } else {
      proposal_mail.call_off(edit tx, permit, earlier)
    }
  }

  terms = Terms { day, litres: details.load, made_at: tx.now }
  db.set_proposal(permit, id, Proposal { terms, was_confirmed })
  proposal_mail.announce(edit tx, permit, id, terms)
}

fn check_day(outlook: Outlook, is_dry: Bool, day: time.Date, today: time.Date) {
  claim succeeds
    == if is_dry {
      is_today_or_tomorrow(day, today)
    } else {
      day >= today and outlook is :known(found) and found.window.has(day)
    }

  if is_dry {
    if is_today_or_tomorrow(day, today) { return }
    fail calls.invalid("The tank is dry, so choose today or tomorrow.")
  }

  window = outlook.forecast()?.window
    else fail calls.invalid("This building has no forecast, so there's no window to propose in.")
  if day < today {
    fail calls.invalid("{words.day(day, today)} has already passed.")
  }

  if day < window.first_day() {
    fail calls.invalid("A full load won't fit until {words.day(window.first_day(), today)}.")
  }

  if day > window.last_day() {
    fail calls.invalid(
      "That's too late. The tank runs dry on {words.day(window.empty_day(), today)}."
    )
  }
}

export mutation withdraw(staff: Staff, edit db: State, edit tx: Tx, seen: Seen<Plan>) {
  permit = access.permit(db, User.of_staff(staff), seen.value.building_id, :dispatch)
  (id, proposal) = as_seen(db, permit, seen, chennai.day(tx.now))
  db.remove_proposal(permit, id)
  proposal_mail.cancel(edit tx, id)
  proposal_mail.call_off(edit tx, permit, proposal)
}

export mutation confirm(user: User, edit db: State, edit tx: Tx, seen: Seen<Plan>) {
  // What's confirmed is the day and the load that were on the screen.
  claim if succeeds {
    db.saved_proposal(seen.value.building_id, seen.value.offer?.id else "") is some(saved)
      and saved.answer is :confirmed
      and seen.value.offer?.terms == saved.terms
  }

  // Its caretaker's confirmation goes through unless the screen was out of date, or it's too late.
  spec shown = seen.value
  claim succeeds
    == ((old db).buildings.row(shown.building_id)?.owner == user.id
      and (old db).saved_building(shown.building_id)?.details.load == shown.load
      and (old db).saved_proposal(shown.building_id, shown.offer?.id else "") is some(open)
      and open.delivered_at is none
      and shown.offer?.terms == open.terms
      and shown.offer?.answer == open.answer
      and open.answer is not :declined(_)
      and open.terms.day >= chennai.day(tx.now))

  permit = access.permit(db, user, seen.value.building_id, :look_after)
  today = chennai.day(tx.now)
  (id, proposal) = as_seen(db, permit, seen, today)
  if proposal.answer is :declined(_) {
    fail calls.invalid("You've declined that day. The dispatcher will propose another.")
  }

  if proposal.terms.day < today {
    fail calls.invalid(
      "{words.day(proposal.terms.day, today)} has passed. The dispatcher will propose another day."
    )
  }

  db.set_proposal(permit, id, Proposal { ..proposal, answer: :confirmed })
}

// A caretaker can also call off a day that they've confirmed.
export mutation decline(user: User, edit db: State, edit tx: Tx, seen: Seen<Plan>, reason: Reason) {
  permit = access.permit(db, user, seen.value.building_id, :look_after)
  (id, proposal) = as_seen(db, permit, seen, chennai.day(tx.now))
  db.set_proposal(permit, id, Proposal { ..proposal, answer: :declined(reason) })
}

// Returns the open proposal, if it's still the one that was on the screen.
fn as_seen(db: State, permit: Permit, seen: Seen<Plan>, today: time.Date) -> (Text, Proposal) {
  id = db.open_offers(permit).first()?.id else ""
  proposal = db.open_proposal(permit, id)
    else fail calls.invalid("That proposal has been withdrawn, or its tanker has already come.")
  day = words.day(proposal.terms.day, today)
  seen.check_unchanged(
    plan(db, permit),
    "Nothing was saved, because the proposal has changed since you saw it. It's now for {day}.",
  )
  (id, proposal)
}
