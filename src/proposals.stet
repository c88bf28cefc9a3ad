// A dispatcher proposes a day for each of a building's tankers, and its caretaker answers.
import calls { Seen }
import time
import server/backend { Now, Staff, Tx, User }
import ../share/chennai
import ../share/limits { max_open }
import ../share/tankers { Batch, Offer, Plan, Question, Reason, Tanker, Terms }
import ../share/words
import ./access { Permit }
import ./proposal_days { DayOnOffer, Refusal }
import ./proposal_mail
import ./state { Proposal, State }
import ./summary

// The days that `propose` would accept now. With no `moved_id`, they're for another tanker.
export query days_on_offer(
  staff: Staff,
  db: State,
  now: Now,
  id: Text,
  moved_id: Text?,
) -> List<DayOnOffer> {
  user = User.of_staff(staff)
  permit = access.permit(db, user, id, :dispatch)
  if permit.building.is_paused { return [] }
  tank = summary.of(db, user, permit, now).tank()
  proposal_days.on_offer(tank, db.open_offers(permit), moved_id, now)
}

// This adds a tanker, or moves the one with `moved_id`, which then needs a new answer.
export mutation propose(
  staff: Staff,
  edit db: State,
  edit tx: Tx,
  seen: Seen<Plan>,
  moved_id: Text?,
  day: time.Date,
  _form_id: Int = 0,  // See FormId, in the page's layout.stet.
) {
  // What's proposed is the day that was picked and the load that was shown, with no answer yet.
  // No other tanker changes.
  claim if succeeds {
    any id: Text {
      db.saved_proposal(seen.value.building_id, id) is some(saved)
        and saved.terms.day == day
        and saved.terms.litres == seen.value.load
        and saved.answer is :awaited
        and saved.delivered_at is none
        and (moved_id is none or moved_id == id)
        and db.only_differs_in(old db, seen.value.building_id, id)
    }
  }

  user = User.of_staff(staff)
  permit = access.permit(db, user, seen.value.building_id, :dispatch)
  before = summary.of(db, user, permit, tx.now)
  seen.check_unchanged(Plan.of(before.id, before.details.load, before.schedule))
  if permit.building.is_paused { fail calls.invalid("This building's deliveries are paused.") }

  id = moved_id else tx.new_id()
  terms = Terms { day, litres: permit.building.details.load, made_at: tx.now }
  if moved_id is none {
    db.add_proposal(permit, id, Proposal { terms })
  } else {
    earlier = still_open(db, permit, id)
    is_same_day = earlier.terms.day == day
    if not is_same_day { proposal_mail.call_off(edit tx, permit, earlier) }
    was_confirmed = is_same_day and earlier.is_expected()
    db.set_proposal(permit, id, Proposal { terms, was_confirmed })
  }

  proposal_mail.announce(edit tx, permit, id, terms)

  // It's judged in its place among the others, and a refusal undoes all of the above.
  after = before.tank().schedule(db.open_offers(permit), tx.now)
  if proposal_days.refusal(before.schedule, after, id) is some(refusal) {
    fail calls.invalid(reason_for(refusal, before.today))
  }
}

fn reason_for(refusal: Refusal, today: time.Date) -> Text {
  match refusal {
    :too_many => "A building can have up to {max_open} open tankers."
    :no_second => "This building has no forecast, so it can't have a second tanker."
    :unsound(own) => why_unsound(own, today)
    :harms(other) => {
      harm = match other.trouble {
        some(:too_early) => "with no room"
        some(:too_late) => "until after the tank runs dry"
        else => "with no forecast to go by"
      }

      "That would leave the tanker for {words.day(other.offer.terms.day, today)} {harm}."
    }
  }
}

fn why_unsound(own: Tanker, today: time.Date) -> Text {
  if own.finds_dry { return "The tank is dry, so choose today or tomorrow." }
  window =
    own.window else return "This building has no forecast, so there's no window to propose in."
  match own.trouble {
    some(:passed) => "{words.day(own.offer.terms.day, today)} has already passed."
    some(:too_late) =>
      "That's too late. The tank runs dry on {words.day(window.empty_day(), today)}."
    else => "A full load won't fit until {words.day(window.first_day(), today)}."
  }
}

export mutation withdraw(staff: Staff, edit db: State, edit tx: Tx, seen: Seen<Question>) {
  permit = access.permit(db, User.of_staff(staff), seen.value.building_id, :dispatch)
  proposal = as_seen(db, permit, seen, chennai.day(tx.now))
  db.remove_proposal(permit, seen.value.offer.id)
  proposal_mail.cancel(edit tx, seen.value.offer.id)
  proposal_mail.call_off(edit tx, permit, proposal)
}

export mutation confirm(user: User, edit db: State, edit tx: Tx, seen: Seen<Question>) {
  spec shown = seen.value

  // What's confirmed is the tanker, the day and the load that were on the screen, and no other.
  claim if succeeds {
    db.saved_proposal(shown.building_id, shown.offer.id) is some(saved)
      and saved.answer is :confirmed
      and saved.terms == shown.offer.terms
      and db.only_differs_in(old db, shown.building_id, shown.offer.id)
  }

  // Its caretaker's confirmation goes through unless the screen was out of date, or it's too late.
  claim succeeds
    == ((old db).buildings.row(shown.building_id)?.owner == user.id
      and (old db).saved_building(shown.building_id)?.details.load == shown.load
      and (old db).saved_proposal(shown.building_id, shown.offer.id) is some(open)
      and open.delivered_at is none
      and open.terms == shown.offer.terms
      and open.answer == shown.offer.answer
      and open.answer is not :declined(_)
      and open.terms.day >= chennai.day(tx.now))

  permit = access.permit(db, user, seen.value.building_id, :look_after)
  today = chennai.day(tx.now)
  proposal = as_seen(db, permit, seen, today)
  if proposal.answer is :declined(_) {
    fail calls.invalid("You've declined that day. The dispatcher will propose another.")
  }

  if proposal.terms.day < today {
    fail calls.invalid(
      "{words.day(proposal.terms.day, today)} has passed. The dispatcher will propose another day."
    )
  }

  db.set_proposal(permit, seen.value.offer.id, Proposal { ..proposal, answer: :confirmed })
}

// Confirms every tanker of the batch, or none, and returns how many. One that isn't in the batch
// wasn't on the screen, or had a warning there, so it's left alone.
export mutation confirm_all(user: User, edit db: State, edit tx: Tx, seen: Seen<Batch>) -> Int {
  spec id = seen.value.building_id
  spec shown = seen.value.offers

  // The batch's answers become yes, and nothing else that's saved changes, in any building.
  claim if succeeds { db.only_confirms(old db, id, shown) and result == shown.size }

  // Its caretaker's press goes through just if the batch is ready, by what the screen would now
  // show.
  claim succeeds
    == ((old db).buildings.row(id)?.owner == user.id
      and access.open(old db, user, id) is some(own)
      and are_ready(old db, summary.of(old db, user, own, tx.now), shown))

  // Whatever is sent, it confirms no day that has passed.
  claim if succeeds {
    every it in shown { it.terms.day >= chennai.day(tx.now) }
  }

  permit = access.permit(db, user, seen.value.building_id, :look_after)
  building = summary.of(db, user, permit, tx.now)
  for done, offer in seen.value.offers {
    invariant db.only_confirms(old db, id, shown[..done])
    invariant are_ready(old db, building, shown[..done])
    invariant every it in shown[..done] { it.terms.day >= chennai.day(tx.now) }

    proposal = db.open_proposal(permit, offer.id)
      else fail batch_refusal(offer, "has been withdrawn, or has already come", building.today)
    if proposal.terms != offer.terms {
      fail batch_refusal(offer, "has changed since you saw it", building.today)
    }

    if proposal.answer is not :awaited {
      fail batch_refusal(offer, "has already been answered", building.today)
    }

    if building.schedule.warns_about(offer.id) {
      fail batch_refusal(offer, "now has a warning", building.today)
    }

    proof no_warning_means_not_passed(old db, building, tx.now, proposal.offer(offer.id))
    db.set_proposal(permit, offer.id, Proposal { ..proposal, answer: :confirmed })
  }

  seen.value.offers.size
}

// Whether these are different tankers, each open on these terms, unanswered and with no warning.
spec fn are_ready(db: State, building: summary.Summary, offers: [Offer]) -> Bool {
  every i in 0..offers.size {
    db.saved_proposal(building.id, offers[i].id) is some(open)
      and open.delivered_at is none
      and open.terms == offers[i].terms
      and open.answer is :awaited
      and (every it in building.schedule.tankers {
        it.offer.id != offers[i].id or it.trouble is none
      })
      and every j in 0..i { offers[j].id != offers[i].id }
  }
}

proof fn no_warning_means_not_passed(
  db: State,
  building: summary.Summary,
  now: Moment,
  offer: Offer,
) {
  require building.is_true_to(db, now) and offer.answer is :awaited
  require db.saved_proposal(building.id, offer.id) is some(open)
    and open.delivered_at is none
    and open.offer(offer.id) == offer
  claim building.schedule.warns_about(offer.id) or offer.terms.day >= chennai.day(now)

  prove any it in building.schedule.tankers { it.offer == offer }
}

fn batch_refusal(offer: Offer, why: Str, today: time.Date) -> calls.CallError {
  calls.invalid(
    "Nothing was saved, because the tanker for {words.day(offer.terms.day, today)} {why}."
  )
}

// A caretaker can also call off a day that they've confirmed.
export mutation decline(
  user: User,
  edit db: State,
  edit tx: Tx,
  seen: Seen<Question>,
  reason: Reason,
) {
  permit = access.permit(db, user, seen.value.building_id, :look_after)
  proposal = as_seen(db, permit, seen, chennai.day(tx.now))
  db.set_proposal(permit, seen.value.offer.id, Proposal { ..proposal, answer: :declined(reason) })
}

// Returns the tanker's proposal, if it's still the one that was on the screen.
fn as_seen(db: State, permit: Permit, seen: Seen<Question>, today: time.Date) -> Proposal {
  id = seen.value.offer.id
  proposal = still_open(db, permit, id)
  day = words.day(proposal.terms.day, today)
  seen.check_unchanged(
    Question {
      building_id: permit.id,
      load: permit.building.details.load,
      offer: proposal.offer(id),
    },
    "Nothing was saved, because the proposal has changed since you saw it. It's now for {day}.",
  )
  proposal
}

fn still_open(db: State, permit: Permit, tanker_id: Str) -> Proposal {
  db.open_proposal(permit, tanker_id)
    else fail calls.invalid("That proposal has been withdrawn, or its tanker has already come.")
}
