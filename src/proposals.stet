// A dispatcher proposes a day for each of a building's tankers, and may move or withdraw it.
import calls { Seen }
import time
import server/backend { Now, Staff, Tx, User }
import ../share/chennai
import ../share/form_id { FormId }
import ../share/tankers { Plan, ShownProposal, Terms }
import ../share/words
import ./access { Permit }
import ./estimate { Estimate }
import ./proposal_days { DayOnOffer }
import ./proposal_mail
import ./refusal_words { reason_for }
import ./state { Proposal, State }

// The days that `propose` would accept now. With no `moved_id`, they're for another tanker.
export query days_on_offer(
  staff: Staff,
  db: State,
  now: Now,
  id: Text,
  moved_id: Text?,
) -> List<DayOnOffer> {
  permit = access.permit(db, User.of_staff(staff), id, :dispatch)
  if permit.building.is_paused { return [] }
  proposal_days.on_offer(
    Estimate.of(db, permit, now).tank,
    db.open_proposals(permit),
    moved_id,
    now,
  )
}

// This adds a tanker, or moves the one with `moved_id`, which then needs a new answer.
export mutation propose(
  staff: Staff,
  edit db: State,
  edit tx: Tx,
  seen: Seen<Plan>,
  moved_id: Text?,
  day: time.Date,
  _form_id: FormId = 0,
) {
  // What's proposed is the day that was picked and the load that was shown, with no answer yet.
  // No other tanker changes.
  claim if succeeds {
    any id: Text {
      db.saved_proposal(seen.value.building_id, id) is some(saved)
        and saved.terms.day == day
        and saved.terms.litres == seen.value.load
        and saved.answer is :awaited
        and saved.delivered_at is none
        and (moved_id is none or moved_id == id)
        and db.only_differs_in(old db, seen.value.building_id, id)
    }
  }

  permit = access.permit(db, User.of_staff(staff), seen.value.building_id, :dispatch)
  open = db.open_proposals(permit)
  seen.check_unchanged(Plan.of(permit.id, permit.building.details.load, open))
  if permit.building.is_paused { fail calls.invalid("This building's deliveries are paused.") }

  id = moved_id else tx.new_id()
  terms = Terms { day, litres: permit.building.details.load, made_at: tx.now }
  if moved_id is none {
    db.add_proposal(permit, id, Proposal { terms })
  } else {
    earlier = still_open(db, permit, id)
    is_same_day = earlier.terms.day == day
    if not is_same_day { proposal_mail.call_off(edit tx, permit, earlier) }
    was_confirmed = is_same_day and earlier.is_expected()
    db.set_proposal(permit, id, Proposal { terms, was_confirmed })
  }

  proposal_mail.announce(edit tx, permit, id, terms)

  // It's judged in its place among the others, and a refusal undoes all of the above.
  tank = Estimate.of(db, permit, tx.now).tank
  before = tank.schedule(open, tx.now)
  after = tank.schedule(db.open_proposals(permit), tx.now)
  if proposal_days.refusal(before, after, id) is some(refusal) {
    fail calls.invalid(reason_for(refusal, chennai.day(tx.now)))
  }
}

export mutation withdraw(staff: Staff, edit db: State, edit tx: Tx, seen: Seen<ShownProposal>) {
  permit = access.permit(db, User.of_staff(staff), seen.value.building_id, :dispatch)
  proposal = as_seen(db, permit, seen, chennai.day(tx.now))
  db.remove_proposal(permit, seen.value.proposal.id)
  proposal_mail.cancel(edit tx, seen.value.proposal.id)
  proposal_mail.call_off(edit tx, permit, proposal)
}

// Returns the tanker's proposal, if it's still the one that was on the screen.
pub fn as_seen(db: State, permit: Permit, seen: Seen<ShownProposal>, today: time.Date) -> Proposal {
  id = seen.value.proposal.id
  proposal = still_open(db, permit, id)
  day = words.day(proposal.terms.day, today)
  seen.check_unchanged(
    ShownProposal {
      building_id: permit.id,
      load: permit.building.details.load,
      proposal: proposal.with_id(id),
    },
    "Nothing was saved, because the proposal has changed since you saw it. It's now for {day}.",
  )
  proposal
}

fn still_open(db: State, permit: Permit, tanker_id: Str) -> Proposal {
  db.proposal_if_open(permit, tanker_id)
    else fail calls.invalid("That proposal has been withdrawn, or its tanker has already come.")
}
