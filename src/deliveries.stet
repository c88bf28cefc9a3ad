// The dispatcher's record of what the tankers have delivered.
import calls { Seen }
import time
import server/backend { Staff, Tx, User }
import ../share/chennai
import ../share/form_id { FormId }
import ../share/limits { Volume }
import ../share/tankers { PickedProposal }
import ../share/words
import ./access { Permit }
import ./logbook { Line, When }
import ./proposal_mail
import ./state { Entry, Proposal, State }

// No tanker unloads this quickly, so two deliveries this close are one that's been entered twice.
const min_gap = 10m

export mutation record(
  staff: Staff,
  edit db: State,
  edit tx: Tx,
  id: Text,
  litres: Volume,
  when: When?,
  was_dry: Bool = false,
  tanker: PickedProposal? = none,
  _form_id: FormId = 0,
) {
  claim if succeeds {
    db.saved_delivery(id, logbook.moment_meant(when, tx.now)) is some(saved)
      and saved.litres == litres
      and saved.was_dry == was_dry
  }

  // It closes the tanker that was chosen, if that was open for the day that was shown, and no
  // other.
  claim if succeeds {
    if tanker is some(chosen) {
      (old db).saved_proposal(id, chosen.id) is some(was)
        and was.delivered_at is none
        and was.terms.day == chosen.day
        and db.saved_proposal(id, chosen.id)
          == Proposal { ..was, delivered_at: logbook.moment_meant(when, tx.now) }
        and db.only_differs_in(old db, id, chosen.id)
    } else {
      every other: Text {
        db.saved_proposal(id, other) == (old db).saved_proposal(id, other)
      }
    }
  }

  permit = access.permit(db, User.of_staff(staff), id, :dispatch)
  logbook.check_fits(permit, litres)
  at = logbook.past_moment(when, tx.now)
  if db.all_deliveries(permit).first_where(it => (it.0 - at).abs() < min_gap) is some(twin) {
    fail calls.invalid(
      "A delivery is already recorded for {words.moment(twin.0, chennai.day(tx.now))}. If this was a second tanker, enter the time that it finished."
    )
  }

  db.add_delivery(permit, at, Entry { litres, author_id: staff.id, was_dry })
  if tanker is some(chosen) { close(edit db, permit, chosen, at, chennai.day(tx.now)) }
}

fn close(edit db: State, permit: Permit, chosen: PickedProposal, at: Moment, today: time.Date) {
  proposal = db.proposal_if_open(permit, chosen.id)
    else fail calls.invalid("That tanker has been withdrawn, or is already recorded.")
  if proposal.terms.day != chosen.day {
    fail calls.invalid(
      "That tanker has been moved to {words.day(proposal.terms.day, today)}. Check which one this was."
    )
  }

  if at < proposal.terms.made_at {
    fail calls.invalid(
      "That tanker was last proposed on {words.moment(proposal.terms.made_at, today)}, so it can't have come before then. Check the time, and which one this was."
    )
  }

  db.set_proposal(permit, chosen.id, Proposal { ..proposal, delivered_at: at })
}

export mutation remove(
  staff: Staff,
  edit db: State,
  edit tx: Tx,
  seen: Seen<Line>,
  _form_id: FormId = 0,
) {
  Line { building_id, at, .. } = seen.value
  permit = access.permit(db, User.of_staff(staff), building_id, :dispatch)
  entry = db.delivery(permit, at) else return
  seen.check_unchanged(logbook.line(db, permit, :delivery, at, entry))
  db.remove_delivery(permit, at)

  // A paused building wants no tanker, so its one is withdrawn where it would have reopened.
  (tanker_id, proposal) = db.closed_by(permit, at) else return
  if permit.building.is_paused {
    db.remove_proposal(permit, tanker_id)
    proposal_mail.cancel(edit tx, tanker_id)
  } else {
    db.set_proposal(permit, tanker_id, Proposal { ..proposal, delivered_at: none })
  }
}
