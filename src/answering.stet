// A caretaker confirms or declines one tanker.
import calls { Seen }
import server/backend { Tx, User }
import ../share/chennai
import ../share/tankers { Reason, ShownProposal }
import ../share/words
import ./access
import ./proposals { as_seen }
import ./state { Proposal, State }

export mutation confirm(user: User, edit db: State, edit tx: Tx, seen: Seen<ShownProposal>) {
  spec shown = seen.value

  // What's confirmed is the tanker, the day and the load that were on the screen, and no other.
  claim if succeeds {
    db.saved_proposal(shown.building_id, shown.proposal.id) is some(saved)
      and saved.answer is :confirmed
      and saved.terms == shown.proposal.terms
      and db.only_differs_in(old db, shown.building_id, shown.proposal.id)
  }

  // Its caretaker's confirmation goes through unless the screen was out of date, or it's too late.
  claim succeeds
    == ((old db).buildings.row(shown.building_id)?.owner == user.id
      and (old db).saved_building(shown.building_id)?.details.load == shown.load
      and (old db).saved_proposal(shown.building_id, shown.proposal.id) is some(open)
      and open.delivered_at is none
      and open.terms == shown.proposal.terms
      and open.answer == shown.proposal.answer
      and open.answer is not :declined(_)
      and open.terms.day >= chennai.day(tx.now))

  permit = access.permit(db, user, seen.value.building_id, :look_after)
  today = chennai.day(tx.now)
  proposal = as_seen(db, permit, seen, today)
  if proposal.answer is :declined(_) {
    fail calls.invalid("You've declined that day. The dispatcher will propose another.")
  }

  if proposal.terms.day < today {
    fail calls.invalid(
      "{words.day(proposal.terms.day, today)} has passed. The dispatcher will propose another day."
    )
  }

  db.set_proposal(permit, seen.value.proposal.id, Proposal { ..proposal, answer: :confirmed })
}

// A caretaker can also call off a day that they've confirmed.
export mutation decline(
  user: User,
  edit db: State,
  edit tx: Tx,
  seen: Seen<ShownProposal>,
  reason: Reason,
) {
  permit = access.permit(db, user, seen.value.building_id, :look_after)
  proposal = as_seen(db, permit, seen, chennai.day(tx.now))
  db.set_proposal(permit, seen.value.proposal.id, Proposal {
    ..proposal,
    answer: :declined(reason),
  })
}
