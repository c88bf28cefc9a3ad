// "Confirm all", by which a caretaker confirms several of a building's tankers with one press.
part proofs/batches

import calls { Seen }
import time
import server/backend { Tx, User }
import ../share/chennai
import ../share/tankers { Batch, OpenProposal }
import ../share/words
import ./access
import ./state { Proposal, State }
import ./summary { Summary }

// Confirms every tanker of the batch, or none, and returns how many. One that isn't in the batch
// wasn't on the screen, or had a warning there, so it's left alone.
export mutation confirm_all(user: User, edit db: State, edit tx: Tx, seen: Seen<Batch>) -> Int {
  spec id = seen.value.building_id
  spec shown = seen.value.proposals

  // The batch's answers become yes, and nothing else that's saved changes, in any building.
  claim if succeeds { db.only_confirms(old db, id, shown) and result == shown.size }

  // Its caretaker's press goes through just if the batch is ready, by what the screen would now
  // show.
  claim succeeds
    == ((old db).buildings.row(id)?.owner == user.id
      and access.open(old db, user, id) is some(own)
      and are_ready(old db, summary.of(old db, user, own, tx.now), shown))

  // Whatever is sent, it confirms no day that has passed.
  claim if succeeds {
    every it in shown { it.terms.day >= chennai.day(tx.now) }
  }

  permit = access.permit(db, user, seen.value.building_id, :look_after)
  building = summary.of(db, user, permit, tx.now)
  for done, proposal in seen.value.proposals {
    invariant db.only_confirms(old db, id, shown[..done])
    invariant are_ready(old db, building, shown[..done])
    invariant every it in shown[..done] { it.terms.day >= chennai.day(tx.now) }

    saved = db.proposal_if_open(permit, proposal.id)
      else fail batch_refusal(proposal, "has been withdrawn, or has already come", building.today)
    if saved.terms != proposal.terms {
      fail batch_refusal(proposal, "has changed since you saw it", building.today)
    }

    if saved.answer is not :awaited {
      fail batch_refusal(proposal, "has already been answered", building.today)
    }

    if building.schedule.warns_about(proposal.id) {
      fail batch_refusal(proposal, "now has a warning", building.today)
    }

    proof no_warning_means_not_passed(old db, building, tx.now, saved.with_id(proposal.id))
    db.set_proposal(permit, proposal.id, Proposal { ..saved, answer: :confirmed })
  }

  seen.value.proposals.size
}

fn batch_refusal(proposal: OpenProposal, why: Str, today: time.Date) -> calls.CallError {
  calls.invalid(
    "Nothing was saved, because the tanker for {words.day(proposal.terms.day, today)} {why}."
  )
}

// Whether these are different tankers, each open on these terms, unanswered and with no warning.
spec fn are_ready(db: State, building: Summary, proposals: [OpenProposal]) -> Bool {
  every i in 0..proposals.size {
    db.saved_proposal(building.id, proposals[i].id) is some(open)
      and open.delivered_at is none
      and open.terms == proposals[i].terms
      and open.answer is :awaited
      and (every it in building.schedule.tankers {
        it.proposal.id != proposals[i].id or it.trouble is none
      })
      and every j in 0..i { proposals[j].id != proposals[i].id }
  }
}
