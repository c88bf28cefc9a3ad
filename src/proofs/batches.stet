// The lemma by which "Confirm all" confirms no day that has passed, though it only looks at
// warnings.
part of batches

proof fn no_warning_means_not_passed(
  db: State,
  building: Summary,
  now: Moment,
  proposal: OpenProposal,
) {
  require building.is_true_to(db, now) and proposal.answer is :awaited
  require db.saved_proposal(building.id, proposal.id) is some(open)
    and open.delivered_at is none
    and open.with_id(proposal.id) == proposal
  claim building.schedule.warns_about(proposal.id) or proposal.terms.day >= chennai.day(now)

  prove any it in building.schedule.tankers { it.proposal == proposal }
}
