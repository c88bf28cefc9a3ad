// The lemma by which "Confirm all" confirms no day that has passed, though it only looks at
// warnings.
part of batches

proof fn no_warning_means_not_passed(db: State, building: Summary, now: Moment, offer: Offer) {
  require building.is_true_to(db, now) and offer.answer is :awaited
  require db.saved_proposal(building.id, offer.id) is some(open)
    and open.delivered_at is none
    and open.offer(offer.id) == offer
  claim building.schedule.warns_about(offer.id) or offer.terms.day >= chennai.day(now)

  prove any it in building.schedule.tankers { it.offer == offer }
}
