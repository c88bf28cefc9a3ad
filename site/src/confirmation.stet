// The words on a Confirm button, tied to what it sends.
import calls { Seen }
import time
import ../../share/tankers { Batch, ShownProposal }
import ../../share/words

pub type Confirmation {
  pub readonly label: Text,
  pub readonly today: time.Date,
  seen: Seen<ShownProposal>,
}
  claim @label == "Confirm {words.day(@seen.value.proposal.terms.day, @today)}"

// Returns none unless the tanker is waiting for an answer.
pub fn Confirmation.of(seen: Seen<ShownProposal>, today: time.Date) -> Confirmation? {
  claim (result is not none) == (seen.value.proposal.answer == :awaited)
  claim if result is some(made) { made.seen.value == seen.value }

  proposal = seen.value.proposal
  if proposal.answer is not :awaited { return none }
  Confirmation { label: "Confirm {words.day(proposal.terms.day, today)}", today, seen }
}

// app.stet claims that the page confirms nothing but what this and the next `to_send` return.
pub fn Confirmation.to_send(self) -> Seen<ShownProposal> { @seen }

pub type BatchConfirmation { pub readonly label: Text, seen: Seen<Batch> }
  claim @label == "Confirm all {@seen.value.proposals.size}"
    or @label == "Confirm the {@seen.value.proposals.size} with no warning"

// Returns none unless the batch has two or more. `unanswered` counts those with a warning too.
pub fn BatchConfirmation.of(seen: Seen<Batch>, unanswered: Int) -> BatchConfirmation? {
  claim (result is not none) == (seen.value.proposals.size >= 2)
  claim if result is some(made) { made.seen.value == seen.value }

  count = seen.value.proposals.size
  if count < 2 { return none }
  label = if count == unanswered {
    "Confirm all {count}"
  } else {
    "Confirm the {count} with no warning"
  }

  BatchConfirmation { label, seen }
}

pub fn BatchConfirmation.to_send(self) -> Seen<Batch> { @seen }
