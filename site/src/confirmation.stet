// The words on a Confirm button, tied to what it sends.
import calls { Seen }
import time
import ../../share/tankers { Batch, Question }
import ../../share/words

pub type Confirmation {
  pub readonly label: Text,
  pub readonly today: time.Date,
  seen: Seen<Question>,
}
  claim @label == "Confirm {words.day(@seen.value.offer.terms.day, @today)}"

// Returns none unless the tanker is waiting for an answer.
pub fn Confirmation.of(seen: Seen<Question>, today: time.Date) -> Confirmation? {
  claim (result is not none) == (seen.value.offer.answer == :awaited)
  claim if result is some(made) { made.seen.value == seen.value }

  offer = seen.value.offer
  if offer.answer is not :awaited { return none }
  Confirmation { label: "Confirm {words.day(offer.terms.day, today)}", today, seen }
}

// app.stet claims that the page confirms nothing but what this and the next `to_send` return.
pub fn Confirmation.to_send(self) -> Seen<Question> { @seen }

pub type BatchConfirmation { pub readonly label: Text, seen: Seen<Batch> }
  claim @label == "Confirm all {@seen.value.offers.size}"
    or @label == "Confirm the {@seen.value.offers.size} with no warning"

// Returns none unless the batch has two or more. `unanswered` counts those with a warning too.
pub fn BatchConfirmation.of(seen: Seen<Batch>, unanswered: Int) -> BatchConfirmation? {
  claim (result is not none) == (seen.value.offers.size >= 2)
  claim if result is some(made) { made.seen.value == seen.value }

  count = seen.value.offers.size
  if count < 2 { return none }
  label = if count == unanswered {
    "Confirm all {count}"
  } else {
    "Confirm the {count} with no warning"
  }

  BatchConfirmation { label, seen }
}

pub fn BatchConfirmation.to_send(self) -> Seen<Batch> { @seen }
