// The words on a Confirm button, tied to what it sends.
import calls { Seen }
import time
import ../../share/words
import ../../src/proposals { Question }

pub type Confirmation {
  pub readonly label: Text,
  pub readonly today: time.Date,
  seen: Seen<Question>,
}
  claim @label == "Confirm {words.day(@seen.value.offer.terms.day, @today)}"

// Returns none unless the tanker is waiting for an answer.
pub fn Confirmation.of(seen: Seen<Question>, today: time.Date) -> Confirmation? {
  claim (result is not none) == (seen.value.offer.answer == :awaited)
  claim if result is some(made) { made.seen.value == seen.value }

  offer = seen.value.offer
  if offer.answer is not :awaited { return none }
  Confirmation { label: "Confirm {words.day(offer.terms.day, today)}", today, seen }
}

// app.stet claims that the page confirms nothing else.
pub fn Confirmation.to_send(self) -> Seen<Question> { @seen }
