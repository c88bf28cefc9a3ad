// The words on a Confirm button, tied to what it sends.
import calls { Seen }
import ../../share/words
import ../../src/proposals { Plan }

pub type Confirmation { pub readonly label: Text, seen: Seen<Plan> }
  claim @seen.value.offer is some(offer) and @label == "Confirm {words.day(offer.terms.day)}"

// Returns none unless the plan is waiting for an answer.
pub fn Confirmation.of(seen: Seen<Plan>) -> Confirmation? {
  claim (result is not none) == (seen.value.offer?.answer == :awaited)
  claim if result is some(made) { made.seen.value == seen.value }

  offer = try seen.value.offer
  if offer.answer is not :awaited { return none }
  Confirmation { label: "Confirm {words.day(offer.terms.day)}", seen }
}

// app.stet claims that the page confirms nothing else.
pub fn Confirmation.to_send(self) -> Seen<Plan> { @seen }
