// What a dispatcher is told when a day is refused.
import time
import ../share/limits { max_open }
import ../share/tankers { Tanker }
import ../share/words
import ./proposal_days { Refusal }

pub fn reason_for(refusal: Refusal, today: time.Date) -> Text {
  match refusal {
    :too_many => "A building can have up to {max_open} open tankers."
    :no_second => "This building has no forecast, so it can't have a second tanker."
    :unsound(own) => why_unsound(own, today)
    :harms(other) => {
      harm = match other.trouble {
        some(:too_early) => "with no room"
        some(:too_late) => "until after the tank runs dry"
        else => "with no forecast to go by"
      }

      "That would leave the tanker for {words.day(other.proposal.terms.day, today)} {harm}."
    }
  }
}

fn why_unsound(own: Tanker, today: time.Date) -> Text {
  if own.finds_dry { return "The tank is dry, so choose today or tomorrow." }
  window =
    own.window else return "This building has no forecast, so there's no window to propose in."
  match own.trouble {
    some(:passed) => "{words.day(own.proposal.terms.day, today)} has already passed."
    some(:too_late) =>
      "That's too late. The tank runs dry on {words.day(window.empty_day(), today)}."
    else => "A full load won't fit until {words.day(window.first_day(), today)}."
  }
}
