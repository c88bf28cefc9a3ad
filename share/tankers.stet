// A building's tankers, as both the server and the page have them. One tanker takes five forms:
// - `Proposal`, in src/state.stet, is its saved row, open or closed. It stays on the server.
// - `OpenProposal` is what people decide on: an open row's id, terms and answer.
// - `Tanker` is what the screens draw. It adds what the forecast says, which moves with the clock.
// - `ShownProposal` is what the page sends back to confirm, decline or withdraw it.
// - `PickedProposal` is what a delivery's form sends to close it.
import time
import ./limits { Volume }
import ./window { Window, is_today_or_tomorrow }

// ## What's saved

// `made_at` tells a proposal from an earlier one for the same day.
pub data Terms { day: time.Date, litres: Volume, made_at: Moment }

pub type Reason = Text where it.char_count() <= 200, "Keep it to 200 characters."

pub type Answer = awaited | confirmed | declined(reason: Reason)

// ## What the page is sent

// A proposal whose tanker hasn't come yet.
pub data OpenProposal { key id: Text, terms: Terms, answer: Answer }

// Why a tanker needs another look.
pub type Trouble = passed | other_load | no_forecast | too_early | too_late

// If it `counts`, the later ones allow for its water. It `finds_dry` if the tank is dry now, and
// none before it counts.
pub data Tanker {
  proposal: OpenProposal,
  window: Window?,
  counts: Bool,
  finds_dry: Bool,
  trouble: Trouble?,
}

// A declined tanker isn't coming, so it's left off the run sheet and the strip of days.
pub fn Tanker.is_stop(self) -> Bool { @proposal.answer is not :declined(_) }

// When it should come on its day. It's none if any hour will do, or if none will.
pub fn Tanker.best_hours(self, today: time.Date) -> Text? {
  day = @proposal.terms.day
  if @finds_dry and is_today_or_tomorrow(day, today) { return "as early as possible" }
  @window?.hours_on(day)
}

// `next_window` is the one after all of the tankers, and is none if there's no forecast.
pub data Schedule { tankers: List<Tanker>, next_window: Window? }

// When the last of the planned water is gone.
pub fn Schedule.runs_out_at(self) -> Moment? { @next_window?.empty_at }

pub fn Schedule.proposals(self) -> List<OpenProposal> { @tankers.map(it => it.proposal) }

pub fn Schedule.counted(self) -> Int { @tankers.count(it => it.counts) }

pub fn Schedule.warns_about(self, id: Str) -> Bool {
  @tankers.any(it => it.proposal.id == id and it.trouble is not none)
}

pub fn Schedule.stops(self) -> List<Tanker> { @tankers.filter(it => it.is_stop()) }

pub fn Schedule.stops_on(self, day: time.Date) -> List<Tanker> {
  @tankers.filter(it => it.proposal.terms.day == day and it.is_stop())
}

// ## What the page sends back

// All that adding or moving a tanker depends on. The page sends back the one that it showed, and is
// refused if any of it has changed since.
pub data Plan { building_id: Text, load: Int, proposals: List<OpenProposal> }

// The proposals may be given in any order.
pub fn Plan.of(building_id: Str, load: Int, proposals: [OpenProposal]) -> Plan {
  Plan { building_id, load, proposals: proposals.sorted_by(it => it.id[..]) }
}

// All that an answer or a withdrawal depends on. The building's other tankers make no difference.
pub data ShownProposal { building_id: Text, load: Int, proposal: OpenProposal }

// The tankers that a "Confirm all" button stands for. A new load gives each of them a warning.
pub data Batch { building_id: Text, proposals: List<OpenProposal> }

// The open tanker that a delivery was, with the day that the form showed for it.
pub data PickedProposal { id: Text, day: time.Date }
