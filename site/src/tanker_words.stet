// How a building's tankers are named and timed, on every screen.
import ../../share/tankers { OpenProposal, Tanker }
import ../../share/words
import ../../src/summary { Summary }

// Gives text such as " (2 of 3)" if other tankers are coming on its day.
pub fn turn_of(building: Summary, proposal: OpenProposal) -> Text {
  that_day = building.schedule.stops_on(proposal.terms.day)
  position = that_day.find_where(it => it.proposal.id == proposal.id) else return ""
  if that_day.size == 1 { "" } else { " ({position + 1}\u{a0}of\u{a0}{that_day.size})" }
}

pub fn name_of(building: Summary, proposal: OpenProposal) -> Text {
  "{words.day(proposal.terms.day, building.today)}{turn_of(building, proposal)}"
}

// Says which tanker a button is for, if there's any doubt.
pub fn label_for(action: Str, building: Summary, proposal: OpenProposal) -> Text {
  if building.schedule.tankers.size == 1 {
    action
  } else {
    "{action}, {name_of(building, proposal)}"
  }
}

// When the water runs out with the planned tankers. If it's going to do so before one of them
// comes, that's given first, or the building would seem to have water all along.
pub fn runs_out(building: Summary) -> Text? {
  if building.schedule.tankers.is_empty() { return none }
  end = words.moment(try building.schedule.runs_out_at(), building.today)
  gap = building.schedule.tankers.filter_map(dry_spell_before).first() else return end
  "{words.moment(gap, building.today)}, and again on {end}"
}

fn dry_spell_before(tanker: Tanker) -> Moment? {
  window = try tanker.window
  is_late = window.empty_day() < tanker.proposal.terms.day
  if is_late and tanker.counts and not tanker.finds_dry { window.empty_at } else { none }
}
