// Decides which days a tanker can be proposed for, given the building's others.
import time
import ../share/chennai
import ../share/limits { max_open }
import ../share/tankers { OpenProposal, Schedule, Tanker, Terms }
import ./schedule { Tank }

const days_offered = 28

// A tanker is `unsound` if it would have a warning itself, and `harms` one that it would give one.
pub type Refusal = too_many | no_second | unsound(Tanker) | harms(Tanker)

// Judges a change in which the tanker with this id is added or moved.
pub fn refusal(before: Schedule, after: Schedule, id: Str) -> Refusal? {
  spec is_extra = after.tankers.size > before.tankers.size
  spec counted = after.tankers.count(it => it.counts)
  spec is_second = counted >= 2 and counted > before.tankers.count(it => it.counts)
  spec has_no_new_warning = every tanker in after.tankers {
    tanker.trouble is none
      or (tanker.proposal.id != id and any was in before.tankers {
        was.proposal.id == tanker.proposal.id and was.trouble is not none
      })
  }

  claim (result is none)
    == (has_no_new_warning
      and not (is_extra and after.tankers.size > 30)
      and not (is_second and after.next_window is none))

  if after.tankers.size > max(max_open, before.tankers.size) { return :too_many }
  if after.next_window is none and after.counted() > max(1, before.counted()) { return :no_second }

  warned = after.tankers.filter(it => it.trouble is not none)
  if warned.first_where(it => it.proposal.id == id) is some(own) { return :unsound(own) }
  :harms(try warned.first_where(it => not before.warns_about(it.proposal.id)))
}

pub data DayOnOffer { key day: time.Date, best_hours: Text? }

// Returns the first days that would be accepted for the tanker with `moved_id`, or for another one.
pub fn on_offer(
  tank: Tank,
  proposals: [OpenProposal],
  moved_id: Text?,
  now: Moment,
) -> List<DayOnOffer> {
  id = moved_id else id_after(proposals)
  today = chennai.day(now)
  before = tank.schedule(proposals, now)
  others = proposals.filter(it => it.id != id)
  var found = List<DayOnOffer>()
  for day in days_to_try(tank.schedule(others, now), today) {
    tried = OpenProposal {
      id,
      terms: Terms { day, litres: tank.load, made_at: now },
      answer: :awaited,
    }

    after = tank.schedule((copy others) + [tried], now)
    if refusal(before, after, id) is not none { continue }
    own = after.tankers.first_where(it => it.proposal.id == id) else panic("it was just scheduled")
    found.push(DayOnOffer { day, best_hours: own.best_hours(today) })
    if found.size == days_offered { break }
  }

  found
}

// A tanker only gets its id when it's saved. Like that id, this one sorts after the others.
fn id_after(proposals: [OpenProposal]) -> Text { "{proposals.map(it => it.id[..]).max() else ""}+" }

// A window can be centuries long, so this takes just the start of the one after each tanker. That
// misses nothing. From a window's second day until the next tanker, a load leaves the same water
// whichever day it comes, so those days are all accepted or all refused.
fn days_to_try(others: Schedule, today: time.Date) -> List<time.Date> {
  var days = Set<time.Date>(), earliest = today
  for i in 0..=others.tankers.size {
    next = others.tankers.get(i)
    window = if next is some(tanker) { tanker.window } else { others.next_window }
    first = max(earliest, window?.first_day() else today)
    for day in chennai.days_from(first, days_offered + 1) { days.add(day) }
    earliest = max(today, next?.proposal.terms.day else today)
  }

  days.keys().sorted()
}
