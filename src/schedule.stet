// Gives each of a building's open tankers a window of its own, as though those before it had been
// delivered as expected. It works on a copy of the level, so planned water reaches nothing else.
import ../share/chennai
import ../share/limits { Volume }
import ../share/tankers { OpenProposal, Schedule, Tanker, Terms, Trouble }
import ../share/window { Window, is_today_or_tomorrow }
import ./forecast { Level, Outlook, Rate }
import ./state { Details }
import ./usage { Delivery }

pub data Supply { start: Level, daily: Rate }

// A tank as the next tanker would find it. It has no `supply` if there's no forecast.
pub data Tank { size: Volume, load: Volume, supply: Supply?, is_dry: Bool }

pub fn Tank.of(details: Details, outlook: Outlook, is_dry: Bool) -> Tank {
  supply = outlook.forecast().map(it => Supply { start: it.start, daily: Rate(it.usage.daily) })
  Tank { size: details.tank, load: details.load, supply, is_dry }
}

pub fn Tank.schedule(self, proposals: [OpenProposal], now: Moment) -> Schedule {
  claim is_schedule_for(result, self, proposals, now)
  claim result.tankers.size == proposals.size

  ordered = in_turn(proposals)
  var tank = self, tankers = List<Tanker>()
  for done, proposal in ordered {
    invariant tank == @after_all(ordered[..done], now)
    invariant tankers.map(it => it.proposal) == ordered[..done]
    invariant every i in 0..done {
      is_tanker_for(tankers[i], @after_all(ordered[..i], now), now)
    }

    tankers.push(tank.meet(proposal, now))
    tank = tank.after(proposal, now)
  }

  Schedule { tankers, next_window: tank.window_for(@load) }
}

// The id only settles a tie, and a newer tanker's sorts later.
fn in_turn(proposals: [OpenProposal]) -> List<OpenProposal> {
  claim is_permutation(result, proposals)
  claim every i in 1..result.size { are_in_turn(result[i - 1].terms, result[i].terms) }

  proposals.sorted_by(it => (it.terms.day, it.terms.made_at, it.id[..]))
}

fn Tank.window_for(self, litres: Volume) -> Window? {
  @supply.map(it => forecast.window_from(it.start, it.daily, @size, litres))
}

// Returns when a tanker is expected, or none if it brings no water.
fn Tank.arrival(self, proposal: OpenProposal, now: Moment) -> Moment? {
  // It's the first moment at which the tank could take it, if there is one.
  claim if result is some(at) { @can_take(proposal, now, at) }
  claim every other: Moment {
    if @can_take(proposal, now, other) { result is some(at) and at <= other }
  }

  if proposal.answer is :declined(_) or proposal.terms.litres > @size { return none }
  midnight = chennai.midnight(proposal.terms.day)
  at = max(max(now, midnight), @window_for(proposal.terms.litres)?.fits_at else now)
  if at < midnight + 24h { at } else { none }
}

fn Tank.after(self, proposal: OpenProposal, now: Moment) -> Tank {
  claim if @arrival(proposal, now) is some(at) {
    result.size == @size
      and result.load == @load
      and not result.is_dry
      and match (@supply, result.supply) {
        (some(was), some(filled)) => {
          left = forecast.water_left(was.start.litres, was.start.at, at, was.daily)
          filled.daily == was.daily
            and filled.start.at == at
            and filled.start.litres == left + proposal.terms.litres
        }
        (none, none) => true
        else => false
      }
  } else {
    result == self
  }

  at = @arrival(proposal, now) else return self
  delivery = Delivery { at, litres: proposal.terms.litres }
  supply = @supply.map(it => Supply { ..it, start: it.start.filled_by(delivery, it.daily, @size) })
  Tank { ..self, supply, is_dry: false }
}

fn Tank.meet(self, proposal: OpenProposal, now: Moment) -> Tanker {
  claim result.proposal == proposal and is_tanker_for(result, self, now)

  Tanker {
    proposal,
    window: @window_for(@load),
    counts: @arrival(proposal, now) is not none,
    finds_dry: @is_dry,
    trouble: @trouble(proposal, now),
  }
}

fn Tank.trouble(self, proposal: OpenProposal, now: Moment) -> Trouble? {
  (day, today) = (proposal.terms.day, chennai.day(now))
  if proposal.answer is :declined(_) { return none }
  if day < today { return :passed }
  if proposal.terms.litres != @load { return :other_load }
  if @arrival(proposal, now) is none { return :too_early }
  if @is_dry and is_today_or_tomorrow(day, today) { return none }
  window = @window_for(@load) else return :no_forecast
  if day > window.last_day() { :too_late } else { none }
}

// ## What the claims mean by a schedule
// These share only `arrival` and `after` with the code above, whose own claims say what they give.

// Whether it has just these proposals, in turn, each against the tank that those before it leave.
pub spec fn is_schedule_for(
  given: Schedule,
  tank: Tank,
  proposals: [OpenProposal],
  now: Moment,
) -> Bool {
  ordered = given.tankers.map(it => it.proposal)
  is_permutation(ordered, proposals)
    and (every i in 1..ordered.size { are_in_turn(ordered[i - 1].terms, ordered[i].terms) })
    and (every i in 0..ordered.size {
      is_tanker_for(given.tankers[i], tank.after_all(ordered[..i], now), now)
    })
    and tank.after_all(ordered, now).has_window(given.next_window)
}

spec fn are_in_turn(first: Terms, second: Terms) -> Bool {
  first.day < second.day or (first.day == second.day and first.made_at <= second.made_at)
}

spec fn Tank.after_all(self, proposals: [OpenProposal], now: Moment) -> Tank {
  last = proposals.last() else return self
  @after_all(proposals[..proposals.size - 1], now).after(last, now)
}

// `start` is the previous tanker, or else the last reading or delivery.
spec fn Tank.can_take(self, proposal: OpenProposal, now: Moment, at: Moment) -> Bool {
  midnight = proposal.terms.day.start_of_day() - 5h - 30m
  has_room = if @supply is some(Supply { start, daily }) {
    start.at <= at
      and forecast.water_left(start.litres, start.at, at, daily) + proposal.terms.litres <= @size
  } else {
    proposal.terms.litres <= @size
  }

  proposal.answer is not :declined(_) and now <= at and midnight <= at < midnight + 24h and has_room
}

spec fn Tank.has_window(self, given: Window?) -> Bool {
  Supply { start, daily } = @supply else return given is none
  excess = max(0, start.litres + @load - @size)
  given is some(window)
    and window.fits_at.micros() == forecast.used_up_at(excess, start.at, daily)
    and window.empty_at.micros() == forecast.used_up_at(start.litres, start.at, daily)
}

spec fn is_tanker_for(given: Tanker, tank: Tank, now: Moment) -> Bool {
  (day, today) = (given.proposal.terms.day, chennai.day_number_of(now))
  is_urgent = tank.is_dry and day.day_number() <= today + 1
  is_sound = day.day_number() >= today
    and given.proposal.terms.litres == tank.load
    and given.counts
    and (is_urgent or given.window?.has(day) == true)

  tank.has_window(given.window)
    and given.counts == (tank.arrival(given.proposal, now) is not none)
    and given.finds_dry == tank.is_dry
    and (given.trouble is none) == (is_sound or given.proposal.answer is :declined(_))
}

// The harm to rule out is a tanker that's sent with no warning, and overflows the tank.
pub proof fn no_warning_means_room(tank: Tank, proposals: [OpenProposal], now: Moment, i: Int) {
  spec tankers = tank.schedule(proposals, now).tankers
  claim if tankers.get(i) is some(it)
      and it.trouble is none
      and it.proposal.answer is not :declined(_) {
    any at: Moment {
      tank.after_all(tankers.map(other => other.proposal)[..i], now).can_take(it.proposal, now, at)
    }
  }
}

// Nor may asking for room rule out any day of a window, short of the calendar's last year.
pub proof fn every_day_of_a_window_has_room(
  tank: Tank,
  proposal: OpenProposal,
  window: Window,
  now: Moment,
) {
  require tank.has_window(window) and proposal.terms.litres == tank.load and tank.load <= tank.size
  require proposal.answer is not :declined(_) and proposal.terms.day.year < 9999

  claim if window.has(proposal.terms.day) and proposal.terms.day >= chennai.day(now) {
    tank.arrival(proposal, now) is not none
  }
}
