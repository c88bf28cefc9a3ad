// Gives each of a building's open tankers a window of its own, as though those before it had been
// delivered as expected. It works on a copy of the level, so planned water reaches nothing else.
import ../share/chennai
import ../share/limits { Volume }
import ../share/tankers { Offer, Schedule, Tanker, Terms, Trouble }
import ../share/window { Window, is_today_or_tomorrow }
import ./forecast { Level, Outlook, Rate }
import ./state { Details }
import ./usage { Delivery }

pub data Supply { start: Level, daily: Rate }

// A tank as the next tanker would find it. It has no `supply` if there's no forecast.
pub data Tank { size: Volume, load: Volume, supply: Supply?, is_dry: Bool }

pub fn Tank.of(details: Details, outlook: Outlook, is_dry: Bool) -> Tank {
  supply = outlook.forecast().map(it => Supply { start: it.start, daily: Rate(it.usage.daily) })
  Tank { size: details.tank, load: details.load, supply, is_dry }
}

pub fn Tank.schedule(self, offers: [Offer], now: Moment) -> Schedule {
  claim is_schedule_for(result, self, offers, now)

  ordered = in_turn(offers)
  var tank = self, tankers = List<Tanker>()
  for done, offer in ordered {
    invariant tank == @after_all(ordered[..done], now)
    invariant tankers.map(it => it.offer) == ordered[..done]
    invariant every i in 0..done {
      is_tanker_for(tankers[i], @after_all(ordered[..i], now), now)
    }

    tankers.push(tank.meet(offer, now))
    tank = tank.after(offer, now)
  }

  Schedule { tankers, next_window: tank.window_for(@load) }
}

// The id only settles a tie, and a newer tanker's sorts later.
fn in_turn(offers: [Offer]) -> List<Offer> {
  claim is_permutation(result, offers)
  claim every i in 1..result.size { are_in_turn(result[i - 1].terms, result[i].terms) }

  offers.sorted_by(it => (it.terms.day, it.terms.made_at, it.id[..]))
}

fn Tank.window_for(self, litres: Volume) -> Window? {
  @supply.map(it => forecast.window_from(it.start, it.daily, @size, litres))
}

// Returns when a tanker is expected, or none if it brings no water.
fn Tank.arrival(self, offer: Offer, now: Moment) -> Moment? {
  // It's the first moment at which the tank could take it, if there is one.
  claim if result is some(at) { @can_take(offer, now, at) }
  claim every other: Moment {
    if @can_take(offer, now, other) { result is some(at) and at <= other }
  }

  if offer.answer is :declined(_) or offer.terms.litres > @size { return none }
  midnight = chennai.midnight(offer.terms.day)
  at = max(max(now, midnight), @window_for(offer.terms.litres)?.fits_at else now)
  if at < midnight + 24h { at } else { none }
}

fn Tank.after(self, offer: Offer, now: Moment) -> Tank {
  claim if @arrival(offer, now) is some(at) {
    result.size == @size
      and result.load == @load
      and not result.is_dry
      and match (@supply, result.supply) {
        (some(was), some(filled)) => {
          left = forecast.water_left(was.start.litres, was.start.at, at, was.daily)
          filled.daily == was.daily
            and filled.start.at == at
            and filled.start.litres == left + offer.terms.litres
        }
        (none, none) => true
        else => false
      }
  } else {
    result == self
  }

  at = @arrival(offer, now) else return self
  delivery = Delivery { at, litres: offer.terms.litres }
  supply = @supply.map(it => Supply { ..it, start: it.start.filled_by(delivery, it.daily, @size) })
  Tank { ..self, supply, is_dry: false }
}

fn Tank.meet(self, offer: Offer, now: Moment) -> Tanker {
  claim result.offer == offer and is_tanker_for(result, self, now)

  Tanker {
    offer,
    window: @window_for(@load),
    counts: @arrival(offer, now) is not none,
    finds_dry: @is_dry,
    trouble: @trouble(offer, now),
  }
}

fn Tank.trouble(self, offer: Offer, now: Moment) -> Trouble? {
  (day, today) = (offer.terms.day, chennai.day(now))
  if offer.answer is :declined(_) { return none }
  if day < today { return :passed }
  if offer.terms.litres != @load { return :other_load }
  if @arrival(offer, now) is none { return :too_early }
  if @is_dry and is_today_or_tomorrow(day, today) { return none }
  window = @window_for(@load) else return :no_forecast
  if day > window.last_day() { :too_late } else { none }
}

// ## What the claims mean by a schedule
// These share only `arrival` and `after` with the code above, whose own claims say what they give.

// Whether it has just these offers, in turn, each against the tank that those before it leave.
pub spec fn is_schedule_for(given: Schedule, tank: Tank, offers: [Offer], now: Moment) -> Bool {
  ordered = given.tankers.map(it => it.offer)
  is_permutation(ordered, offers)
    and (every i in 1..ordered.size { are_in_turn(ordered[i - 1].terms, ordered[i].terms) })
    and (every i in 0..ordered.size {
      is_tanker_for(given.tankers[i], tank.after_all(ordered[..i], now), now)
    })
    and tank.after_all(ordered, now).has_window(given.next_window)
}

spec fn are_in_turn(first: Terms, second: Terms) -> Bool {
  first.day < second.day or (first.day == second.day and first.made_at <= second.made_at)
}

spec fn Tank.after_all(self, offers: [Offer], now: Moment) -> Tank {
  last = offers.last() else return self
  @after_all(offers[..offers.size - 1], now).after(last, now)
}

// `start` is the previous tanker, or else the last reading or delivery.
spec fn Tank.can_take(self, offer: Offer, now: Moment, at: Moment) -> Bool {
  midnight = offer.terms.day.start_of_day() - 5h - 30m
  has_room = if @supply is some(Supply { start, daily }) {
    start.at <= at
      and forecast.water_left(start.litres, start.at, at, daily) + offer.terms.litres <= @size
  } else {
    offer.terms.litres <= @size
  }

  offer.answer is not :declined(_) and now <= at and midnight <= at < midnight + 24h and has_room
}

spec fn Tank.has_window(self, given: Window?) -> Bool {
  Supply { start, daily } = @supply else return given is none
  excess = max(0, start.litres + @load - @size)
  given is some(window)
    and window.fits_at.micros() == forecast.used_up_at(excess, start.at, daily)
    and window.empty_at.micros() == forecast.used_up_at(start.litres, start.at, daily)
}

spec fn is_tanker_for(given: Tanker, tank: Tank, now: Moment) -> Bool {
  (day, today) = (given.offer.terms.day, chennai.day_number_of(now))
  is_urgent = tank.is_dry and day.day_number() <= today + 1
  is_sound = day.day_number() >= today
    and given.offer.terms.litres == tank.load
    and given.counts
    and (is_urgent or given.window?.has(day) == true)

  tank.has_window(given.window)
    and given.counts == (tank.arrival(given.offer, now) is not none)
    and given.finds_dry == tank.is_dry
    and (given.trouble is none) == (is_sound or given.offer.answer is :declined(_))
}

// The harm to rule out is a tanker that's sent with no warning, and overflows the tank.
pub proof fn no_warning_means_room(tank: Tank, offers: [Offer], now: Moment, i: Int) {
  spec tankers = tank.schedule(offers, now).tankers
  claim if tankers.get(i) is some(it)
      and it.trouble is none
      and it.offer.answer is not :declined(_) {
    any at: Moment {
      tank.after_all(tankers.map(other => other.offer)[..i], now).can_take(it.offer, now, at)
    }
  }
}

// Nor may asking for room rule out any day of a window, short of the calendar's last year.
pub proof fn every_day_of_a_window_has_room(tank: Tank, offer: Offer, window: Window, now: Moment) {
  require tank.has_window(window) and offer.terms.litres == tank.load and tank.load <= tank.size
  require offer.answer is not :declined(_) and offer.terms.day.year < 9999

  claim if window.has(offer.terms.day) and offer.terms.day >= chennai.day(now) {
    tank.arrival(offer, now) is not none
  }
}
