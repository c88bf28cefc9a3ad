// Gives each of a building's open tankers a window of its own, as though those before it had been
// delivered as expected. It works on a copy of the level, so planned water reaches nothing else.
import time
import ../share/chennai
import ../share/window { Window, is_today_or_tomorrow }
import ./forecast
import ./forecast { Level, Outlook, Rate }
import ./state { Answer, Details, Terms, Volume }
import ./usage { Delivery }

// A proposal whose tanker hasn't come yet.
pub data Offer { key id: Text, terms: Terms, answer: Answer }

// Why a tanker needs another look.
pub type Trouble = passed | other_load | no_forecast | too_early | too_late

// If it `counts`, the later ones allow for its water. It `finds_dry` if the tank is dry now, and
// none before it counts.
pub data Tanker { offer: Offer, window: Window?, counts: Bool, finds_dry: Bool, trouble: Trouble? }

// `next_window` is the one after all of the tankers, and is none if there's no forecast.
pub data Schedule { tankers: List<Tanker>, next_window: Window? }

// When the last of the planned water is gone.
pub fn Schedule.runs_out_at(self) -> Moment? { @next_window?.empty_at }

pub fn Schedule.counted(self) -> Int { @tankers.count(it => it.counts) }

pub fn Schedule.warns_about(self, id: Str) -> Bool {
  @tankers.any(it => it.offer.id == id and it.trouble is not none)
}

pub data Supply { start: Level, daily: Rate }

// A tank as the next tanker would find it. It has no `supply` if there's no forecast.
pub data Tank { size: Volume, load: Volume, supply: Supply?, is_dry: Bool }

pub fn Tank.of(details: Details, outlook: Outlook, is_dry: Bool) -> Tank {
  supply = outlook.forecast().map(it => Supply { start: it.start, daily: Rate(it.usage.daily) })
  Tank { size: details.tank, load: details.load, supply, is_dry }
}

pub fn Tank.schedule(self, offers: [Offer], now: Moment) -> Schedule {
  var tank = self, tankers = List<Tanker>()
  for offer in in_turn(offers) {
    tankers.push(tank.meet(offer, now))
    tank = tank.after(offer, now)
  }

  Schedule { tankers, next_window: tank.window_for(@load) }
}

// The id only settles a tie, and a newer tanker's sorts later.
fn in_turn(offers: [Offer]) -> List<Offer> {
  offers.sorted_by(it => (it.terms.day, it.terms.made_at, it.id[..]))
}

fn Tank.window_for(self, litres: Volume) -> Window? {
  @supply.map(it => forecast.window_from(it.start, it.daily, @size, litres))
}

// Returns when a tanker is expected, or none if it brings no water.
fn Tank.arrival(self, offer: Offer, now: Moment) -> Moment? {
  if offer.answer is :declined(_) or offer.terms.litres > @size { return none }
  midnight = chennai.midnight(offer.terms.day)
  at = max(max(now, midnight), @window_for(offer.terms.litres)?.fits_at else now)
  if at < midnight + 24h { at } else { none }
}

fn Tank.after(self, offer: Offer, now: Moment) -> Tank {
  at = @arrival(offer, now) else return self
  delivery = Delivery { at, litres: offer.terms.litres }
  supply = @supply.map(it => Supply { ..it, start: it.start.filled_by(delivery, it.daily, @size) })
  Tank { ..self, supply, is_dry: false }
}

fn Tank.meet(self, offer: Offer, now: Moment) -> Tanker {
  Tanker {
    offer,
    window: @window_for(@load),
    counts: @arrival(offer, now) is not none,
    finds_dry: @is_dry,
    trouble: @trouble(offer, now),
  }
}

fn Tank.trouble(self, offer: Offer, now: Moment) -> Trouble? {
  (day, today) = (offer.terms.day, chennai.day(now))
  if offer.answer is :declined(_) { return none }
  if day < today { return :passed }
  if offer.terms.litres != @load { return :other_load }
  if @arrival(offer, now) is none { return :too_early }
  if @is_dry and is_today_or_tomorrow(day, today) { return none }
  window = @window_for(@load) else return :no_forecast
  if day > window.last_day() { :too_late } else { none }
}
