// A building's readings and deliveries in one list, and the checks that the two have in common.
import calls
import time
import server/backend { User }
import ../share/chennai
import ../share/words
import ./access
import ./access { Permit }
import ./account
import ./state { State }

pub type Kind = reading | delivery

pub data Line {
  building_id: Text,
  kind: Kind,
  at: Moment,
  litres: Int,
  author: Text,
  was_dry: Bool = false,
}

// A date and a time in Chennai, as someone types them.
pub data When { day: time.Date, clock: time.TimeOfDay }

// Gives the newest first. A reading counts as later than a delivery at the same moment.
export query lines(user: User, db: State, id: Text) -> List<Line> {
  permit = access.permit(db, user, id, :see)
  readings = db.all_readings(permit).map(((at, entry)) => line(db, permit, :reading, at, entry))
  deliveries =
    db.all_deliveries(permit).map(((at, entry)) => line(db, permit, :delivery, at, entry))
  (deliveries + readings).sorted_by(it => it.at).reversed()
}

pub fn line(db: State, permit: Permit, kind: Kind, at: Moment, entry: state.Entry) -> Line {
  author = account.name_of(db, entry.author_id)
  Line { building_id: permit.id, kind, at, litres: entry.litres, author, was_dry: entry.was_dry }
}

// With no time given, it happened just now, by the server's clock.
pub fn past_moment(when: When?, now: Moment) -> Moment {
  claim if succeeds { result <= now and result == moment_meant(when, now) }

  typed = when else return now
  at = chennai.moment(typed.day, typed.clock)
  if at > now {
    fail calls.invalid(
      "That's in the future. In Chennai it's now {words.moment(now, chennai.day(now))}."
    )
  }

  if now - at > 24h * 365 {
    fail calls.invalid("That's over a year ago. Check the date.")
  }

  at
}

pub spec fn moment_meant(when: When?, now: Moment) -> Moment {
  if when is some(typed) { typed.day.at(typed.clock) - 5h - 30m } else { now }
}

pub fn check_fits(permit: Permit, litres: Int) {
  tank = permit.building.details.tank
  if litres > tank {
    fail calls.invalid("The tank only holds {words.litres(tank)}.", field: "litres")
  }
}
