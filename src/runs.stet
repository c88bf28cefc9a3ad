// The tankers that are planned, day by day.
import time
import unicode
import server/backend { Now, Staff, User }
import ../share/chennai
import ./access
import ./schedule { Offer }
import ./state { State }
import ./summary
import ./summary { Summary }

pub data Stop { building: Summary, offer: Offer }

pub data Run { key day: time.Date, today: time.Date, stops: List<Stop> }

// A day that has passed stays here until its tankers are recorded, moved or withdrawn. A day's
// stops are in order of area, so that neighbours are together.
export query planned(staff: Staff, db: State, now: Now) -> List<Run> {
  user = User.of_staff(staff)
  stops = access.visible_buildings(db, user)
    .filter_map(permit => stop_at(summary.of(db, user, permit, now)))

  var by_day = Map<time.Date, List<Stop>>()
  for stop in stops.sorted_by(
    it => (it.offer.terms.day, unicode.name_key(it.building.details.area))
  ) {
    by_day.get_or_insert(stop.offer.terms.day, []).push(stop)
  }

  by_day.map((day, days_stops) => Run { day, today: chennai.day(now), stops: days_stops })
}

fn stop_at(building: Summary) -> Stop? {
  offer = try building.plan.offer
  if offer.answer is :declined(_) { none } else { Stop { building, offer } }
}
