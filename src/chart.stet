// The points for a drawing of a tank's level, from its recent readings to the day that it's empty.
import server/backend { Now, User }
import ./access
import ./forecast
import ./forecast { Level }
import ./state { State }
import ./usage { Delivery, History, Litres, Reading, Span, ms_a_day }

// `measured` runs through the readings and ticks, and `projected` goes on from the last one.
pub data Chart { now: Moment, history: History, measured: List<Level>, projected: List<Level> }

export query points(user: User, db: State, now: Now, id: Text) -> Chart {
  permit = access.permit(db, user, id, :see)
  details = permit.building.details
  history = db.recent_history(permit)
  Chart {
    now: now.round_down(10m),  // An exact time would have the chart sent again every two seconds.
    history,
    measured: history.spans().flat_map(span => across(span, history.deliveries, details.tank)),
    projected: projected(history, details.tank, details.load),
  }
}

// Between two readings, the level is taken to fall at that span's own rate. It has none if the tank
// was empty throughout.
fn across(span: Span, deliveries: [Delivery], tank: Litres) -> List<Level> {
  daily = if span.ms() == 0 { 0 } else { max(0, span.used) * ms_a_day / span.ms() }
  within = deliveries.filter(it => it.is_between(span.start, span.end))
  var levels = steps(span.start, within, daily, tank)
  levels.push(Level.of_reading(span.end, tank))
  levels
}

fn projected(history: History, tank: Litres, load: Litres) -> List<Level> {
  proved require history.has_no_long_gap()

  found = forecast.outlook(history, tank, load).forecast() else return []
  last = history.readings_with_ticks().last() else return []
  var levels =
    steps(last, history.deliveries.filter(it => not last.includes(it)), found.usage.daily, tank)
  levels.push(Level { at: found.window.empty_at, litres: 0 })
  levels
}

// Returns the reading, and then the level on each side of each delivery.
fn steps(reading: Reading, deliveries: [Delivery], daily: Int, tank: Litres) -> List<Level> {
  var level = Level.of_reading(reading, tank)
  var levels: List<Level> = [level]
  for delivery in deliveries {
    if forecast.Rate.of(daily) is some(rate) and level.empty_at(rate) < delivery.at {
      levels.push(Level { at: level.empty_at(rate), litres: 0 })
    }

    levels.push(Level { at: delivery.at, litres: level.left_at(delivery.at, daily) })
    level = level.filled_by(delivery, daily, tank)
    levels.push(level)
  }

  levels
}
