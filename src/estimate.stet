// What a building's records say about its tank now. The screens and proposing both start from this.
import ./access { Permit }
import ./forecast { Outlook }
import ./schedule { Tank }
import ./state { State }
import ./usage { History }

pub data Estimate { history: History, outlook: Outlook, tank: Tank }

pub fn Estimate.of(db: State, permit: Permit, now: Moment) -> Estimate {
  details = permit.building.details
  history = db.recent_history(permit)
  outlook = forecast.outlook(history, details.tank, details.load)

  // Being dry is what makes a tanker urgent. A paused building wants none, so it's never dry.
  is_dry = not permit.building.is_paused and outlook.is_dry(history, now)
  tank = Tank.of(details, outlook, is_dry)
  Estimate { history, outlook, tank }
}
