// A building as the screens show it, with its forecast worked out.
import time
import server/backend { User }
import ../share/chennai
import ../share/tankers { OpenProposal, Schedule }
import ./access { Permit }
import ./account
import ./estimate { Estimate }
import ./forecast { Outlook }
import ./schedule { Tank, is_schedule_for }
import ./state { Details, State }
import ./usage { History, Reading }

// How a tank stands, with the most urgent first.
pub type Stage = dry | running_low | has_room | no_room | no_forecast | paused

// The building's own window is in `outlook`, and its open tankers are in `schedule`. `water` is the
// estimate for now, to the nearest ten litres. `runs_out_soon` allows for the planned tankers.
// `allowed` is what this user may do.
pub data Summary {
  key id: Text,
  details: Details,
  caretaker_id: Text,
  caretaker: Text,
  today: time.Date,
  last_reading: Reading?,
  outlook: Outlook,
  water: Int?,
  stage: Stage,
  schedule: Schedule,
  runs_out_soon: Bool,
  allowed: List<access.Action>,
}

// Whether the forecast and the tankers here are the ones that the building's saved rows give.
pub spec fn Summary.is_true_to(self, db: State, now: Moment) -> Bool {
  has_saved_details = db.saved_building(@id)?.details == @details
  is_paused = db.saved_building(@id)?.is_paused == true
  has_its_outlook = any history: History {
    db.is_recent_history(@id, history)
      and forecast.is_outlook_for(@outlook, history, @details.tank, @details.load)
      and @last_reading == history.readings.last()
      and (@stage is :dry) == (not is_paused and @outlook.is_dry(history, now))
  }

  figures_agree = if @outlook is :known(found) {
    left = forecast.water_left(found.start.litres, found.start.at, now, found.usage.daily)
    db.has_two_readings(@id) and @water is some(litres) and left - 5 <= litres <= left + 5
  } else {
    @water is none
  }

  // The tankers start from the recorded level, and nothing above depends on them.
  has_its_schedule = any tank: Tank {
    tank.size == @details.tank
      and tank.load == @details.load
      and tank.is_dry == (@stage is :dry)
      and tank.supply?.start == @outlook.forecast()?.start
      and tank.supply.map(it => Int(it.daily)) == @outlook.forecast()?.usage.daily
      and any proposals: List<OpenProposal> {
        db.are_open_proposals(@id, proposals) and is_schedule_for(@schedule, tank, proposals, now)
      }
  }

  has_saved_details
    and has_its_outlook
    and figures_agree
    and has_its_schedule
    and @today == chennai.day(now)
}

pub fn of(db: State, user: User, permit: Permit, now: Moment) -> Summary {
  claim result.id == permit.id
  claim if db.saved_building(permit.id) == permit.building { result.is_true_to(db, now) }

  details = permit.building.details
  Estimate { history, outlook, tank } = Estimate.of(db, permit, now)
  water = outlook.forecast().map(it => it.start.left_at(now, it.usage.daily))
  stage = if permit.building.is_paused { Stage.paused } else { stage_of(tank, outlook, now) }
  schedule = tank.schedule(db.open_proposals(permit), now)
  Summary {
    id: permit.id,
    details,
    caretaker_id: permit.caretaker_id,
    caretaker: account.name_of(db, permit.caretaker_id),
    today: chennai.day(now),
    last_reading: history.readings.last(),
    outlook,
    water: water.map(litres => min(details.tank, (litres + 5) / 10 * 10)),
    stage,
    schedule,
    runs_out_soon: schedule.runs_out_at() is some(at) and at - now <= 168h,
    allowed: access.allowed(user, permit),
  }
}

fn stage_of(tank: Tank, outlook: Outlook, now: Moment) -> Stage {
  if tank.is_dry { return :dry }
  window = outlook.forecast()?.window else return :no_forecast
  if window.empty_at - now <= 48h { return :running_low }
  if now >= window.fits_at { :has_room } else { :no_room }
}
