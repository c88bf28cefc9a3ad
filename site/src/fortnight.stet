// A strip of the next 14 days, which shows a building's window and its tanker.
import icons { Icon }
import time
import ../../share/chennai
import ../../share/window { Window }
import ../../share/words
import ../../src/summary { Summary }
import ./tankers { stops_on }

table DayKind | label: Str {
  full        | "No room yet"
  fits        | "A load fits"
  dry         | "Dry without a tanker"
}

fn kind_of(day: time.Date, window: Window) -> DayKind {
  if window.has(day) { :fits } else if day < window.first_day() { :full } else { :dry }
}

pub view Fortnight(building: Summary) {
  if building.stage is :paused {
    <small class="muted">"Wants no tankers for now"</small>
  } else if building.window is some(window) {
    <div
      class="fortnight"
      role="img"
      aria-label="Window from {words.day(window.first_day(), building.today)} to {words.day(window.last_day(), building.today)}"
    >
      for day in chennai.days_from(building.today, 14) key day {
        kind = kind_of(day, window)
        <span class="day-{kind.name}" data-tip="{words.day(day, building.today)}: {kind.label}">
          coming = stops_on(building, day)
          if not coming.is_empty() {
            <Lorry is_confirmed={coming.all(it => it.offer.answer is :confirmed)}/>
          } else {
            "{day.day}"
          }
        </span>
      }
    </div>
  } else {
    <small class="muted">"Waiting for more readings"</small>
  }
}

view Lorry(is_confirmed: Bool) {
  <b class.confirmed={is_confirmed}><Icon name={icons.truck}/></b>
}

pub view FortnightKey() {
  <ul class="key wide-only">
    for kind in DayKind.all { <li><span class="day-{kind.name}"></span>{kind.label}</li> }
    <li><span><Lorry is_confirmed={false}/></span>"Proposed"</li>
    <li><span><Lorry is_confirmed={true}/></span>"Confirmed"</li>
  </ul>
}
