// The small pieces that say how a building's tank stands.
import time
import ../../share/chennai
import ../../share/window { Window }
import ../../share/words
import ../../src/forecast { Outlook }
import ../../src/summary { Stage, Summary }

// The building's own window, which counts no planned water.
pub fn window_of(building: Summary) -> Window? {
  if building.outlook is :known(forecast) { forecast.window } else { none }
}

pub table stage_name(stage: Stage) -> Str {
  :dry         => "Dry"
  :running_low => "Running low"
  :has_room    => "Room for a load"
  :no_room     => "No room yet"
  :no_forecast => "No forecast"
  :paused      => "Paused"
}

table stage_tone(stage: Stage) -> Literal {
  :dry                    => "danger"
  :running_low            => "warning"
  :has_room               => "success"
  :no_room                => "primary"
  :no_forecast or :paused => "muted"
}

pub view StageBadge(stage: Stage) {
  <span class="badge stage {stage_tone(stage)}">{stage_name(stage)}</span>
}

// Draws the tank from the side. A full load fits once the water is below the dashed line.
view Gauge(building: Summary) {
  live tank = building.details.tank
  live percent = (building.water else building.last_reading?.litres else 0) * 100 / @tank

  <div class="gauge" class.unsure={building.water is none} aria-hidden="true">
    <div class="water" style.height="{min(@percent, 100)}%"></div>
    <div class="room" style.height="{building.details.load * 100 / @tank}%">"1 load"</div>
  </div>
}

// The gauge, beside the forecast's figures or the reason that there are none.
pub view Forecast(building: Summary) {
  <div class="forecast">
    <Gauge building={building}/>
    <div class="figures">
      if building.outlook is :known(forecast) and building.water is some(water) {
        <dl>
          <Figure label="Water now" value={words.litres(water)} note="estimated"/>
          <Figure
            label="Daily use"
            value={words.litres(forecast.usage.daily)}
            note="over {words.length(forecast.usage.length)}"
          />
          if forecast.window.first_day() < building.today {
            <Figure label="A full load fits" value="Now" note="there's room already"/>
          } else {
            <DayFigure
              label="A full load fits from"
              at={forecast.window.fits_at}
              today={building.today}
            />
          }
          <DayFigure label="Empty on" at={forecast.window.empty_at} today={building.today}/>
        </dl>
      } else {
        <p class="no-forecast">
          {why_no_forecast(building.outlook, building.last_reading is not none)}
        </p>
      }
      <LastReading building={building}/>
    </div>
  </div>
}

view Figure(label: Str, value: Str, note: Str) {
  <div><dt>{label}</dt><dd class="figure">{value}</dd><dd class="note">{note}</dd></div>
}

view DayFigure(label: Str, at: Moment, today: time.Date) {
  live day = chennai.day(at)

  <Figure
    label={label}
    value={words.day(@day, today)}
    note="{words.from_today(@day, today)}, about {words.clock(at)}"
  />
}

table why_no_forecast(outlook: Outlook, has_reading: Bool) -> Str {
  :too_little_time | _     => "No forecast yet. It takes two readings with at least 12 hours of water between them, and any delivery in that time recorded."
  :no_use          | _     => "No forecast yet, because the readings show no water being used."
  _                | true  => "One reading isn't enough for a forecast. It takes a second, a day or so later. A reading from before a gap of over 45 days doesn't count."
  _                | false => "No readings yet. A forecast takes two, a day or so apart."
}

view LastReading(building: Summary) {
  if building.last_reading is some(reading) {
    day = chennai.day(reading.at)
    is_old = time.days_between(day, building.today) >= 7
    <p class="last-reading" class.warning={is_old} class.muted={not is_old}>
      "Last read {words.from_today(day, building.today)}: {words.litres(reading.litres)}."
      if is_old { " It's time for a new reading." }
    </p>
  }
}
