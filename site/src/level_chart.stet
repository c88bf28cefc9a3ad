// A drawing of the tank's level over time. Positions are in percent, so it fits any width without
// stretching its words.
import time
import ../../share/chennai
import ../../share/window { Window }
import ../../share/words
import ../../src/buildings { Details }
import ../../src/chart { Chart }
import ../../src/forecast { Level }

data Frame { start: Moment, days: Size, tank: Int }

// Shows up to two weeks back, and up to a month ahead.
fn frame_for(chart: Chart, window: Window, tank: Int) -> Frame {
  last_read = chart.history.readings.last()?.at else chart.now
  first_read = chart.history.readings.first()?.at else chart.now
  first = chennai.day(max(first_read, min(last_read, chart.now - 24h * 14)))
  last = chennai.day(min(max(window.empty_at, chart.now) + 24h, chart.now + 24h * 30))
  Frame { start: chennai.midnight(first), days: time.days_between(first, last) + 1, tank }
}

fn Frame.x(self, at: Moment) -> F64 {
  (at - @start).float_seconds() * 100.0 / (24h * @days).float_seconds()
}

fn Frame.y(self, litres: Int) -> F64 { F64(max(0, @tank - litres)) * 100.0 / F64(@tank) }

fn Frame.points(self, levels: [Level]) -> Text {
  levels.map(it => "{@x(it.at).to_fixed(1)},{@y(it.litres).to_fixed(1)}").join(" ")
}

pub view LevelChart(chart: Chart, window: Window, details: Details, today: time.Date) {
  live frame = frame_for(chart, window, details.tank)
  live room_line = @frame.y(details.tank - details.load)

  <figure>
    <svg
      class="plot"
      role="img"
      aria-label="The tank's level, falling to empty on {words.day(window.empty_day(), today)}"
    >
      <Axes frame={@frame}/>
      <svg viewBox="0 0 100 100" preserveAspectRatio="none">
        <rect
          class="window"
          x={@frame.x(window.fits_at)}
          width={@frame.x(window.empty_at) - @frame.x(window.fits_at)}
          height="100"
        />
        <Water frame={@frame} levels={chart.measured} class="measured"/>
        <Water frame={@frame} levels={chart.projected} class="projected"/>
      </svg>
      <line class="room-line" x2="100%" y1="{@room_line}%" y2="{@room_line}%"/>
      <line class="now" x1="{@frame.x(chart.now)}%" x2="{@frame.x(chart.now)}%" y2="100%"/>
      <text class="now-label" x="{@frame.x(chart.now)}%" dy="-6" text-anchor="middle">"Now"</text>
      <Marks frame={@frame} chart={chart} today={today}/>
    </svg>
    <figcaption>
      <span><i class="key-reading"></i>"Reading"</span>
      <span><i class="key-delivery"></i>"Delivery"</span>
      <span><i class="key-forecast"></i>"Forecast"</span>
      <span>
        <i class="key-room"></i>"A load fits below {words.litres(details.tank - details.load)}"
      </span>
      <span><i class="key-window"></i>"Delivery window"</span>
    </figcaption>
  </figure>
}

view Axes(frame: Frame) {
  live step = frame.days.ceil_div(8)

  for quarters in 0..=4 {
    litres = frame.tank * quarters / 4
    <line class="grid" x2="100%" y1="{frame.y(litres)}%" y2="{frame.y(litres)}%"/>
    <text class="litres" dx="-8" y="{frame.y(litres)}%" dy="4" text-anchor="end">
      {words.number(litres)}
    </text>
  }
  for i in 0..frame.days.ceil_div(@step) {
    noon = frame.start + 24h * (i * @step) + 12h
    <text
      class="date"
      class.wide-only={i % 2 == 1}
      x="{frame.x(noon)}%"
      y="100%"
      dy="22"
      text-anchor="middle"
    >
      {words.day_and_month(chennai.day(noon))}
    </text>
  }
}

view Water(frame: Frame, levels: List<Level>, ...g) {
  if levels.first() is some(first) and levels.last() is some(last) {
    floor = frame.points([Level { ..last, litres: 0 }, Level { ..first, litres: 0 }])
    <g ...>
      <polygon points="{frame.points(levels)} {floor}"/>
      <polyline points={frame.points(levels)}/>
    </g>
  }
}

view Marks(frame: Frame, chart: Chart, today: time.Date) {
  for delivery in chart.history.deliveries.filter(it => it.at >= frame.start) key delivery.at {
    <circle
      class="delivery"
      cx="{frame.x(delivery.at)}%"
      cy="100%"
      r="6"
      data-tip="{words.litres(delivery.litres)} delivered on {words.moment(delivery.at, today)}"
    />
  }
  for reading in chart.history.readings.filter(it => it.at >= frame.start) key reading.at {
    <circle
      class="reading"
      cx="{frame.x(reading.at)}%"
      cy="{frame.y(reading.litres)}%"
      r="5"
      data-tip="{words.litres(reading.litres)} left on {words.moment(reading.at, today)}"
    />
  }
}
