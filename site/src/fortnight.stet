// A strip of the next 14 days, which shows a building's window and its tankers.
import icons { Icon }
import time
import ../../share/chennai
import ../../share/tankers { Tanker }
import ../../share/window { Window }
import ../../share/words
import ../../src/summary { Summary }
import ./tank { window_of }

table DayKind | label: Str {
  full        | "No room yet"
  fits        | "A load fits"
  dry         | "Dry without a tanker"
}

fn kind_of(day: time.Date, window: Window) -> DayKind {
  if window.has(day) { :fits } else if day < window.first_day() { :full } else { :dry }
}

pub view Fortnight(building: Summary) {
  live days = chennai.days_from(building.today, 14)
  live coming = building.schedule.stops()

  if building.stage is :paused {
    <small class="muted">"Wants no tankers for now"</small>
  } else if window_of(building) is none and @coming.is_empty() {
    <small class="muted">"Waiting for more readings"</small>
  } else {
    <div class="fortnight" role="img" aria-label={window_in_words(building)}>
      for day in @days key day { <Day building={building} day={day}/> }
    </div>
    <div class="beyond">
      <Beyond
        tankers={@coming.filter(it => it.proposal.terms.day < building.today)}
        side="earlier"
      />
      <Beyond tankers={@coming.filter(it => it.proposal.terms.day > @days[13])} side="later"/>
    </div>
  }
}

fn window_in_words(building: Summary) -> Text {
  window = window_of(building) else return "No forecast"
  "Window from {words.day(window.first_day(), building.today)} to {words.day(window.last_day(), building.today)}"
}

view Day(building: Summary, day: time.Date) {
  live kind = window_of(building).map(window => kind_of(day, window))
  live coming = building.schedule.stops_on(day)
  live confirmed = @coming.count(it => it.proposal.answer is :confirmed)
  live tally = if @coming.size > 1 {
    ". {@coming.size} tankers, {@confirmed} confirmed"
  } else {
    ""
  }

  <span
    class="day-{@kind?.name else "unknown"}"
    data-tip="{words.day(day, building.today)}: {@kind?.label else "No forecast"}{@tally}"
  >
    if @coming.is_empty() {
      "{day.day}"
    } else {
      <Lorry is_confirmed={@confirmed == @coming.size} count={@coming.size}/>
    }
  </span>
}

// The tankers that fall off one end of the strip.
view Beyond(tankers: List<Tanker>, side: Literal) {
  if not tankers.is_empty() {
    <small class="muted {side}">"{tankers.size.with_noun("tanker", "tankers")} {side}"</small>
  }
}

view Lorry(is_confirmed: Bool, count: Int = 1) {
  <b class.confirmed={is_confirmed}>
    <Icon name={icons.truck}/>
    if count > 1 { <small>"×{count}"</small> }
  </b>
}

pub view FortnightKey() {
  <ul class="key wide-only">
    for kind in DayKind.all { <li><span class="day-{kind.name}"></span>{kind.label}</li> }
    <li><span><Lorry is_confirmed={false}/></span>"Proposed"</li>
    <li><span><Lorry is_confirmed={true}/></span>"Confirmed"</li>
  </ul>
}
