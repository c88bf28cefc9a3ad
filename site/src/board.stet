// The dispatcher's first screen: every building, with the most urgent first.
import fields
import time
import extra/data_table { FilterOption, Query }
import ../../share/chennai
import ../../share/tankers { Answer, Tanker, Trouble }
import ../../share/words
import ../../src/summary { Stage, Summary }
import ./contact { dial_link }
import ./fortnight { Fortnight, FortnightKey }
import ./proposal_dialogs { ProposeButton, takes_proposals }
import ./tank { StageBadge, stage_name, window_of }
import ./tanker_words { runs_out }

table BookingStatus | label: Str {
  needed            | "Need a day"
  awaited           | "Waiting for an answer"
  confirmed         | "Confirmed"
  not_yet           | "Nothing to do yet"
}

// A building with no tanker planned needs a day once its window is within a week.
fn booking_status(building: Summary) -> BookingStatus {
  tankers = building.schedule.tankers
  if tankers.any(it => it.trouble is not none) { return :needed }
  if building.stage is :paused { return :not_yet }
  is_due = window_of(building) is some(window)
    and time.days_between(building.today, window.first_day()) <= 7
  if tankers.is_empty() {
    return if is_due or building.stage is :dry { :needed } else { :not_yet }
  }

  if tankers.any(needs_moving) or building.runs_out_soon { return :needed }
  if tankers.any(it => it.proposal.answer is :awaited) { :awaited } else { :confirmed }
}

fn needs_moving(tanker: Tanker) -> Bool {
  tanker.trouble is not none or tanker.proposal.answer is :declined(_)
}

// The table sorts, searches and filters by these fields. `position` is in the list of buildings.
data Row {
  id: Text,
  position: Int,
  name: Text,
  area: Text,
  caretaker: Text,
  stage: Stage,
  empty_at: Moment?,
  booking: BookingStatus,
}

Row is fields.Fields

fn row_for(position: Int, building: Summary) -> Row {
  Row {
    id: building.id,
    position,
    name: building.details.name,
    area: building.details.area.trim(),
    caretaker: building.caretaker,
    stage: building.stage,
    empty_at: window_of(building)?.empty_at,
    booking: booking_status(building),
  }
}

fn board_columns() -> List<data_table.Column> {
  stages = Stage.all.map(it => FilterOption { value: it.name, label: stage_name(it) })
  bookings = BookingStatus.all.map(it => FilterOption { value: it.name, label: it.label })
  [
    data_table.column("name", "Building", cell_class: "wrap", also_shows: ["area", "caretaker"]),
    data_table.column("area", "Area", filter: true, hidden: true),
    data_table.column("stage", "Tank", options: stages),
    data_table.column("empty_at", "Empty on"),
    data_table.column("days", "The next two weeks", cell_class: "wide-only", has_data: false),
    data_table.column("booking", "Tanker", options: bookings),
  ]
}

pub view Board(list: List<Summary>, query: Query, on.query: Query) {
  live rows = List.filled_by(list.size, i => row_for(i, list[i]))
  live table = data_table.table(
    @rows,
    row => row.id,
    board_columns(),
    query,
    default_sort: "stage,empty_at",
    on.query: on.query(value),
  )

  <title>"Buildings"</title>
  <header>
    <hgroup>
      <h1>"Who has room for a tanker?"</h1>
      if list.first() is some(first) {
        <p>
          "{words.day(first.today, first.today)} · {list.size.with_noun("building", "buildings")}"
        </p>
      }
    </hgroup>
  </header>
  <div class="tallies">
    <Tally
      label="Dry or running low"
      count={@rows.count(it => it.stage is :dry | :running_low)}
      filter="stage:dry,stage:running_low"
      query={query}
      class="urgent"
    />
    for booking in [BookingStatus.needed, BookingStatus.awaited, BookingStatus.confirmed] {
      <Tally
        label={booking.label}
        count={@rows.count(it => it.booking == booking)}
        filter="booking:{booking.name}"
        query={query}
      />
    }
  </div>
  <data_table.DataTable
    table={@table}
    label="Buildings"
    empty="There are no buildings yet. Each appears here when its caretaker adds it."
  >
    view cell(row, field) {
      if list.get(row.position) is some(building) { <Cell building={building} field={field}/> }
    }
  </data_table.DataTable>
  if not list.is_empty() { <FortnightKey/> }
}

// A count, which is also a link that shows just those buildings, or all of them again.
view Tally(label: Str, count: Int, filter: Str, query: Query, ...a) {
  live is_chosen = query.filter == filter

  <a
    href={if @is_chosen { "/" } else { "/?filter={filter}" }}
    aria-current={if @is_chosen { "true" }}
    class.zero={count == 0}
    ...
  >
    <strong>"{count}"</strong><span>{label}</span>
  </a>
}

view Cell(building: Summary, field: Str) {
  match field {
    "name" => <div class="two-lines">
      <a class="name" href="/buildings/{building.id}">{building.details.name}</a>
      <small>"{building.details.area} · {building.caretaker}"</small>
    </div>
    "area" => "{building.details.area}"
    "stage" => <StageBadge stage={building.stage}/>
    "empty_at" => <EmptyOn building={building}/>
    "days" => <Fortnight building={building}/>
    else => <NextTanker building={building}/>
  }
}

view EmptyOn(building: Summary) {
  <div class="two-lines">
    <span class="empty-on">
      if window_of(building) is some(window) {
        {words.day(window.empty_day(), building.today)}
      } else {
        "Not known"
      }
    </span>
    if building.last_reading is some(reading) {
      <small>"read {words.from_today(chennai.day(reading.at), building.today)}"</small>
    }
    if runs_out(building) is some(when) { <small class="runs-out">"With tankers: {when}"</small> }
  </div>
}

view NextTanker(building: Summary) {
  live is_needed = booking_status(building) is :needed
  live moved = building.schedule.tankers.first_where(needs_moving)?.proposal

  <div class="two-lines tanker-cell">
    if @is_needed and not takes_proposals(building) {
      <a href={dial_link(building.details.phone)}>"Call {building.details.phone}"</a>
    }
    if @is_needed and @moved is some(proposal) {
      <ProposeButton key={proposal.id} building={building} moved={proposal} class="small"/>
    }
    <ProposeButton building={building} class="small" hidden={not @is_needed or @moved is not none}/>
    for wording, group in by_standing(building.schedule.tankers) {
      <small class="offer" class.danger={@is_needed and group.any(needs_moving)}>
        "{days_of(group, building.today)} {wording}"
      </small>
    }
  </div>
}

// Tankers that stand alike share a line, so that twenty still fit in a row of the board.
fn by_standing(tankers: [Tanker]) -> Map<Text, List<Tanker>> {
  var groups = Map<Text, List<Tanker>>()
  for tanker in tankers {
    (one, many) = standing(tanker.proposal.answer, tanker.trouble)
    is_alone = tankers.count(it => standing(it.proposal.answer, it.trouble).0 == one) == 1
    groups.get_or_insert(if is_alone { one } else { many }, []).push(tanker)
  }

  groups
}

fn days_of(tankers: [Tanker], today: time.Date) -> Text {
  var counts = Map<time.Date, Int>()
  for tanker in tankers { counts.get_or_insert(tanker.proposal.terms.day, 0) += 1 }
  days = counts.map((day, n) => words.day(day, today) + if n == 1 { "" } else { " ×{n}" })
  days.map(it => it.replace(" ", "\u{a0}")).join(", ")  // A line only breaks between days.
}

// The words for one tanker, and for several.
table standing(answer: Answer, trouble: Trouble?) -> (Str, Str) {
  :declined(_) | _                => ("was declined", "were declined")
  _            | some(:passed)    => ("has passed", "have passed")
  _            | some(:too_early) => ("is too early", "are too early")
  _            | some(:too_late)  => ("is too late", "are too late")
  _            | some(_)          => ("needs checking", "need checking")
  :awaited     | none             => ("is proposed", "are proposed")
  :confirmed   | none             => ("is confirmed", "are confirmed")
}
