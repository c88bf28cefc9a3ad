// A building's readings and deliveries, and the sums that turn them into its daily use.
import calls
import fields
import icons { Icon }
import time
import extra/data_table
import widgets/dialog
import widgets/tabs
import ../../share/words
import ../../src/deliveries
import ../../src/logbook { Line }
import ../../src/readings
import ../../src/summary { Summary }
import ../../src/workings { Sum }
import ./form_fields { new_form_id }

table Tab | label: Str {
  records | "Readings and deliveries"
  sums    | "Daily use sums"
}

pub view RecordTabs(building: Summary, lines: List<Line>, sums: List<Sum>) {
  var shown = Tab.records

  <tabs.Tabs
    id="records"
    aria-label="Records"
    items={Tab.all}
    selected={@shown}
    on.select={@shown = value}
  >
    view label(choice) { {choice.label} }
  </tabs.Tabs>
  <tabs.Panel id="records" class="stack">
    match @shown {
      :records => <Logbook building={building} lines={lines}/>
      :sums => <Sums building={building} sums={sums}/>
    }
  </tabs.Panel>
}

// Both tables keep the server's order, and draw every cell themselves.
fn column(field: Str, label: Str, numeric: Bool = false) -> data_table.Column {
  data_table.column(field, label, numeric: numeric, has_data: false)
}

data LineRow { line: Line }
LineRow is fields.Fields

view Logbook(building: Summary, lines: List<Line>) {
  live columns = [
    column("at", "When"),
    column("kind", "What"),
    column("litres", "Litres", numeric: true),
    column("author", "Entered by"),
    data_table.actions_column("Remove"),
  ]
  live rows = lines.map(line => LineRow { line })
  live table = data_table.table(@rows, row => "{row.line.kind.name} {row.line.at}", @columns)

  <data_table.Table table={@table} label="Logbook" empty="Nothing has been entered yet.">
    view cell(row, field) {
      <LineCell building={building} line={row.line} field={field}/>
    }
  </data_table.Table>
  if @table.page_count > 1 { <data_table.Footer table={@table}/> }
}

view LineCell(building: Summary, line: Line, field: Str) {
  match (field, line.kind) {
    ("at", _) => "{words.moment(line.at, building.today)}"
    ("kind", :reading) => <span class="badge primary">"Reading"</span>
    ("kind", :delivery) => {
      <span class="badge tanker">"Delivery"</span>
      if line.was_dry { " " <span class="badge danger">"The tank was dry"</span> }
    }
    ("litres", :reading) => "{words.number(line.litres)}"
    ("litres", :delivery) => "+{words.number(line.litres)}"
    ("author", _) => "{line.author}"
    (_, :reading) => if building.allowed.has(:look_after) {
      <RemoveButton line={line} today={building.today}/>
    }
    (_, :delivery) => if building.allowed.has(:dispatch) {
      <RemoveButton line={line} today={building.today}/>
    }
  }
}

view RemoveButton(line: Line, today: time.Date) {
  var form_id = new_form_id()
  live decision = calls.deciding_on(line)
  live label = "Remove the {line.kind.name} of {words.moment(line.at, today)}"

  action remove() {
    skip if running

    detail = "The forecast will be worked out again without it."
    if not await dialog.confirm(
      "{@label}?",
      detail: detail,
      accept: "Remove it",
      is_destructive: true,
    ) {
      return
    }

    match line.kind {
      :reading => await Server.readings.remove(@decision.seen, @form_id)
      :delivery => await Server.deliveries.remove(@decision.seen, @form_id)
    }
  }

  <button class="ghost icon small" aria-label={@label} on.click={remove()}>
    <Icon name={icons.trash_2}/>
  </button>
}

data SumRow { sum: Sum }
SumRow is fields.Fields

view Sums(building: Summary, sums: List<Sum>) {
  live columns = [
    column("at", "Up to"),
    column("length", "Time"),
    column("start", "Started with", numeric: true),
    column("delivered", "+ Delivered", numeric: true),
    column("end", "− Left", numeric: true),
    column("used", "= Used", numeric: true),
    column("verdict", "Counted"),
  ]
  live table = data_table.table(
    sums.map(sum => SumRow { sum }),
    row => "{row.sum.span.end.at} {row.sum.span.end.is_tick}",
    @columns,
  )

  if building.outlook is :known(forecast) {
    <p class="total">
      "{words.litres(forecast.usage.used)} used in {words.length(forecast.usage.length)} makes "
      <strong>"{words.litres(forecast.usage.daily)} a day."</strong>
    </p>
  }
  <data_table.Table
    table={@table}
    label="Use between readings"
    empty="The sums begin with the second reading."
  >
    view cell(row, field) { {sum_text(row.sum, field, building.today)} }
  </data_table.Table>
  if @table.page_count > 1 { <data_table.Footer table={@table}/> }
}

fn sum_text(sum: Sum, field: Str, today: time.Date) -> Text {
  span = sum.span
  match (field, sum.verdict) {
    ("at", _) if span.end.is_tick => "{words.moment(span.end.at, today)} (tanker found it dry)"
    ("at", _) => words.moment(span.end.at, today)
    ("length", :counted) if span.start.litres == 0 => {
      "{words.length(span.end.at - span.wet_from)} with water"
    }
    ("length", _) => words.length(span.end.at - span.start.at)
    ("start", _) => words.number(span.start.litres)
    ("delivered", _) => words.number(span.delivered)
    ("end", _) => words.number(span.end.litres)
    ("used", _) => words.number(span.used)
    (_, :counted) => "Yes"
    (_, :unexplained_rise) => "No, the level rose"
    (_, :may_have_been_dry) => "No, it may have been dry"
  }
}
