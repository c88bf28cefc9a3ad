// Works out how much water a building uses in a day, from its readings and deliveries.
import time

pub type Litres = Int where 0 <= it <= 2_000_000, "Enter from 0 to 20,00,000 litres."

// How much was left in the tank.
pub data Reading { at: Moment, litres: Litres }

// How much a tanker put in, when it finished, and whether it's ticked as having found the tank dry.
pub data Delivery { at: Moment, litres: Litres, was_dry: Bool = false }

// Both lists have the oldest first.
pub data History { readings: List<Reading>, deliveries: List<Delivery> = [] }

// The time from one reading to the next. A tank that starts empty has nothing to use until a tanker
// comes, so only the time from `wet_from` on counts.
pub data Span { start: Reading, end: Reading, wet_from: Moment, delivered: Int, used: Int }

// `daily` is `used` spread over `length`, to the nearest litre a day.
pub data Usage { daily: Int, used: Int, length: time.Milliseconds, counts_dry_spans: Bool }

// Over less time than this, one run of the pump would pass for the whole day's rate.
const min_length = 12h

pub const ms_a_day = 86_400_000

// A reading includes a delivery that finished at the same moment.
pub fn Delivery.is_between(self, start: Reading, end: Reading) -> Bool { start.at < @at <= end.at }

pub fn History.spans(self) -> List<Span> {
  claim result.size == max(0, @readings.size - 1)

  // What was used is what was there, plus all that was delivered since, less what's left.
  claim every i in 0..result.size {
    (start, end) = (@readings[i], @readings[i + 1])
    added = @deliveries.filter(it => start.at < it.at and it.at <= end.at).sum(it => Int(it.litres))
    result[i].start == start
      and result[i].end == end
      and result[i].ms() == @ms_in_span(i)
      and result[i].delivered == added
      and result[i].used == start.litres + added - end.litres
  }

  List.filled_by(max(0, @readings.size - 1), i => {
    (start, end) = (@readings[i], @readings[i + 1])
    tankers = @deliveries.filter(it => it.is_between(start, end))
    delivered = tankers.sum(it => Int(it.litres))
    wet_from = if start.litres > 0 { start.at } else { tankers.first()?.at else end.at }
    Span { start, end, wet_from, delivered, used: start.litres + delivered - end.litres }
  })
}

pub fn Span.ms(self) -> Int { (@end.at - @wet_from).ms() }

// If the level rose by more than was delivered, there's no telling how much was used meanwhile.
pub fn Span.is_counted(self, counts_dry_spans: Bool) -> Bool {
  @used >= 0 and (@end.litres > 0 or counts_dry_spans)
}

// Returns none if the readings don't cover enough time.
pub fn History.usage(self) -> Usage? {
  claim if @readings.size < 2 { result is none }
  claim if result is some(found) { result == average(@spans(), found.counts_dry_spans) }
  claim (result is not none) == @has_enough_time(with_dry: true)
  claim if result is some(found) {
    found.daily == @daily_use()
      and found.used == @counted_litres(found.counts_dry_spans)
      and found.length == Duration.from_ms(@counted_ms(found.counts_dry_spans))
  }

  // A tank that's found empty may have been dry for days, which would make its use look low. So
  // such spans count only if they raise the estimate, or if there's none without them.
  spans = @spans()
  proof spans_add_up(self, spans, with_dry: true)
  proof spans_add_up(self, spans, with_dry: false)
  with_dry = try average(spans, counts_dry_spans: true)
  without_dry = average(spans, counts_dry_spans: false) else return with_dry
  if without_dry.daily > with_dry.daily { without_dry } else { with_dry }
}

fn average(spans: [Span], counts_dry_spans: Bool) -> Usage? {
  spec counted_use = spans.filter(it => it.is_counted(counts_dry_spans)).sum(it => it.used)
  spec counted_ms = spans.filter(it => it.is_counted(counts_dry_spans)).sum(it => it.ms())

  claim (result is none) == (counted_ms < 12 * 3_600_000)
  claim if result is some(found) {
    found.used == counted_use
      and found.length == Duration.from_ms(counted_ms)
      and found.counts_dry_spans == counts_dry_spans
      and found.daily == per_day(counted_use, counted_ms)
      and found.daily >= 0
  }

  // The daily use is within half a litre of the exact average.
  claim if result is some(found) {
    -counted_ms <= 2 * (found.daily * counted_ms - counted_use * 86_400_000) <= counted_ms
  }

  counted = spans.filter(it => it.is_counted(counts_dry_spans))
  (used, ms) = (counted.sum(it => it.used), counted.sum(it => it.ms()))
  if ms < min_length.ms() { return none }
  daily = (used * ms_a_day + ms / 2).floor_div(ms)
  Usage { daily, used, length: Duration.from_ms(ms), counts_dry_spans }
}

// ## What the claims mean by daily use
// These go by the readings and deliveries alone. They share no function or limit with the code
// above, so that a slip there can't change them too. Span `i` runs from reading `i` to the next.

spec fn History.litres_in_span(self, i: Int) -> Int {
  (some(start), some(end)) = (@readings.get(i), @readings.get(i + 1)) else return 0
  start.litres + @delivered_between(start.at, end.at) - end.litres
}

spec fn History.delivered_between(self, after: Moment, through: Moment) -> Int {
  @deliveries.filter(it => after < it.at and it.at <= through).sum(it => Int(it.litres))
}

// The wait from an empty reading to the next tanker is left out.
spec fn History.ms_in_span(self, i: Int) -> Int {
  (some(start), some(end)) = (@readings.get(i), @readings.get(i + 1)) else return 0
  if start.litres != 0 { return (end.at - start.at).ms() }
  refill = @deliveries.filter(it => start.at < it.at and it.at <= end.at).first() else return 0
  (end.at - refill.at).ms()
}

// Whether a tanker came makes no difference to whether a span counts.
spec fn History.span_counts(self, i: Int, with_dry: Bool) -> Bool {
  @litres_in_span(i) >= 0 and (with_dry or @readings.get(i + 1)?.litres != 0)
}

spec fn History.counted_litres(self, with_dry: Bool) -> Int {
  range_list(0, @readings.size - 1)
    .sum(i => if @span_counts(i, with_dry) { @litres_in_span(i) } else { 0 })
}

spec fn History.counted_ms(self, with_dry: Bool) -> Int {
  range_list(0, @readings.size - 1)
    .sum(i => if @span_counts(i, with_dry) { @ms_in_span(i) } else { 0 })
}

pub spec fn History.has_enough_time(self, with_dry: Bool) -> Bool {
  @counted_ms(with_dry) >= 12 * 3_600_000
}

// To the nearest litre. It's 0 if there isn't enough time to tell.
spec fn per_day(litres: Int, ms: Int) -> Int {
  opaque

  if ms < 12 * 3_600_000 { 0 } else { (litres * 86_400_000 + ms / 2).floor_div(ms) }
}

pub spec fn History.daily_use(self) -> Int {
  max(
    per_day(@counted_litres(with_dry: true), @counted_ms(with_dry: true)),
    per_day(@counted_litres(with_dry: false), @counted_ms(with_dry: false)),
  )
}

proof fn spans_add_up(history: History, spans: [Span], with_dry: Bool) {
  require every i, span in spans {
    span.used == history.litres_in_span(i)
      and span.ms() == history.ms_in_span(i)
      and span.is_counted(with_dry) == history.span_counts(i, with_dry)
  }

  spec counted = spans.filter(it => it.is_counted(with_dry))
  claim counted.sum(it => it.used)
    == range_list(0, spans.size)
      .sum(i => if history.span_counts(i, with_dry) { history.litres_in_span(i) } else { 0 })
  claim counted.sum(it => it.ms())
    == range_list(0, spans.size)
      .sum(i => if history.span_counts(i, with_dry) { history.ms_in_span(i) } else { 0 })

  if spans.size > 0 { spans_add_up(history, spans[..spans.size - 1], with_dry) }
}

// A tanker that's lost from the sums makes a tank seem to last longer than it will. So if no rise
// is unexplained and the tank was never found empty, the use is the first reading less the last,
// plus every litre that was delivered between those two, each counted once.
pub proof fn no_delivery_is_lost(history: History) {
  require history.readings.size >= 2
  require every i in 1..history.readings.size {
    history.readings[i - 1].at < history.readings[i].at
      and history.readings[i].litres > 0
      and history.litres_in_span(i - 1) >= 0
  }

  spec first = history.readings[0]
  spec last = history.readings[history.readings.size - 1]
  claim if history.usage() is some(found) {
    found.used == first.litres + history.delivered_between(first.at, last.at) - last.litres
  }

  spans_join_up(history, history.readings.size - 1, with_dry: true)
  spans_join_up(history, history.readings.size - 1, with_dry: false)
}

proof fn spans_join_up(history: History, count: Int, with_dry: Bool) {
  require 0 <= count < history.readings.size
  require every i in 0..count {
    history.readings[i].at < history.readings[i + 1].at and history.span_counts(i, with_dry)
  }

  decreases count

  spec first = history.readings[0]
  spec last = history.readings[count]
  claim first.at <= last.at
  claim range_list(0, count)
      .sum(i => if history.span_counts(i, with_dry) { history.litres_in_span(i) } else { 0 })
    == first.litres + history.delivered_between(first.at, last.at) - last.litres

  if count > 0 {
    spans_join_up(history, count - 1, with_dry)
    spec middle = history.readings[count - 1].at
    prove history.delivered_between(first.at, last.at)
      == history.delivered_between(first.at, middle) + history.delivered_between(middle, last.at)
  }
}
