// Works out how much water a building uses in a day, from its readings and deliveries.
import time

pub type Litres = Int where 0 <= it <= 2_000_000, "Enter from 0 to 20,00,000 litres."

// How much was left in the tank. If `is_tick`, it's no caretaker's, but the 0 L that a ticked
// delivery found just before its water went in.
pub data Reading { at: Moment, litres: Litres, is_tick: Bool = false }

// How much a tanker put in, when it finished, and whether it's ticked as having found the tank dry.
pub data Delivery { at: Moment, litres: Litres, was_dry: Bool = false }

// Both lists have the oldest first, and the readings are the caretaker's alone.
pub data History { readings: List<Reading>, deliveries: List<Delivery> = [] }

// The time from one reading to the next. A tank that starts empty has nothing to use until a tanker
// comes, so only the time from `wet_from` on counts.
pub data Span { start: Reading, end: Reading, wet_from: Moment, delivered: Int, used: Int }

// `daily` is `used` spread over `length`, to the nearest litre a day.
pub data Usage { daily: Int, used: Int, length: time.Milliseconds, counts_dry_spans: Bool }

// Over less time than this, one run of the pump would pass for the whole day's rate.
const min_length = 12h

pub const ms_a_day = 86_400_000

// A caretaker's reading includes a delivery that finished at the same moment, and a tick doesn't.
pub fn Reading.includes(self, delivery: Delivery) -> Bool {
  delivery.at < @at or (delivery.at == @at and not @is_tick)
}

pub fn Delivery.is_between(self, start: Reading, end: Reading) -> Bool {
  end.includes(self) and not start.includes(self)
}

// Adds a reading for each tick that's later than the first reading. A tick is no substitute for the
// second reading that a forecast needs, so none counts until there is one.
pub fn History.readings_with_ticks(self) -> List<Reading> {
  claim if @readings.size < 2 {
    result == @readings
  } else {
    ticked = @deliveries.filter(it => it.was_dry and it.at > @readings[0].at)
    is_permutation(
      result,
      @readings + ticked.map(it => Reading { at: it.at, litres: 0, is_tick: true }),
    )
  }

  claim every i in 1..result.size { are_in_order(result[i - 1], result[i]) }

  if @readings.size < 2 { return @readings }
  ticks = @deliveries
    .filter(it => it.was_dry and it.at > @readings[0].at)
    .map(it => Reading { at: it.at, litres: 0, is_tick: true })
  (@readings + ticks).sorted_by(it => (it.at, not it.is_tick))
}

pub fn History.spans(self) -> List<Span> {
  spec known = @readings_with_ticks()
  claim result.size == max(0, known.size - 1)

  // What was used is what was there, plus all that was delivered since, less what's left.
  claim every i in 0..result.size {
    (start, end) = (known[i], known[i + 1])
    added = delivered_between(@deliveries, start, end)
    result[i].start == start
      and result[i].end == end
      and result[i].ms() == @ms_in_span(i)
      and result[i].delivered == added
      and result[i].used == start.litres + added - end.litres
  }

  readings = @readings_with_ticks()
  List.filled_by(max(0, readings.size - 1), i => {
    (start, end) = (readings[i], readings[i + 1])
    tankers = @deliveries.filter(it => it.is_between(start, end))
    delivered = tankers.sum(it => Int(it.litres))
    wet_from = if start.litres > 0 { start.at } else { tankers.first()?.at else end.at }
    Span { start, end, wet_from, delivered, used: start.litres + delivered - end.litres }
  })
}

pub fn Span.ms(self) -> Int { (@end.at - @wet_from).ms() }

// If the level rose by more than was delivered, there's no telling how much was used meanwhile.
pub fn Span.is_counted(self, counts_dry_spans: Bool) -> Bool {
  @used >= 0 and (@end.litres > 0 or counts_dry_spans)
}

// Returns none if the readings don't cover enough time.
pub fn History.usage(self) -> Usage? {
  claim if @readings.size < 2 { result is none }
  claim if result is some(found) { result == average(@spans(), found.counts_dry_spans) }
  claim (result is not none) == @has_enough_time(with_dry: true)
  claim if result is some(found) {
    found.daily == @daily_use()
      and found.used == @counted_litres(found.counts_dry_spans)
      and found.length == Duration.from_ms(@counted_ms(found.counts_dry_spans))
  }

  // A tank that's found empty may have been dry for days, which would make its use look low. So
  // such spans count only if they raise the estimate, or if there's none without them.
  spans = @spans()
  proof spans_add_up(self, spans, with_dry: true)
  proof spans_add_up(self, spans, with_dry: false)
  with_dry = try average(spans, counts_dry_spans: true)
  without_dry = average(spans, counts_dry_spans: false) else return with_dry
  if without_dry.daily > with_dry.daily { without_dry } else { with_dry }
}

fn average(spans: [Span], counts_dry_spans: Bool) -> Usage? {
  spec counted_use = spans.filter(it => it.is_counted(counts_dry_spans)).sum(it => it.used)
  spec counted_ms = spans.filter(it => it.is_counted(counts_dry_spans)).sum(it => it.ms())

  claim (result is none) == (counted_ms < 12 * 3_600_000)
  claim if result is some(found) {
    found.used == counted_use
      and found.length == Duration.from_ms(counted_ms)
      and found.counts_dry_spans == counts_dry_spans
      and found.daily == per_day(counted_use, counted_ms)
      and found.daily >= 0
  }

  // The daily use is within half a litre of the exact average.
  claim if result is some(found) {
    -counted_ms <= 2 * (found.daily * counted_ms - counted_use * 86_400_000) <= counted_ms
  }

  counted = spans.filter(it => it.is_counted(counts_dry_spans))
  (used, ms) = (counted.sum(it => it.used), counted.sum(it => it.ms()))
  if ms < min_length.ms() { return none }
  daily = (used * ms_a_day + ms / 2).floor_div(ms)
  Usage { daily, used, length: Duration.from_ms(ms), counts_dry_spans }
}

// ## What the claims mean by daily use
// These share no function or limit with the code above, so that a slip there can't change them too,
// apart from `readings_with_ticks`, whose own claims say what it gives. Span `i` runs from reading
// `i` of those to the next.

spec fn History.reading(self, i: Int) -> Reading? { @readings_with_ticks().get(i) }

spec fn History.span_count(self) -> Int { max(0, @readings_with_ticks().size - 1) }

// Over a longer gap between the caretaker's readings, the building may have had other water.
pub spec fn History.has_no_long_gap(self) -> Bool {
  every i in 1..@readings.size { @readings[i].at - @readings[i - 1].at <= 24h * 45 }
}

// Within one moment, the tick comes first, then its delivery, and then the caretaker's reading.
spec fn are_in_order(first: Reading, second: Reading) -> Bool {
  first.at < second.at or (first.at == second.at and (first.is_tick or not second.is_tick))
}

spec fn came_between(at: Moment, start: Reading, end: Reading) -> Bool {
  (if start.is_tick { start.at <= at } else { start.at < at })
    and (if end.is_tick { at < end.at } else { at <= end.at })
}

spec fn History.litres_in_span(self, i: Int) -> Int {
  (some(start), some(end)) = (@reading(i), @reading(i + 1)) else return 0
  start.litres + delivered_between(@deliveries, start, end) - end.litres
}

spec fn delivered_between(deliveries: [Delivery], start: Reading, end: Reading) -> Int {
  deliveries.filter(it => came_between(it.at, start, end)).sum(it => Int(it.litres))
}

// The wait from an empty reading to the next tanker is left out.
spec fn History.ms_in_span(self, i: Int) -> Int {
  (some(start), some(end)) = (@reading(i), @reading(i + 1)) else return 0
  if start.litres != 0 { return (end.at - start.at).ms() }
  refill = @deliveries.filter(it => came_between(it.at, start, end)).first() else return 0
  (end.at - refill.at).ms()
}

// Whether a tanker came makes no difference to whether a span counts.
spec fn History.span_counts(self, i: Int, with_dry: Bool) -> Bool {
  @litres_in_span(i) >= 0 and (with_dry or @reading(i + 1)?.litres != 0)
}

spec fn History.counted_litres(self, with_dry: Bool) -> Int {
  range_list(0, @span_count())
    .sum(i => if @span_counts(i, with_dry) { @litres_in_span(i) } else { 0 })
}

spec fn History.counted_ms(self, with_dry: Bool) -> Int {
  range_list(0, @span_count()).sum(i => if @span_counts(i, with_dry) { @ms_in_span(i) } else { 0 })
}

pub spec fn History.has_enough_time(self, with_dry: Bool) -> Bool {
  @counted_ms(with_dry) >= 12 * 3_600_000
}

// To the nearest litre. It's 0 if there isn't enough time to tell.
spec fn per_day(litres: Int, ms: Int) -> Int {
  opaque

  if ms < 12 * 3_600_000 { 0 } else { (litres * 86_400_000 + ms / 2).floor_div(ms) }
}

pub spec fn History.daily_use(self) -> Int {
  max(
    per_day(@counted_litres(with_dry: true), @counted_ms(with_dry: true)),
    per_day(@counted_litres(with_dry: false), @counted_ms(with_dry: false)),
  )
}

proof fn spans_add_up(history: History, spans: [Span], with_dry: Bool) {
  require every i, span in spans {
    span.used == history.litres_in_span(i)
      and span.ms() == history.ms_in_span(i)
      and span.is_counted(with_dry) == history.span_counts(i, with_dry)
  }

  spec counted = spans.filter(it => it.is_counted(with_dry))
  claim counted.sum(it => it.used)
    == range_list(0, spans.size)
      .sum(i => if history.span_counts(i, with_dry) { history.litres_in_span(i) } else { 0 })
  claim counted.sum(it => it.ms())
    == range_list(0, spans.size)
      .sum(i => if history.span_counts(i, with_dry) { history.ms_in_span(i) } else { 0 })

  if spans.size > 0 { spans_add_up(history, spans[..spans.size - 1], with_dry) }
}

// A tanker that's lost from the sums makes a tank seem to last longer than it will. So if no span
// is left out, the use is the first reading less the last, plus every litre that was delivered
// between those two, ticked or not, each counted once.
pub proof fn no_delivery_is_lost(history: History) {
  require history.readings.size >= 2

  spec known = history.readings_with_ticks()
  spec (first, last) = (known[0], known[known.size - 1])
  claim if history.usage() is some(found)
      and (every i in 0..known.size - 1 { history.span_counts(i, found.counts_dry_spans) }) {
    found.used == first.litres + delivered_between(history.deliveries, first, last) - last.litres
  }

  if history.usage() is some(found)
      and (every i in 0..known.size - 1 { history.span_counts(i, found.counts_dry_spans) }) {
    spans_join_up(history, known.size - 1, found.counts_dry_spans)
  }
}

proof fn spans_join_up(history: History, count: Int, with_dry: Bool) {
  spec known = history.readings_with_ticks()

  require 0 <= count < known.size
  require every i in 0..count { history.span_counts(i, with_dry) }
  decreases count

  spec first = known[0]
  spec last = known[count]
  claim are_in_order(first, last)
  claim range_list(0, count)
      .sum(i => if history.span_counts(i, with_dry) { history.litres_in_span(i) } else { 0 })
    == first.litres + delivered_between(history.deliveries, first, last) - last.litres

  if count > 0 {
    spans_join_up(history, count - 1, with_dry)
    deliveries_split(history.deliveries, first, known[count - 1], last)
  }
}

proof fn deliveries_split(deliveries: [Delivery], first: Reading, middle: Reading, last: Reading) {
  require are_in_order(first, middle), are_in_order(middle, last)
  claim delivered_between(deliveries, first, last)
    == delivered_between(deliveries, first, middle) + delivered_between(deliveries, middle, last)

  if deliveries.size > 0 {
    deliveries_split(deliveries[..deliveries.size - 1], first, middle, last)
  }
}
