// Works out how much water a building uses in a day, from its readings and deliveries.
import time

pub type Litres = Int where 0 <= it <= 2_000_000, "Enter from 0 to 20,00,000 litres."

// How much was left in the tank.
pub data Reading { at: Moment, litres: Litres }

// How much a tanker put in, and when it finished.
pub data Delivery { at: Moment, litres: Litres }

// Both lists have the oldest first.
pub data History { readings: List<Reading>, deliveries: List<Delivery> = [] }

// The time from one reading to the next.
pub data Span { start: Reading, end: Reading, delivered: Int, used: Int }

// `daily` is `used` spread over `length`, to the nearest litre a day.
pub data Usage { daily: Int, used: Int, length: time.Milliseconds, counts_dry_spans: Bool }

// Over less time than this, one run of the pump would pass for the whole day's rate.
const min_length = 12h

pub const ms_a_day = 86_400_000

// A reading includes a delivery that finished at the same moment.
pub fn Delivery.is_between(self, start: Reading, end: Reading) -> Bool { start.at < @at <= end.at }

pub fn History.spans(self) -> List<Span> {
  claim result.size == max(0, @readings.size - 1)

  // What was used is what was there, plus all that was delivered since, less what's left.
  claim every i in 0..result.size {
    (start, end) = (@readings[i], @readings[i + 1])
    added = @deliveries.filter(it => start.at < it.at and it.at <= end.at).sum(it => Int(it.litres))
    result[i].start == start
      and result[i].end == end
      and result[i].used == start.litres + added - end.litres
  }

  List.filled_by(max(0, @readings.size - 1), i => {
    (start, end) = (@readings[i], @readings[i + 1])
    delivered = @deliveries.filter(it => it.is_between(start, end)).sum(it => Int(it.litres))
    Span { start, end, delivered, used: start.litres + delivered - end.litres }
  })
}

pub fn Span.ms(self) -> Int { (@end.at - @start.at).ms() }

// If the level rose by more than was delivered, there's no telling how much was used meanwhile.
pub fn Span.is_counted(self, counts_dry_spans: Bool) -> Bool {
  @used >= 0 and (@end.litres > 0 or counts_dry_spans)
}

// Returns none if the readings don't cover enough time.
pub fn History.usage(self) -> Usage? {
  claim if @readings.size < 2 { result is none }
  claim if result is some(found) { result == average(@spans(), found.counts_dry_spans) }

  // A tank that's found empty may have been dry for days, which would make its use look low. So
  // such spans count only if they raise the estimate, or if there's none without them.
  spans = @spans()
  with_dry = try average(spans, counts_dry_spans: true)
  without_dry = average(spans, counts_dry_spans: false) else return with_dry
  if without_dry.daily > with_dry.daily { without_dry } else { with_dry }
}

fn average(spans: [Span], counts_dry_spans: Bool) -> Usage? {
  spec counted_use = spans.filter(it => it.is_counted(counts_dry_spans)).sum(it => it.used)
  spec counted_ms = spans.filter(it => it.is_counted(counts_dry_spans)).sum(it => it.ms())

  // The daily use is within half a litre of the exact average.
  claim if result is some(found) {
    -counted_ms <= 2 * (found.daily * counted_ms - counted_use * 86_400_000) <= counted_ms
  }

  counted = spans.filter(it => it.is_counted(counts_dry_spans))
  (used, ms) = (counted.sum(it => it.used), counted.sum(it => it.ms()))
  if ms < min_length.ms() { return none }
  daily = (used * ms_a_day + ms / 2).floor_div(ms)
  Usage { daily, used, length: Duration.from_ms(ms), counts_dry_spans }
}
