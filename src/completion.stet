// Terms and lemmas for claims about a feed's periods: when one is complete, where its items are,
// and why the items that come later make no difference to it. None of this is compiled.

import ./lateness { is_reached }
import ./placing { place_divides, place_of, with_batch, with_item }
import ./schedule { Schedule, periods_move_forward }
import ./spans { Period, Span, times_are_in_order }

pub spec fn is_complete(period: Period?, reached: Moment?) -> Bool {
  period is some(Period { end, .. }) and is_reached(end, reached)
}

// Whether just the first `count` periods are complete.
pub spec fn are_complete(schedule: Schedule, count: Int, reached: Moment?) -> Bool {
  count >= 0
    and (count == 0 or is_complete(schedule.nth(count - 1), reached))
    and not is_complete(schedule.nth(count), reached)
}

// Where the nth period's items are, among items with these times. The one before the first is
// empty.
pub spec fn period_span(schedule: Schedule, n: Int, times: [Moment]) -> Span {
  opaque

  period = schedule.nth(n) else return Span { start: 0, end: 0 }
  Span {
    start: min(count_before(period.start, times), Size.largest()),
    end: min(count_before(period.end, times), Size.largest()),
  }
}

pub spec fn count_before(moment: Moment, times: [Moment]) -> Int {
  claim 0 <= result <= times.size

  times.count(time => time < moment)
}

pub proof fn earlier_times_are_first(moment: Moment, times: [Moment]) {
  require times_are_in_order(times)
  decreases times.size
  claim every at, time in times { (at < count_before(moment, times)) == (time < moment) }

  if times.size > 0 { earlier_times_are_first(moment, times[..times.size - 1]) }
}

// Items that come after the first `count` periods make no difference to their spans.
pub proof fn spans_are_final(schedule: Schedule, count: Int, times: [Moment], later: [Moment]) {
  require count >= 0
  require count == 0 or every time in later { is_complete(schedule.nth(count - 1), time) }
  claim every n in -1..count {
    period_span(schedule, n, times + later) == period_span(schedule, n, times)
  } by {
    periods_move_forward(schedule, count - 1)
    periods_move_forward(schedule, n)
  }
}

// Whether the first `count` periods have the same spans and keys among all the items as among some.
pub spec fn has_same_past<K: Exact + Equal>(
  schedule: Schedule,
  count: Int,
  keys: [K],
  times: [Moment],
  all_keys: [K],
  all_times: [Moment],
) -> Bool {
  every n in -1..count {
    span = period_span(schedule, n, times)
    span == period_span(schedule, n, all_times)
      and span.end <= keys.size <= all_keys.size
      and all_keys[..span.end] == keys[..span.end]
  }
}

// A batch makes no difference to the periods that are complete, even if its items are late, since
// they go among the items that follow those periods.
pub proof fn batch_keeps_past<K: Exact + Equal>(
  schedule: Schedule,
  count: Int,
  keys: [K],
  times: [Moment],
  batch: [K],
  batch_times: [Moment],
) {
  spec all_keys = with_batch(keys, times, batch, batch_times)
  spec all_times = with_batch(times, times, batch_times, batch_times)

  require count >= 0 and times_are_in_order(times)
  require keys.size == times.size and batch.size == batch_times.size
  require count == 0 or every time in batch_times { is_complete(schedule.nth(count - 1), time) }
  decreases batch.size

  claim has_same_past(schedule, count, keys, times, all_keys, all_times)

  if batch.size > 0 {
    time = batch_times[0]
    item_keeps_past(schedule, count, times, time)
    batch_keeps_past(
      schedule,
      count,
      with_item(keys, times, batch[0], time),
      with_item(times, times, time, time),
      batch[1..],
      batch_times[1..],
    )
  }
}

proof fn item_keeps_past(schedule: Schedule, count: Int, times: [Moment], time: Moment) {
  spec at = place_of(time, times)
  spec all_times = with_item(times, times, time, time)

  require count >= 0 and times_are_in_order(times)
  require count == 0 or is_complete(schedule.nth(count - 1), time)

  claim times_are_in_order(all_times)
  claim every n in -1..count {
    period_span(schedule, n, all_times) == period_span(schedule, n, times)
      and period_span(schedule, n, times).end <= at
  }

  // The item and all that follow its place come after those periods.
  place_divides(time, times)
  spans_are_final(schedule, count, times[..at], times[at..])
  spans_are_final(schedule, count, times[..at], [time] + times[at..])
}
