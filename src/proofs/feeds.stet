// Why the items that a feed of time keeps are those of its next period.

part of feeds

// Whether a feed has what it needs to report period n. `kept` is the times that it has, `last` is
// its last window, and `waiting` is how many of the kept items weren't in that.
spec fn is_ready_for(
  n: Int,
  schedule: Schedule,
  times: [Moment],
  kept: [Moment],
  last: Span,
  waiting: Int,
) -> Bool {
  opaque

  is_kept_for(schedule.nth(n), times, kept)
    and last == nth_span(schedule, n - 1, times)
    and waiting == min(kept.size, times.size - last.end)
}

// Whether `kept` is just the times by which the period has begun, and those are the newest.
spec fn is_kept_for(period: Period?, times: [Moment], kept: [Moment]) -> Bool {
  kept.size <= times.size
    and kept == times[times.size - kept.size..]
    and every at, time in times { (at >= times.size - kept.size) == has_begun(period, time) }
}

// Whether `rest` is what's left of `times`, from the first by which the period has begun.
spec fn is_rest_of(rest: [Moment], times: [Moment], period: Period?) -> Bool {
  rest.size <= times.size
    and rest == times[times.size - rest.size..]
    and (every at in 0..times.size - rest.size { not has_begun(period, times[at]) })
    and (rest.size == 0 or has_begun(period, rest[0]))
}

pub proof fn earlier_times_are_first(moment: Moment, times: [Moment]) {
  require times_are_in_order(times)
  decreases times.size
  claim every at, time in times { (at < count_before(moment, times)) == (time < moment) }

  if times.size > 0 { earlier_times_are_first(moment, times[..times.size - 1]) }
}

// Items that come after the first `count` periods make no difference to their spans.
pub proof fn spans_are_final(schedule: Schedule, count: Int, times: [Moment], later: [Moment]) {
  require count >= 0
  require count == 0 or every time in later { is_complete(schedule.nth(count - 1), time) }
  claim every n in -1..count {
    nth_span(schedule, n, times + later) == nth_span(schedule, n, times)
  } by {
    periods_move_forward(schedule, count - 1)
    periods_move_forward(schedule, n)
  }
}

proof fn next_is_newest(
  n: Int,
  schedule: Schedule,
  times: [Moment],
  kept: [Moment],
  last: Span,
  waiting: Int,
) {
  require times_are_in_order(times)
    and times.size <= Size.largest()
    and is_ready_for(n, schedule, times, kept, last, waiting)
  require schedule.nth(n) is some(next) and every time in times { time < next.end }

  claim is_kept_for(schedule.nth(n), times, kept)
  claim nth_span(schedule, n, times).start == times.size - kept.size
    and nth_span(schedule, n, times).end == times.size
  claim last == nth_span(schedule, n - 1, times) and last.start <= times.size - kept.size
  claim waiting == min(kept.size, times.size - last.end)

  if schedule.nth(n) is some(period) { earlier_times_are_first(period.start, times) }
}

proof fn ready_after_report(
  n: Int,
  schedule: Schedule,
  times: [Moment],
  kept: [Moment],
  rest: [Moment],
) {
  require n > 0 and times_are_in_order(times) and is_kept_for(schedule.nth(n - 1), times, kept)
  require is_rest_of(rest, kept, schedule.nth(n))
    and nth_span(schedule, n - 1, times).end == times.size
  claim is_ready_for(n, schedule, times, rest, nth_span(schedule, n - 1, times), 0)

  // A time that was too early for the last period is too early for this one.
  periods_move_forward(schedule, n)
}

proof fn ready_after_item(
  n: Int,
  schedule: Schedule,
  times: [Moment],
  kept: [Moment],
  last: Span,
  waiting: Int,
  moment: Moment,
) {
  require are_complete(schedule, n, moment) and every time in times { time <= moment }
  require is_ready_for(n, schedule, times, kept, last, waiting)
  claim has_begun(schedule.nth(n), moment) or waiting == 0
  claim if has_begun(schedule.nth(n), moment) {
    is_ready_for(n, schedule, times + [moment], kept + [moment], last, waiting + 1)
  } else {
    is_ready_for(n, schedule, times + [moment], kept, last, waiting)
  }

  // The item comes after the last period, so that keeps its span.
  spans_are_final(schedule, n, times, [moment])
}
