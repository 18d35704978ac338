// Why the items that a feed of time keeps are those of its next period.

part of time_feed

// Whether a feed has what it needs to report period n. `kept` is the times that it has, `last` is
// its last window, and `waiting` is how many of the kept items weren't in that.
spec fn is_ready_for(
  n: Int,
  schedule: Schedule,
  times: [Moment],
  kept: [Moment],
  last: Span,
  waiting: Int,
) -> Bool {
  opaque

  is_kept_for(schedule.nth(n), times, kept)
    and last == period_span(schedule, n - 1, times)
    and waiting == min(kept.size, times.size - last.end)
}

// Whether `kept` is just the times by which the period has begun, and those are the newest.
spec fn is_kept_for(period: Period?, times: [Moment], kept: [Moment]) -> Bool {
  kept.size <= times.size
    and kept == times[times.size - kept.size..]
    and every at, time in times { (at >= times.size - kept.size) == has_begun(period, time) }
}

// Whether `rest` is what's left of `times`, from the first by which the period has begun.
spec fn is_rest_of(rest: [Moment], times: [Moment], period: Period?) -> Bool {
  rest.size <= times.size
    and rest == times[times.size - rest.size..]
    and (every at in 0..times.size - rest.size { not has_begun(period, times[at]) })
    and (rest.size == 0 or has_begun(period, rest[0]))
}

// Answers that are right for some of the items are then right for all of them.
proof fn answers_follow<K: Key + Copy, threading, R: Owned, E>(
  answers: [R],
  more: [R],
  first: Int,
  schedule: Schedule,
  keys: [K],
  times: [Moment],
  all_keys: [K],
  all_times: [Moment],
  report: fn(Period, Window<K, threading>) -> R fails E,
) {
  spec next = first + answers.size

  require first >= 0 and are_schedule_answers(answers, first, schedule, all_keys, all_times, report)
  require are_schedule_answers(more, next, schedule, keys, times, report)
  require has_same_past(schedule, next + more.size, keys, times, all_keys, all_times)

  claim are_schedule_answers(answers + more, first, schedule, all_keys, all_times, report)

  prove every n in next..next + more.size {
    is_schedule_answer(more[n - next], n, schedule, all_keys, all_times, report)
  } by {
    prove is_schedule_answer(more[n - next], n, schedule, keys, times, report)
  }
}

// A new item belongs among the dropped ones if it comes after all the periods, and otherwise among
// those of the backlog.
proof fn place_is_found<K: Key + Copy + Owned, threading>(
  feed: TimeFeed<K, threading>,
  moment: Moment,
) {
  spec (backlog, dropped) = (feed.backlog.times(), feed.dropped.times[..])

  require feed.reached is some(reached) and reached <= moment

  claim place_of(moment, feed.accepted_times())
    == feed.settled_times.size
      + if feed.schedule.is_over_by(moment) {
        backlog.size + place_of(moment, dropped)
      } else {
        place_of(moment, backlog)
      }

  claim every at, time in dropped { (at < place_of(moment, dropped)) == (time <= moment) }

  place_divides(moment, dropped)
  place_follows(moment, feed.settled_times, backlog + dropped)
}

// The backlog and the dropped items make no difference to the periods that are complete.
proof fn backlog_keeps_answers<K: Key + Copy + Owned, threading, R: Owned, E>(
  feed: TimeFeed<K, threading>,
  answers: [R],
  more: [R],
  first: Int,
  report: fn(Period, Window<K, threading>) -> R fails E,
) {
  spec (schedule, keys, times) = (feed.schedule, feed.stream.settled.keys, feed.settled_times[..])
  spec (all_keys, all_times) = (feed.accepted().keys, feed.accepted_times())

  require not feed.has_stopped()
    and first >= 0
    and feed.reported == first + answers.size + more.size
  require are_schedule_answers(answers, first, schedule, all_keys, all_times, report)
  require are_schedule_answers(more, first + answers.size, schedule, keys, times, report)

  claim are_schedule_answers(answers + more, first, schedule, all_keys, all_times, report)

  spans_are_final(schedule, feed.reported, times, feed.backlog.times() + feed.dropped.times)
  answers_follow(answers, more, first, schedule, keys, times, all_keys, all_times, report)
}

proof fn next_is_newest(
  n: Int,
  schedule: Schedule,
  times: [Moment],
  kept: [Moment],
  last: Span,
  waiting: Int,
) {
  require times_are_in_order(times)
    and times.size <= Size.largest()
    and is_ready_for(n, schedule, times, kept, last, waiting)
  require schedule.nth(n) is some(next) and every time in times { time < next.end }

  claim is_kept_for(schedule.nth(n), times, kept)
  claim period_span(schedule, n, times).start == times.size - kept.size
    and period_span(schedule, n, times).end == times.size
  claim last == period_span(schedule, n - 1, times) and last.start <= times.size - kept.size
  claim waiting == min(kept.size, times.size - last.end)

  if schedule.nth(n) is some(period) { earlier_times_are_first(period.start, times) }
}

proof fn ready_after_report(
  n: Int,
  schedule: Schedule,
  times: [Moment],
  kept: [Moment],
  rest: [Moment],
) {
  require n > 0 and times_are_in_order(times) and is_kept_for(schedule.nth(n - 1), times, kept)
  require is_rest_of(rest, kept, schedule.nth(n))
    and period_span(schedule, n - 1, times).end == times.size
  claim is_ready_for(n, schedule, times, rest, period_span(schedule, n - 1, times), 0)

  // A time that was too early for the last period is too early for this one.
  periods_move_forward(schedule, n)
}

proof fn ready_after_item(
  n: Int,
  schedule: Schedule,
  times: [Moment],
  kept: [Moment],
  last: Span,
  waiting: Int,
  moment: Moment,
) {
  require are_complete(schedule, n, moment) and every time in times { time <= moment }
  require is_ready_for(n, schedule, times, kept, last, waiting)
  claim has_begun(schedule.nth(n), moment) or waiting == 0
  claim if has_begun(schedule.nth(n), moment) {
    is_ready_for(n, schedule, times + [moment], kept + [moment], last, waiting + 1)
  } else {
    is_ready_for(n, schedule, times + [moment], kept, last, waiting)
  }

  // The item comes after the last period, so that keeps its span.
  spans_are_final(schedule, n, times, [moment])
}
