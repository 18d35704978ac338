// A feed that's given a log a batch at a time, and reports each period of time when it's complete.
//
// An item is *accepted* unless its batch is refused. Each accepted item is then one of these, which
// come in this order of time:
// - *settled*, and in the stream, once no other can come before it
// - *held back*, in the backlog, while a late one still could
// - *dropped*, if it would be held back but comes after all the listed periods
//
// With no allowance, every item is settled as it comes.

part proofs/time_feed

import ./backlog { Backlog }
import ./completion {
  are_complete, batch_keeps_past, earlier_times_are_first, has_same_past, is_complete, period_span,
  spans_are_final,
}
import ./lateness {
  check_order, is_first_too_early, is_reached, later_of, none_is_too_early, reached_after,
}
import ./placing { batch_begins, place_divides, place_follows, place_of, with_batch, with_item }
import ./refusals { FeedProblem, NegativeAllowance, period_limit }
import ./schedule { Schedule, periods_move_forward }
import ./spans { Period, Problem, Span, times_are_in_order }
import ./stream { KeyList, Stream }
import ./window { Window, is_answer }

pub type TimeFeed<K: Key + Copy + Owned, threading> {
  schedule: Schedule,

  // How much earlier than the latest item another may be.
  allowance: Duration = 0s,

  // How many periods have been reported, which is also the number of the next.
  reported: Int = 0,

  // The clock, or the allowance before the latest item if that's later. No item may be earlier than
  // this, so the periods that end by then are complete.
  reached: Moment? = none,

  // The items that are held back.
  backlog: Backlog<K> = Backlog.empty(),

  // A dropped item is in no window, and before none, so only proofs keep it.
  dropped: ProofOnly<Dropped<K>> = proof_only(Dropped { keys: [], times: [] }),

  // The time of each settled item.
  settled_times: ProofOnly<List<Moment>> = proof_only([]),

  // The times of the settled items that are in the next period. They're always the newest ones.
  times_in_next: Deque<Moment> = Deque(),
  stream: Stream<K, threading>,
}
  claim @settled_times.size == @stream.count and times_are_in_order(@settled_times)
  claim every time in @settled_times { is_reached(time, @reached) }
  // The backlog only has items that are within the allowance, and that the clock hasn't passed.
  claim @allowance > 0s or @allowance == 0s and @backlog.times().size == 0
  claim every time in @backlog.times() {
    @reached is some(reached) and time - @allowance <= reached <= time
  }
  // Nor does it have one that comes after all the listed periods.
  claim every time in @backlog.times() { not @schedule.is_over_by(time) }
  // The dropped items come after all the others.
  claim @dropped.keys.size == @dropped.times.size and times_are_in_order(@dropped.times)
  claim every time in @dropped.times { @allowance > 0s and @schedule.is_over_by(time) }
  claim every time in @settled_times { @allowance == 0s or not @schedule.is_over_by(time) }
  // Every complete period has been reported, and only the next one's items are kept.
  claim @stream.has_report_failed or are_complete(@schedule, @reported, @reached)
  claim @stream.has_report_failed
    or is_ready_for(
      @reported,
      @schedule,
      @settled_times,
      @times_in_next.items(),
      @stream.last_span(),
      @stream.waiting_count(),
    )

// Opens a feed for these periods. None may start or end earlier than the one before it.
pub fn TimeFeed.listed(take periods: List<Period>) -> TimeFeed<K, threading> fails Problem {
  claim if succeeds {
    result.is_new() and result.schedule.is_listed(old periods) and result.allowance == 0s
  }

  TimeFeed { schedule: Schedule.listed(periods), stream: Stream.empty() }
}

// Opens a feed for periods of length `size`, without end. The first begins at `start`, and each
// later one `step` further on. A call that would complete more than ten million is refused.
pub fn TimeFeed.endless(start: Moment, size: Duration, step: Duration) -> TimeFeed<K, threading>
    fails Problem {
  claim if succeeds {
    result.is_new() and result.schedule.is_endless(start, size, step) and result.allowance == 0s
  }

  TimeFeed { schedule: Schedule.endless(start, size, step), stream: Stream.empty() }
}

// Opens a feed as `listed` does, but an item may be up to `allowance` earlier than the latest one
// before it. So each period waits that much longer for its items, unless the clock completes it.
pub fn TimeFeed.listed_with_allowance(
  take periods: List<Period>,
  allowance: Duration,
) -> TimeFeed<K, threading> fails Problem | NegativeAllowance {
  claim if succeeds {
    result.is_new() and result.schedule.is_listed(old periods) and result.allowance == allowance
  }

  TimeFeed.with_allowance(Schedule.listed(periods), allowance)
}

// The same, for the periods of `endless`.
pub fn TimeFeed.endless_with_allowance(
  start: Moment,
  size: Duration,
  step: Duration,
  allowance: Duration,
) -> TimeFeed<K, threading> fails Problem | NegativeAllowance {
  claim if succeeds {
    result.is_new()
      and result.schedule.is_endless(start, size, step)
      and result.allowance == allowance
  }

  TimeFeed.with_allowance(Schedule.endless(start, size, step), allowance)
}

fn TimeFeed.with_allowance(take schedule: Schedule, allowance: Duration) -> TimeFeed<K, threading>
    fails NegativeAllowance {
  if allowance < 0s { fail NegativeAllowance {} }
  TimeFeed { schedule, allowance, stream: Stream.empty() }
}

// Accepts the next items, and returns what `report` makes of each period that they complete. That
// takes an item that's at least the allowance, if there is one, after the period's end.
//
// No item may be more than the allowance earlier than one before it, or earlier than the clock. A
// batch that's refused changes nothing. `key` and `time` are called once for each item that's
// accepted. If `report` fails, the call's earlier answers are lost, and the feed stops there for
// good.
pub fn TimeFeed.add<K, threading, T, R: Owned, E>(
  edit self,
  items: [T],
  key: fn(T) -> K,
  time: fn(T) -> Moment,
  report: fn(Period, Window<K, threading>) -> R fails E,
) -> List<R> fails FeedProblem | E {
  spec keys = items.map(key)
  spec old_times = (old self).accepted_times()
  spec all_keys = with_batch((old self).accepted().keys, old_times, keys, items.map(time))
  spec all_times = with_batch(old_times, old_times, items.map(time), items.map(time))
  spec is_refused = not (old self).accepts(items.map(time))
  claim identical(@schedule, old @schedule) and @allowance == old @allowance
  claim if is_refused { fails and identical(self, old self) } else { fails == @has_stopped() }
  claim if is_refused {
    fails FeedProblem(problem) and (old self).is_problem_with(items.map(time), problem)
  }

  claim if succeeds {
    @accepted().keys == all_keys
      and @accepted_times() == all_times
      and @reported == old @reported + result.size
      and @reached == reached_after(items.map(time), old @reached, @allowance)
  }

  claim if succeeds {
    are_schedule_answers(result, old @reported, @schedule, all_keys, all_times, report)
  }

  if @stream.has_report_failed { fail FeedProblem.report_failed }
  times = items.map(time)
  if check_order(times, @reached, @allowance) is some(reached) { @check_limit(reached) }

  var answers = List<R>()
  for at, item in items {
    invariant not @stream.has_report_failed and identical(@schedule, old @schedule)
    invariant @reported == old @reported + answers.size and @allowance == old @allowance
    invariant @reached == reached_after(times[..at], old @reached, @allowance)
    invariant none_is_too_early(times[at..], @reached, @allowance)
    invariant with_batch(@accepted().keys, @accepted_times(), keys[at..], times[at..]) == all_keys
    invariant with_batch(@accepted_times(), @accepted_times(), times[at..], times[at..])
      == all_times
    invariant are_schedule_answers(answers, old @reported, @schedule, all_keys, all_times, report)

    more = @reach(times[at] - @allowance, report)

    // The rest of the batch comes after these periods, so their answers are final.
    spec (keys_now, times_now) = (@accepted().keys, @accepted_times())
    proof batch_keeps_past(@schedule, @reported, keys_now, times_now, keys[at..], times[at..])
    proof answers_follow(
      answers,
      more,
      old @reported,
      @schedule,
      keys_now,
      times_now,
      all_keys,
      all_times,
      report,
    )

    // Most items complete no period, and appending even an empty list takes a call.
    if not more.is_empty() { answers.append(more) }
    proof batch_begins(keys_now, times_now, keys, times, at)
    proof batch_begins(times_now, times_now, times, times, at)
    @accept(key(item), times[at])
  }

  answers
}

// Says that the clock has reached `moment`, and returns what `report` makes of each period that
// this completes, even an empty one. The clock gets no allowance, so from now on no item may be
// earlier than `moment`. If that was already so, it does nothing.
pub fn TimeFeed.advance_to<K, threading, R: Owned, E>(
  edit self,
  moment: Moment,
  report: fn(Period, Window<K, threading>) -> R fails E,
) -> List<R> fails FeedProblem | E {
  spec all_keys = (old self).accepted().keys
  spec all_times = (old self).accepted_times()
  spec is_refused = (old self).has_stopped() or (old self).is_too_far(moment)
  claim identical(@schedule, old @schedule)
    and @allowance == old @allowance
    and @accepted().keys == all_keys
    and @accepted_times() == all_times
  claim if is_refused { fails and identical(self, old self) } else { fails == @has_stopped() }
  claim if succeeds {
    @reported == old @reported + result.size and @reached == max(old @reached else moment, moment)
  }

  claim if succeeds {
    are_schedule_answers(result, old @reported, @schedule, all_keys, all_times, report)
  }

  if @stream.has_report_failed { fail FeedProblem.report_failed }
  @check_limit(moment)
  @reach(moment, report)
}

fn TimeFeed.check_limit(self, moment: Moment) fails FeedProblem {
  proved require not @has_stopped()
  claim fails == @is_too_far(moment)
  claim if fails problem { problem == :too_many_periods }

  if @schedule.endless_count_by(moment) is some(count) and count - @reported > period_limit {
    fail :too_many_periods
  }
}

// Moves the feed on to `moment`, and returns what `report` makes of each period that this
// completes.
//
// `settle_and_report` would be right for any feed. But one with no allowance never has a backlog,
// so it skips that call and its second list of answers, which each item would otherwise pay for.
inline fn TimeFeed.reach<K, threading, R: Owned, E>(
  edit self,
  moment: Moment,
  report: fn(Period, Window<K, threading>) -> R fails E,
) -> List<R> fails E {
  if @allowance == 0s { @report_until(moment, report) } else { @settle_and_report(moment, report) }
}

// Does the job of `reach`, and settles the backlog's items up to `moment` on the way. The stream's
// window is always its newest items, so the periods that end by an item's time are reported first.
fn TimeFeed.settle_and_report<K, threading, R: Owned, E>(
  edit self,
  moment: Moment,
  report: fn(Period, Window<K, threading>) -> R fails E,
) -> List<R> fails E {
  spec all_keys = (old self).accepted().keys
  spec all_times = (old self).accepted_times()
  proved require not @has_stopped()
  claim identical(@schedule, old @schedule)
    and @allowance == old @allowance
    and @accepted().keys == all_keys
    and @accepted_times() == all_times
  claim fails == @has_stopped()
  claim if succeeds {
    @reported == old @reported + result.size and @reached == max(old @reached else moment, moment)
  }

  claim if succeeds {
    are_schedule_answers(result, old @reported, @schedule, all_keys, all_times, report)
  }

  var answers = List<R>()
  while @backlog.first_time() is some(first) and first <= moment {
    invariant not @has_stopped() and identical(@schedule, old @schedule)
    invariant @allowance == old @allowance
      and @accepted().keys == all_keys
      and @accepted_times() == all_times
    invariant @reported == old @reported + answers.size
    invariant max(@reached else moment, moment) == max(old @reached else moment, moment)
    invariant are_schedule_answers(answers, old @reported, @schedule, all_keys, all_times, report)

    more = @report_until(first, report)
    proof backlog_keeps_answers(self, answers, more, old @reported, report)
    answers.append(more)
    @settle(@backlog.take_first(), first)
  }

  more = @report_until(moment, report)
  proof backlog_keeps_answers(self, answers, more, old @reported, report)
  answers.append(more)
  answers
}

// Does the job of `reach`, if the backlog has no item before `moment`.
inline fn TimeFeed.report_until<K, threading, R: Owned, E>(
  edit self,
  moment: Moment,
  report: fn(Period, Window<K, threading>) -> R fails E,
) -> List<R> fails E {
  proved require not @has_stopped() and every time in @backlog.times() { moment <= time }
  claim identical(@schedule, old @schedule)
    and @stream.settled.keys == old @stream.settled.keys
    and @settled_times == old @settled_times
  claim fails == @has_stopped()
  claim if succeeds {
    @reported == old @reported + result.size and @reached == max(old @reached else moment, moment)
  }

  claim if succeeds {
    are_schedule_answers(
      result,
      old @reported,
      @schedule,
      @stream.settled.keys,
      @settled_times,
      report,
    )
  }

  @reached = later_of(@reached, moment)
  var answers = List<R>()
  while @schedule.get(@reported) is some(next) and next.end <= moment {
    invariant not @stream.has_report_failed and @stream.settled.keys == old @stream.settled.keys
    invariant @reported == old @reported + answers.size
    invariant @reported == 0 or is_complete(@schedule.nth(@reported - 1), @reached)
    invariant not is_complete(@schedule.nth(@reported), old @reached)
    invariant is_ready_for(
      @reported,
      @schedule,
      @settled_times,
      @times_in_next.items(),
      @stream.last_span(),
      @stream.waiting_count(),
    )
    invariant are_schedule_answers(
      answers,
      old @reported,
      @schedule,
      @stream.settled.keys,
      @settled_times,
      report,
    )

    proof next_is_newest(
      @reported,
      @schedule,
      @settled_times,
      @times_in_next.items(),
      @stream.last_span(),
      @stream.waiting_count(),
    )
    spec kept = @times_in_next.items()
    size = @times_in_next.size
    answers.push(@stream.report_newest(size, next, report))
    @reported += 1
    drop_earlier(edit @times_in_next, @schedule.get(@reported))
    proof ready_after_report(@reported, @schedule, @settled_times, kept, @times_in_next.items())
  }

  answers
}

// Drops the times that are before the period, or all of them if there's none.
inline fn drop_earlier(edit times: Deque<Moment>, period: Period?) {
  claim is_rest_of(times.items(), (old times).items(), period)

  while times.first() is some(oldest) and not has_begun(period, oldest) { times.pop_front() }
}

// Settles, drops or holds back one item. With no allowance, no other can come before it, so it
// needn't go through the backlog.
inline fn TimeFeed.accept(edit self, take key: K, moment: Moment) {
  spec old_times = (old self).accepted_times()
  proved require not @has_stopped()
  proved require @reached is some(reached) and moment - @allowance <= reached <= moment
  claim not @has_stopped() and identical(@schedule, old @schedule) and @allowance == old @allowance
  claim @reported == old @reported and @reached == old @reached
  claim @accepted().keys == with_item((old self).accepted().keys, old_times, old key, moment)
  claim @accepted_times() == with_item(old_times, old_times, moment, moment)

  proof place_is_found(self, moment)
  if @allowance == 0s {
    @settle(key, moment)
  } else if @schedule.has_ended(moment) {
    @dropped = proof_only(@dropped.with_item(key, moment))
  } else {
    @backlog.add(key, moment)
  }
}

// Passes an item on to the stream, once the periods that end by its time have been reported.
inline fn TimeFeed.settle(edit self, take key: K, moment: Moment) {
  proved require not @has_stopped() and @reached == moment
  proved require @allowance == 0s or not @schedule.is_over_by(moment)
  claim not @has_stopped() and identical(@schedule, old @schedule)
  claim @reported == old @reported and @reached == old @reached
  claim @stream.settled.keys == old @stream.settled.keys + [old key]
    and @settled_times == old @settled_times + [moment]

  proof ready_after_item(
    @reported,
    @schedule,
    @settled_times,
    @times_in_next.items(),
    @stream.last_span(),
    @stream.waiting_count(),
    moment,
  )
  is_in_next = has_begun(@schedule.get(@reported), moment)
  if is_in_next { @times_in_next.push_back(moment) }
  @stream.settle(key, is_in_next)
  @settled_times = proof_only(@settled_times + [moment])
}

inline fn has_begun(period: Period?, moment: Moment) -> Bool {
  period is some(Period { start, .. }) and start <= moment
}

// The claims above are written in terms of these definitions, which are never compiled.

// The key of each item that has been accepted, in order of time.
pub spec fn TimeFeed.accepted(self) -> KeyList<K> {
  KeyList { keys: @stream.settled.keys + @backlog.keys() + @dropped.keys }
}

spec fn TimeFeed.accepted_times(self) -> [Moment] {
  @settled_times + @backlog.times() + @dropped.times
}

spec data Dropped<K: Exact> { keys: List<K>, times: List<Moment> }

spec fn Dropped.with_item(self, key: K, time: Moment) -> Dropped<K> {
  Dropped {
    keys: with_item(@keys, @times, key, time),
    times: with_item(@times, @times, time, time),
  }
}

// A feed's private fields, for the laws in proved.stet.
pub spec data TimeState {
  schedule: Schedule,
  allowance: Duration,
  reported: Int,
  reached: Moment?,
  times: List<Moment>,
}

pub spec fn TimeFeed.state(self) -> TimeState {
  TimeState {
    schedule: @schedule,
    allowance: @allowance,
    reported: @reported,
    reached: @reached,
    times: @accepted_times(),
  }
}

pub spec fn TimeFeed.has_stopped(self) -> Bool { @stream.has_report_failed }

pub spec fn TimeFeed.is_new(self) -> Bool {
  @accepted_times().size == 0 and @reported == 0 and @reached is none and not @has_stopped()
}

// Whether these are the answers for the schedule's periods from number `first` on, in order.
spec fn are_schedule_answers<K: Key + Copy, threading, R: Owned, E>(
  answers: [R],
  first: Int,
  schedule: Schedule,
  keys: [K],
  times: [Moment],
  report: fn(Period, Window<K, threading>) -> R fails E,
) -> Bool {
  every n in first..first + answers.size {
    is_schedule_answer(answers[n - first], n, schedule, keys, times, report)
  }
}

spec fn is_schedule_answer<K: Key + Copy, threading, R: Owned, E>(
  answer: R,
  n: Int,
  schedule: Schedule,
  keys: [K],
  times: [Moment],
  report: fn(Period, Window<K, threading>) -> R fails E,
) -> Bool {
  schedule.nth(n) is some(period)
    and is_answer(
      answer,
      period,
      keys,
      period_span(schedule, n, times),
      period_span(schedule, n - 1, times),
      report,
    )
}

// Whether a batch with these times is accepted.
pub spec fn TimeFeed.accepts(self, times: [Moment]) -> Bool {
  not @has_stopped()
    and none_is_too_early(times, @reached, @allowance)
    and not (reached_after(times, @reached, @allowance) is some(reached) and @is_too_far(reached))
}

// Whether a batch with these times, which isn't accepted, is refused with this problem.
spec fn TimeFeed.is_problem_with(self, times: [Moment], problem: FeedProblem) -> Bool {
  match problem {
    :item_too_early(at) =>
      not @has_stopped() and is_first_too_early(at, times, @reached, @allowance)
    :too_many_periods => not @has_stopped() and none_is_too_early(times, @reached, @allowance)
    :report_failed => @has_stopped()
  }
}

// Whether reaching this moment would complete too many periods without end.
pub spec fn TimeFeed.is_too_far(self, moment: Moment) -> Bool {
  not @schedule.has_list() and is_complete(@schedule.nth(@reported + period_limit), moment)
}
