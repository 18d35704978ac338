// Feeds, which are given a log a batch at a time, and report each window when it's complete.

import ./schedule { Schedule }
import ./spans { Period, Problem }
import ./stream { Stream }
import ./window { Window }

// The most periods without end that one call may complete. A mistyped year could otherwise ask for
// more answers than the memory holds.
const period_limit = 10_000_000

// Why a feed refused a call. These aren't cases of Problem, so that a caller's `match` on that
// doesn't have to name them. A number is the position in the batch of the first item at fault.
pub type FeedProblem = item_too_early(Size) | too_many_periods | report_failed

FeedProblem is Shown {
  fn text(self) -> Text {
    match self {
      :item_too_early(at) => "item {at} is earlier than the item before it, or than the clock"
      :too_many_periods => "the call would complete more than {period_limit.with_commas()} periods"
      :report_failed => "the feed has stopped, because an earlier report failed"
    }
  }
}

// A feed whose windows are measured in items.
pub type ItemFeed<K: Key + Copy + Owned, threaded> {
  size: Int,
  step: Int,

  // How many more items it takes to complete the next window.
  missing: Int,
  stream: Stream<K, threaded>,
}

// Opens a feed for windows of `size` items. The first begins at the first item, and each later one
// `step` items further on.
pub fn ItemFeed.new(size: Int, step: Int) -> ItemFeed<K, threaded> fails Problem {
  if size <= 0 { fail :size_not_positive }
  if step <= 0 { fail :step_not_positive }
  ItemFeed { size, step, missing: size, stream: Stream.empty() }
}

// Accepts the next items, and returns what `report` makes of each window that they complete.
//
// `key` is called once for each item. If `report` fails, the feed stops there for good.
pub fn ItemFeed.add<K, threaded, T, R: Owned, E>(
  edit self,
  items: [T],
  key: fn(T) -> K,
  report: fn(Window<K, threaded>) -> R fails E,
) -> List<R> fails FeedProblem | E {
  if @stream.has_report_failed { fail FeedProblem.report_failed }

  var answers = List<R>()
  for item in items {
    @stream.accept(key(item), is_in_next: @missing <= @size)
    @missing -= 1
    if @missing == 0 {
      @missing = @step
      answers.push(@stream.report_newest(@size, report))
    }
  }

  answers
}

// A feed whose windows are periods of time.
pub type TimeFeed<K: Key + Copy + Owned, threaded> {
  schedule: Schedule,

  // How many periods have been reported, which is also the number of the next.
  reported: Int = 0,

  // The latest moment that an item or the clock has reached.
  reached: Moment? = none,

  // The times of the items that are in the next period so far. They're always the newest items.
  times_in_next: Deque<Moment> = Deque(),
  stream: Stream<K, threaded>,
}

// Opens a feed for these periods. None may start or end earlier than the one before it.
pub fn TimeFeed.listed(take periods: List<Period>) -> TimeFeed<K, threaded> fails Problem {
  TimeFeed { schedule: Schedule.listed(periods), stream: Stream.empty() }
}

// Opens a feed for periods of length `size`, without end. The first begins at `start`, and each
// later one `step` further on. A call that would complete more than ten million is refused.
pub fn TimeFeed.endless(start: Moment, size: Duration, step: Duration) -> TimeFeed<K, threaded>
    fails Problem {
  TimeFeed { schedule: Schedule.endless(start, size, step), stream: Stream.empty() }
}

// Accepts the next items, and returns what `report` makes of each period that they complete. That
// takes an item at or after the period's end.
//
// No item may be earlier than the one before it, or than the clock. A batch that's refused changes
// nothing. `key` and `time` are called once for each item that's accepted. If `report` fails, the
// feed stops there for good.
pub fn TimeFeed.add<K, threaded, T, R: Owned, E>(
  edit self,
  items: [T],
  key: fn(T) -> K,
  time: fn(T) -> Moment,
  report: fn(Period, Window<K, threaded>) -> R fails E,
) -> List<R> fails FeedProblem | E {
  if @stream.has_report_failed { fail FeedProblem.report_failed }
  times = items.map(time)
  check_order(times, @reached)
  if times.last() is some(last) { @check_limit(last) }

  var answers = List<R>()
  for at, item in items {
    @reach(times[at], report, edit answers)
    @accept(key(item), times[at])
  }

  answers
}

// Says that the clock has reached `moment`, and returns what `report` makes of each period that
// this completes, even an empty one. If an item or the clock was already there, it does nothing.
pub fn TimeFeed.advance_to<K, threaded, R: Owned, E>(
  edit self,
  moment: Moment,
  report: fn(Period, Window<K, threaded>) -> R fails E,
) -> List<R> fails FeedProblem | E {
  if @stream.has_report_failed { fail FeedProblem.report_failed }
  @check_limit(moment)

  var answers = List<R>()
  @reach(moment, report, edit answers)
  answers
}

fn check_order(times: [Moment], reached: Moment?) fails FeedProblem {
  var latest = reached
  for at, moment in times {
    if latest is some(before) and moment < before { fail :item_too_early(at) }
    latest = moment
  }
}

fn TimeFeed.check_limit(self, moment: Moment) fails FeedProblem {
  if @schedule.endless_count_by(moment) is some(count) and count - @reported > period_limit {
    fail :too_many_periods
  }
}

// Reports each period that's left and ends by `moment`.
inline fn TimeFeed.reach<K, threaded, R: Owned, E>(
  edit self,
  moment: Moment,
  report: fn(Period, Window<K, threaded>) -> R fails E,
  edit answers: List<R>,
) fails E {
  while @schedule.get(@reported) is some(period) and period.end <= moment {
    answers.push(@stream.report_newest(@times_in_next.size, window => report(period, window)))
    @reported += 1
    while @times_in_next.first() is some(oldest) and not @has_next_begun(oldest) {
      @times_in_next.pop_front()
    }
  }

  @reached = max(@reached else moment, moment)
}

inline fn TimeFeed.accept(edit self, take key: K, moment: Moment) {
  is_in_next = @has_next_begun(moment)
  if is_in_next { @times_in_next.push_back(moment) }
  @stream.accept(key, is_in_next)
}

inline fn TimeFeed.has_next_begun(self, moment: Moment) -> Bool {
  @schedule.get(@reported) is some(next) and next.start <= moment
}
