// Works out which items each window holds. All of the caller's input is checked here, so it's
// refused before any window has been reported.

import ./coverage { are_apart, end_before, is_covered }

// How many items ahead a loop over the caller's list asks for the memory that it will need. It only
// affects the speed.
pub const item_lookahead = 64

// The items from position `start` up to, but not including, `end`.
pub data Span { start: Size, end: Size }

// The time from `start` up to, but not including, `end`.
pub data Period { start: Moment, end: Moment }

// Why a call was refused. A number is the position of the first item or period that's at fault.
pub type Problem =
  | size_not_positive
  | step_not_positive
  | item_out_of_order(Size)
  | period_out_of_order(Size)
  | period_reversed(Size)

Problem is Shown {
  fn text(self) -> Text {
    match self {
      :size_not_positive => "a window's size has to be more than 0"
      :step_not_positive => "the step between windows has to be more than 0"
      :item_out_of_order(at) => "item {at} is earlier than the item before it"
      :period_out_of_order(at) => "period {at} starts or ends earlier than the period before it"
      :period_reversed(at) => "period {at} ends before it starts"
    }
  }
}

// `count` runs of `size` items. The first begins at the first item, and each later one `step` items
// further on.
pub type Runs { pub readonly count: Size, pub readonly size: Int, pub readonly step: Int }
  claim @size > 0 and @step > 0
  claim @count == 0 or (@count - 1) * @step + @size <= Size.largest()

// The spans that a window visits. Runs aren't listed, since there may be one for each item.
pub type Route = runs(Runs) | listed(List<Span>)

// Returns every run of `size` items that starts at a multiple of `step`.
pub fn of_items(item_count: Size, size: Int, step: Int) -> Runs fails Problem {
  claim fails == (size <= 0 or step <= 0)
  claim if succeeds {
    result.size == size
      and result.step == step
      and (result.count == 0 or (result.count - 1) * step + size <= item_count)
      and result.count * step + size > item_count
  }

  if size <= 0 { fail :size_not_positive }
  if step <= 0 { fail :step_not_positive }
  Runs { count: if size > item_count { 0 } else { (item_count - size) / step + 1 }, size, step }
}

pub inline fn Route.count(self) -> Size {
  match self {
    :runs(runs) => runs.count
    :listed(spans) => spans.size
  }
}

internal inline fn Route.at(self, n: Int) -> Span {
  proved require 0 <= n < @count()
  claim result == @span(n)

  match self {
    :runs(runs) => runs.at(n)
    :listed(spans) => spans[n]
  }
}

// Returns the runs of items that are in any of the spans.
internal fn Route.covered(self) -> List<Span> {
  spec size = @span(@count() - 1).end
  proved require @moves_forward(size)
  claim are_apart(result, size)
  claim every n in 0..@count() {
    leads_to(result, @span(n - 1).end, @span(n).start, @span(n).end)
  }

  match self {
    :runs(runs) => runs.covered()
    :listed(spans) => covered_by(spans)
  }
}

inline fn Runs.at(self, n: Int) -> Span {
  claim result.start == n * @step and result.end == n * @step + @size

  Span { start: n * @step, end: n * @step + @size }
}

// Returns the same as `covered_by` would for all of the runs.
fn Runs.covered(self) -> List<Span> {
  claim are_apart(result, if @count == 0 { 0 } else { (@count - 1) * @step + @size })
  claim every n in 0..@count {
    leads_to(result, if n == 0 { 0 } else { (n - 1) * @step + @size }, n * @step, n * @step + @size)
  }

  if @count == 0 or @step > @size { return List.filled_by(@count, n => @at(n)) }
  [Span { start: 0, end: @at(@count - 1).end }]
}

// Returns the span of the items whose time falls in each period. `time` is called once for each
// item, in order, even if the call fails.
pub fn of_periods<T>(items: [T], time: fn(T) -> Moment, periods: [Period]) -> List<Span>
    fails Problem {
  spec times = items.map(time)
  claim succeeds == (times_are_in_order(times) and periods_are_in_order(periods))
  claim if succeeds {
    result.size == periods.size and move_forward(result, items.size)
  }

  claim if succeeds {
    every n, span in result { is_span_of(span, periods[n], times) }
  }

  claim if fails problem { is_first_fault(problem, times, periods) }

  proof all_periods_are_in_order(periods)
  var spans = List.filled(periods.size, Span { start: items.size, end: items.size })
  var starts = 0, ends = 0, latest: Moment? = none, first_out_of_order: Size? = none
  for at, item in items {
    invariant spans.size == periods.size
      and 0 <= starts <= periods.size
      and 0 <= ends <= periods.size
    invariant if periods_are_in_order(periods) {
      are_found_in_order(spans, starts, ends, at, items.size)
    }

    invariant if first_out_of_order is some(fault) {
      fault < at and is_first_early_time(times, fault)
    }

    invariant latest == times[..at].last()
    invariant (first_out_of_order is none) == times_are_in_order(times[..at])
    invariant if first_out_of_order is none and periods_are_in_order(periods) {
      every n, span in spans {
        is_edge(span.start, n < starts, periods[n].start, times, at)
          and is_edge(span.end, n < ends, periods[n].end, times, at)
      }
    }

    items.prefetch(at + item_lookahead)
    moment = time(item)
    if latest is some(before) and moment < before and first_out_of_order is none {
      first_out_of_order = at
    }

    latest = moment
    spec before = spans
    spec (old_starts, old_ends) = (starts, ends)
    while starts < periods.size and periods[starts].start <= moment {
      invariant old_starts <= starts <= periods.size == spans.size
      invariant every n, span in spans {
        span.end == before[n].end
          and if old_starts <= n < starts {
            span.start == at and periods[n].start <= moment
          } else {
            span.start == before[n].start
          }
      }

      spans[starts].start = at
      starts += 1
    }

    spec started = spans
    while ends < periods.size and periods[ends].end <= moment {
      invariant old_ends <= ends <= periods.size == spans.size
      invariant every n, span in spans {
        span.start == started[n].start
          and if old_ends <= n < ends {
            span.end == at and periods[n].end <= moment
          } else {
            span.end == started[n].end
          }
      }

      spans[ends].end = at
      ends += 1
    }
  }

  if first_out_of_order is some(at) { fail :item_out_of_order(at) }
  check_periods(periods)
  spans
}

pub fn check_periods(periods: [Period]) fails Problem {
  claim succeeds == periods_are_in_order(periods)
  claim if fails problem { is_first_bad_period(problem, periods) }

  for at, period in periods {
    if period.end < period.start { fail :period_reversed(at) }
    if at > 0 and (period.start < periods[at - 1].start or period.end < periods[at - 1].end) {
      fail :period_out_of_order(at)
    }
  }
}

// Returns the runs of items that are in any of the spans, which have to move forward.
fn covered_by(spans: [Span]) -> List<Span> {
  spec size = end_before(spans, spans.size)
  proved require move_forward(spans, size)
  claim are_apart(result, size)
  claim every n, span in spans { leads_to(result, end_before(spans, n), span.start, span.end) }

  proof all_move_forward(spans, size)
  var runs = List<Span>()
  for n, span in spans {
    // The runs cover just what the spans so far do.
    invariant every at in 0..size { is_covered(runs, at) == is_covered(spans[..n], at) }

    if edit runs.last() is some(run) and span.start <= run.end {
      run.end = span.end
    } else {
      runs.push(span)
    }
  }

  runs
}

// Returns the periods of length `size` that fit in this one. The first starts with it, and each
// later one `step` further on.
pub fn Period.windows(self, size: Duration, step: Duration) -> List<Period> fails Problem {
  claim fails == (size <= 0s or step <= 0s or @end < @start)
  claim if fails problem {
    match problem {
      :size_not_positive => size <= 0s
      :step_not_positive => step <= 0s
      :period_reversed(at) => at == 0 and @end < @start
      else => false
    }
  }

  claim if succeeds {
    every n, period in result {
      period.start.micros() == @start.micros() + n * step.micros()
        and period.end.micros() == period.start.micros() + size.micros()
        and period.end <= @end
    }
  }

  claim if succeeds {
    @start.micros() + result.size * step.micros() + size.micros() > @end.micros()
  }

  claim if succeeds { periods_are_in_order(result) }

  if size <= 0s { fail :size_not_positive }
  if step <= 0s { fail :step_not_positive }
  if @end < @start { fail :period_reversed(0) }
  if size > @end - @start { return [] }

  List.filled_by((@end - @start - size) / step + 1, n => {
    start = @start + step * n
    Period { start, end: start + size }
  })
}

// The span with this number. A window starts out empty, so that's the span before the first.
pub spec fn Route.span(self, n: Int) -> Span {
  if n < 0 or n >= @count() { return Span { start: 0, end: 0 } }
  match self {
    :runs(runs) => Span { start: n * runs.step, end: n * runs.step + runs.size }
    :listed(spans) => spans[n]
  }
}

pub spec fn Route.moves_forward(self, item_count: Int) -> Bool {
  every n in 0..@count() {
    @span(n - 1).start <= @span(n).start <= @span(n).end <= item_count
      and @span(n - 1).end <= @span(n).end
  }
}

// Whether one window can visit the spans in turn, without either of its ends going back.
pub spec fn move_forward(spans: [Span], item_count: Int) -> Bool {
  (every span in spans { span.start <= span.end <= item_count }) and every at in 1..spans.size {
    spans[at - 1].start <= spans[at].start and spans[at - 1].end <= spans[at].end
  }
}

pub proof fn all_move_forward(spans: [Span], item_count: Int) {
  require move_forward(spans, item_count)
  claim every later in 0..spans.size {
    every at in 0..later {
      spans[at].start <= spans[later].start and spans[at].end <= spans[later].end
    }
  }
}

// Whether the runs cover start..end, and nothing in any gap between `earlier_end` and that.
pub spec fn leads_to(runs: [Span], earlier_end: Int, start: Int, end: Int) -> Bool {
  (every at in earlier_end..start { not is_covered(runs, at) })
    and every at in start..end { is_covered(runs, at) }
}

// Whether the problem names the first item that's at fault, or if there's none, the first period.
pub spec fn is_first_fault(problem: Problem, times: [Moment], periods: [Period]) -> Bool {
  if problem is :item_out_of_order(at) { return is_first_early_time(times, at) }
  times_are_in_order(times) and is_first_bad_period(problem, periods)
}

spec fn is_first_early_time(times: [Moment], at: Int) -> Bool {
  0 < at < times.size and times[at] < times[at - 1] and times_are_in_order(times[..at])
}

spec fn is_first_bad_period(problem: Problem, periods: [Period]) -> Bool {
  match problem {
    :period_reversed(at) => at < periods.size
      and periods_are_in_order(periods[..at])
      and periods[at].end < periods[at].start
    :period_out_of_order(at) => 0 < at < periods.size
      and periods_are_in_order(periods[..at])
      and periods[at].start <= periods[at].end
      and (periods[at].start < periods[at - 1].start or periods[at].end < periods[at - 1].end)
    else => false
  }
}

pub spec fn times_are_in_order(times: [Moment]) -> Bool {
  every later in 0..times.size {
    every at in 0..later { times[at] <= times[later] }
  }
}

pub spec fn periods_are_in_order(periods: [Period]) -> Bool {
  (every period in periods { period.start <= period.end }) and every at in 1..periods.size {
    periods[at - 1].start <= periods[at].start and periods[at - 1].end <= periods[at].end
  }
}

// Whether the span has just the times that fall in the period.
pub spec fn is_span_of(span: Span, period: Period, times: [Moment]) -> Bool {
  every at, time in times {
    (span.start <= at < span.end) == (period.start <= time < period.end)
  }
}

spec fn is_edge(edge: Int, is_found: Bool, moment: Moment, times: [Moment], done: Int) -> Bool {
  0 <= done <= times.size
    and (if is_found { 0 <= edge < done and moment <= times[edge] } else { edge == times.size })
    and every at in 0..min(edge, done) { times[at] < moment }
}

// Whether the first `starts` spans have their starts and the first `ends` their ends, each in order
// and no later than `at`. That holds whatever the times are.
spec fn are_found_in_order(spans: [Span], starts: Int, ends: Int, at: Int, size: Int) -> Bool {
  ends <= starts and move_forward(spans, size) and every n, span in spans {
    (if n < starts { span.start <= at } else { span.start == size })
      and (if n < ends { span.end <= at } else { span.end == size })
  }
}

proof fn all_periods_are_in_order(periods: [Period]) {
  claim if periods_are_in_order(periods) {
    every later in 0..periods.size {
      every at in 0..later {
        periods[at].start <= periods[later].start and periods[at].end <= periods[later].end
      }
    }
  }
}
