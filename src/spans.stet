// Works out which items each window holds. All of the caller's input is checked here, so it's
// refused before any window has been reported.

// The items from position `start` up to, but not including, `end`.
pub data Span { start: Size, end: Size }

// The time from `start` up to, but not including, `end`.
pub data Period { start: Moment, end: Moment }

// Why a call was refused. A number is the position of the first item or period that's at fault.
pub type Problem =
  | size_not_positive
  | step_not_positive
  | item_out_of_order(Size)
  | period_out_of_order(Size)
  | period_reversed(Size)

Problem is Shown {
  fn text(self) -> Text {
    match self {
      :size_not_positive => "a window's size has to be more than 0"
      :step_not_positive => "the step between windows has to be more than 0"
      :item_out_of_order(at) => "item {at} is earlier than the item before it"
      :period_out_of_order(at) => "period {at} starts or ends earlier than the period before it"
      :period_reversed(at) => "period {at} ends before it starts"
    }
  }
}

// `count` runs of `size` items. The first begins at the first item, and each later one `step` items
// further on.
pub data Runs { count: Size, size: Int, step: Int }

// Returns every run of `size` items that starts at a multiple of `step`.
pub fn of_items(item_count: Size, size: Int, step: Int) -> Runs fails Problem {
  claim fails == (size <= 0 or step <= 0)
  claim if succeeds {
    result.size == size
      and result.step == step
      and (result.count == 0 or (result.count - 1) * step + size <= item_count)
      and result.count * step + size > item_count
  }

  if size <= 0 { fail :size_not_positive }
  if step <= 0 { fail :step_not_positive }
  Runs { count: if size > item_count { 0 } else { (item_count - size) / step + 1 }, size, step }
}

pub inline fn Runs.at(self, n: Int) -> Span {
  claim result.start == n * @step and result.end == n * @step + @size

  Span { start: n * @step, end: n * @step + @size }
}

// Returns the same as `covered_by` would for all of the runs.
pub fn Runs.covered(self) -> List<Span> {
  if @count == 0 or @step > @size { return List.filled_by(@count, n => @at(n)) }
  [Span { start: 0, end: @at(@count - 1).end }]
}

// Returns the span of the items whose time falls in each period. `time` is called once for each
// item, in order, even if the call fails.
pub fn of_periods<T>(items: [T], time: fn(T) -> Moment, periods: [Period]) -> List<Span>
    fails Problem {
  spec times = items.map(time)
  claim succeeds == (times_are_in_order(times) and periods_are_in_order(periods))
  claim if succeeds {
    result.size == periods.size
      and (every n, span in result { is_span_of(span, periods[n], times) })
      and move_forward(result, times.size)
  }

  var spans = List.filled(periods.size, Span { start: items.size, end: items.size })
  var starts = 0, ends = 0, latest: Moment? = none, first_out_of_order: Size? = none
  for at, item in items {
    invariant spans.size == periods.size
      and 0 <= starts <= periods.size
      and 0 <= ends <= periods.size
    invariant latest == times[..at].last()
    invariant (first_out_of_order is none) == times_are_in_order(times[..at])
    invariant if first_out_of_order is none and periods_are_in_order(periods) {
      every n, span in spans {
        is_edge(span.start, n < starts, periods[n].start, times, at)
          and is_edge(span.end, n < ends, periods[n].end, times, at)
      }
    }

    items.prefetch(at + 64)
    moment = time(item)
    if latest is some(before) and moment < before and first_out_of_order is none {
      first_out_of_order = at
    }

    latest = moment
    while starts < periods.size and periods[starts].start <= moment {
      spans[starts].start = at
      starts += 1
    }

    while ends < periods.size and periods[ends].end <= moment {
      spans[ends].end = at
      ends += 1
    }
  }

  if first_out_of_order is some(at) { fail :item_out_of_order(at) }
  check_periods(periods)
  spans
}

fn check_periods(periods: [Period]) fails Problem {
  claim succeeds == periods_are_in_order(periods)

  for at, period in periods {
    if period.end < period.start { fail :period_reversed(at) }
    if at > 0 and (period.start < periods[at - 1].start or period.end < periods[at - 1].end) {
      fail :period_out_of_order(at)
    }
  }
}

// Returns the runs of items that are in any of the spans, which have to move forward.
pub fn covered_by(spans: [Span]) -> List<Span> {
  var runs = List<Span>()
  for span in spans {
    if edit runs.last() is some(run) and span.start <= run.end {
      run.end = span.end
    } else {
      runs.push(span)
    }
  }

  runs
}

// Returns the periods of length `size` that fit in this one. The first starts with it, and each
// later one `step` further on.
pub fn Period.windows(self, size: Duration, step: Duration) -> List<Period> fails Problem {
  claim fails == (size <= 0s or step <= 0s or @end < @start)
  claim if succeeds {
    every n, period in result {
      period.start.micros() == @start.micros() + n * step.micros()
        and period.end.micros() == period.start.micros() + size.micros()
        and period.end <= @end
    }
  }

  claim if succeeds {
    @start.micros() + result.size * step.micros() + size.micros() > @end.micros()
  }

  claim if succeeds { periods_are_in_order(result) }

  if size <= 0s { fail :size_not_positive }
  if step <= 0s { fail :step_not_positive }
  if @end < @start { fail :period_reversed(0) }
  if size > @end - @start { return [] }

  List.filled_by((@end - @start - size) / step + 1, n => {
    start = @start + step * n
    Period { start, end: start + size }
  })
}

// Whether one window can visit the spans in turn, without either of its ends going back.
pub spec fn move_forward(spans: [Span], item_count: Int) -> Bool {
  (every span in spans { span.start <= span.end <= item_count }) and every at in 1..spans.size {
    spans[at - 1].start <= spans[at].start and spans[at - 1].end <= spans[at].end
  }
}

pub spec fn times_are_in_order(times: [Moment]) -> Bool {
  every later in 0..times.size {
    every at in 0..later { times[at] <= times[later] }
  }
}

pub spec fn periods_are_in_order(periods: [Period]) -> Bool {
  (every period in periods { period.start <= period.end }) and every at in 1..periods.size {
    periods[at - 1].start <= periods[at].start and periods[at - 1].end <= periods[at].end
  }
}

// Whether the span has just the times that fall in the period.
pub spec fn is_span_of(span: Span, period: Period, times: [Moment]) -> Bool {
  every at, time in times {
    (span.start <= at < span.end) == (period.start <= time < period.end)
  }
}

spec fn is_edge(edge: Int, is_found: Bool, moment: Moment, times: [Moment], done: Int) -> Bool {
  0 <= done <= times.size
    and (if is_found { 0 <= edge < done and moment <= times[edge] } else { edge == times.size })
    and every at in 0..min(edge, done) { times[at] < moment }
}
