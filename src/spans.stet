// Works out which items each window holds. All of the caller's input is checked here, so it's
// refused before any window has been reported.

// The items from position `start` up to, but not including, `end`.
pub data Span { start: Size, end: Size }

// The time from `start` up to, but not including, `end`.
pub data Period { start: Moment, end: Moment }

// Why a call was refused. A number is the position of the first item or period that's at fault.
pub type Problem =
  | size_not_positive
  | step_not_positive
  | item_out_of_order(Size)
  | period_out_of_order(Size)
  | period_reversed(Size)

Problem is Shown {
  fn text(self) -> Text {
    match self {
      :size_not_positive => "a window's size has to be more than 0"
      :step_not_positive => "the step between windows has to be more than 0"
      :item_out_of_order(at) => "item {at} is earlier than the item before it"
      :period_out_of_order(at) => "period {at} starts or ends earlier than the period before it"
      :period_reversed(at) => "period {at} ends before it starts"
    }
  }
}

// Returns every run of `size` items that starts at a multiple of `step`.
pub fn of_items(item_count: Size, size: Int, step: Int) -> List<Span> fails Problem {
  claim fails == (size <= 0 or step <= 0)
  claim if succeeds {
    (every n, span in result { span.start == n * step and span.end == n * step + size })
      and result.size * step + size > item_count
      and move_forward(result, item_count)
  }

  if size <= 0 { fail :size_not_positive }
  if step <= 0 { fail :step_not_positive }
  if size > item_count { return [] }

  List.filled_by((item_count - size) / step + 1, n => Span {
    start: n * step,
    end: n * step + size,
  })
}

// Returns the span of the times that fall in each period.
pub fn of_periods(times: [Moment], periods: [Period]) -> List<Span> fails Problem {
  claim succeeds == (times_are_in_order(times) and periods_are_in_order(periods))
  claim if succeeds {
    result.size == periods.size
      and (every n, span in result { is_span_of(span, periods[n], times) })
      and move_forward(result, times.size)
  }

  check_times(times)
  check_periods(periods)

  var spans = List<Span>(), start: Size = 0, end: Size = 0
  for at, period in periods {
    invariant if at == 0 {
      start == 0 and end == 0
    } else {
      spans[at - 1] == Span { start, end }
        and splits_at(times, start, periods[at - 1].start)
        and splits_at(times, end, periods[at - 1].end)
    }

    start = skip_earlier(times, start, period.start)
    end = skip_earlier(times, end, period.end)
    spans.push(Span { start, end })
  }

  spans
}

fn check_times(times: [Moment]) fails Problem {
  claim succeeds == times_are_in_order(times)

  for at in 1..times.size {
    if times[at] < times[at - 1] { fail :item_out_of_order(at) }
  }
}

fn check_periods(periods: [Period]) fails Problem {
  claim succeeds == periods_are_in_order(periods)

  for at, period in periods {
    if period.end < period.start { fail :period_reversed(at) }
    if at > 0 and (period.start < periods[at - 1].start or period.end < periods[at - 1].end) {
      fail :period_out_of_order(at)
    }
  }
}

// Returns the first position from `start` on whose time isn't before `moment`.
fn skip_earlier(times: [Moment], start: Size, moment: Moment) -> Size {
  proved require times_are_in_order(times) and start <= times.size
  proved require every at in 0..start { times[at] < moment }
  claim start <= result and splits_at(times, result, moment)

  var at = start
  while at < times.size and times[at] < moment { at += 1 }
  at
}

// Returns the runs of items that are in any of the spans, which have to move forward.
pub fn covered_by(spans: [Span]) -> List<Span> {
  var runs = List<Span>()
  for span in spans {
    if edit runs.last() is some(run) and span.start <= run.end {
      run.end = span.end
    } else {
      runs.push(span)
    }
  }

  runs
}

// Returns the periods of length `size` that fit in this one. The first starts with it, and each
// later one `step` further on.
pub fn Period.windows(self, size: Duration, step: Duration) -> List<Period> fails Problem {
  claim fails == (size <= 0s or step <= 0s or @end < @start)
  claim if succeeds {
    every n, period in result {
      period.start.micros() == @start.micros() + n * step.micros()
        and period.end.micros() == period.start.micros() + size.micros()
        and period.end <= @end
    }
  }

  claim if succeeds {
    @start.micros() + result.size * step.micros() + size.micros() > @end.micros()
  }

  claim if succeeds { periods_are_in_order(result) }

  if size <= 0s { fail :size_not_positive }
  if step <= 0s { fail :step_not_positive }
  if @end < @start { fail :period_reversed(0) }
  if size > @end - @start { return [] }

  List.filled_by((@end - @start - size) / step + 1, n => {
    start = @start + step * n
    Period { start, end: start + size }
  })
}

// Whether one window can visit the spans in turn, without either of its ends going back.
pub spec fn move_forward(spans: [Span], item_count: Int) -> Bool {
  (every span in spans { span.start <= span.end <= item_count }) and every at in 1..spans.size {
    spans[at - 1].start <= spans[at].start and spans[at - 1].end <= spans[at].end
  }
}

pub spec fn times_are_in_order(times: [Moment]) -> Bool {
  every later in 0..times.size {
    every at in 0..later { times[at] <= times[later] }
  }
}

pub spec fn periods_are_in_order(periods: [Period]) -> Bool {
  (every period in periods { period.start <= period.end }) and every at in 1..periods.size {
    periods[at - 1].start <= periods[at].start and periods[at - 1].end <= periods[at].end
  }
}

// Whether the span has just the times that fall in the period.
pub spec fn is_span_of(span: Span, period: Period, times: [Moment]) -> Bool {
  every at, time in times {
    (span.start <= at < span.end) == (period.start <= time < period.end)
  }
}

// Whether the times before `position` are just those that are before `moment`.
spec fn splits_at(times: [Moment], position: Int, moment: Moment) -> Bool {
  position <= times.size and every at, time in times { (at < position) == (time < moment) }
}
