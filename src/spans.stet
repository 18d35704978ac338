// Works out which items each window holds. All of the caller's input is checked here, so it's
// refused before any window has been reported.

// The items from position `start` up to, but not including, `end`.
pub data Span { start: Size, end: Size }

// The time from `start` up to, but not including, `end`.
pub data Period { start: Moment, end: Moment }

// Why a call was refused. A number is the position of the first item or period that's at fault.
pub type Problem =
  | size_not_positive
  | step_not_positive
  | item_out_of_order(Size)
  | period_out_of_order(Size)
  | period_reversed(Size)

Problem is Shown {
  fn text(self) -> Text {
    match self {
      :size_not_positive => "a window's size has to be more than 0"
      :step_not_positive => "the step between windows has to be more than 0"
      :item_out_of_order(at) => "item {at} is earlier than the item before it"
      :period_out_of_order(at) => "period {at} starts or ends earlier than the period before it"
      :period_reversed(at) => "period {at} ends before it starts"
    }
  }
}

// Returns every run of `size` items that starts at a multiple of `step`.
pub fn of_items(item_count: Size, size: Int, step: Int) -> List<Span> fails Problem {
  if size <= 0 { fail :size_not_positive }
  if step <= 0 { fail :step_not_positive }
  if size > item_count { return [] }

  List.filled_by((item_count - size) / step + 1, n => Span {
    start: n * step,
    end: n * step + size,
  })
}

// Returns the span of the times that fall in each period.
pub fn of_periods(times: [Moment], periods: [Period]) -> List<Span> fails Problem {
  check_times(times)
  check_periods(periods)

  var spans = List<Span>(), start: Size = 0, end: Size = 0
  for period in periods {
    start = skip_earlier(times, start, period.start)
    end = skip_earlier(times, end, period.end)
    spans.push(Span { start, end })
  }

  spans
}

fn check_times(times: [Moment]) fails Problem {
  for at in 1..times.size {
    if times[at] < times[at - 1] { fail :item_out_of_order(at) }
  }
}

fn check_periods(periods: [Period]) fails Problem {
  for at, period in periods {
    if period.end < period.start { fail :period_reversed(at) }
    if at > 0 and (period.start < periods[at - 1].start or period.end < periods[at - 1].end) {
      fail :period_out_of_order(at)
    }
  }
}

// Returns the first position from `start` on whose time isn't before `moment`.
fn skip_earlier(times: [Moment], start: Size, moment: Moment) -> Size {
  var at = start
  while at < times.size and times[at] < moment { at += 1 }
  at
}

// Returns the periods of length `size` that fit in this one. The first starts with it, and each
// later one `step` further on.
pub fn Period.windows(self, size: Duration, step: Duration) -> List<Period> fails Problem {
  if size <= 0s { fail :size_not_positive }
  if step <= 0s { fail :step_not_positive }
  if @end < @start { fail :period_reversed(0) }
  if size > @end - @start { return [] }

  List.filled_by((@end - @start - size) / step + 1, n => {
    start = @start + step * n
    Period { start, end: start + size }
  })
}
