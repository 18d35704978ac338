// Works out which items each window holds. All of the caller's input is checked here, so it's
// refused before any window has been reported.

// The items from position `start` up to, but not including, `end`.
pub data Span { start: Size, end: Size }

// Why a call was refused.
pub type Problem = size_not_positive | step_not_positive

Problem is Shown {
  fn text(self) -> Text {
    match self {
      :size_not_positive => "a window's size has to be more than 0"
      :step_not_positive => "the step between windows has to be more than 0"
    }
  }
}

// Returns every run of `size` items that starts at a multiple of `step`.
pub fn of_items(item_count: Size, size: Int, step: Int) -> List<Span> fails Problem {
  if size <= 0 { fail :size_not_positive }
  if step <= 0 { fail :step_not_positive }
  if size > item_count { return [] }

  List.filled_by((item_count - size) / step + 1, n => Span {
    start: n * step,
    end: n * step + size,
  })
}
