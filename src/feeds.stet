// Feeds, which are given a log a batch at a time, and report each window when it's complete.

import ./spans { Problem }
import ./stream { Stream }
import ./window { Window }

// Why a feed refused a call. These aren't cases of Problem, so that a caller's `match` on that
// doesn't have to name them.
pub type FeedProblem = | report_failed

FeedProblem is Shown {
  fn text(self) -> Text {
    match self {
      :report_failed => "the feed has stopped, because an earlier report failed"
    }
  }
}

// A feed whose windows are measured in items.
pub type ItemFeed<K: Key + Copy + Owned, threaded> {
  size: Int,
  step: Int,

  // How many more items it takes to complete the next window.
  missing: Int,
  stream: Stream<K, threaded>,
}

// Opens a feed for windows of `size` items. The first begins at the first item, and each later one
// `step` items further on.
pub fn ItemFeed.new(size: Int, step: Int) -> ItemFeed<K, threaded> fails Problem {
  if size <= 0 { fail :size_not_positive }
  if step <= 0 { fail :step_not_positive }
  ItemFeed { size, step, missing: size, stream: Stream.empty() }
}

// Accepts the next items, and returns what `report` makes of each window that they complete.
//
// `key` is called once for each item. If `report` fails, the feed stops there for good.
pub fn ItemFeed.add<K, threaded, T, R: Owned, E>(
  edit self,
  items: [T],
  key: fn(T) -> K,
  report: fn(Window<K, threaded>) -> R fails E,
) -> List<R> fails FeedProblem | E {
  if @stream.has_report_failed { fail FeedProblem.report_failed }

  var answers = List<R>()
  for item in items {
    @stream.accept(key(item), is_in_next: @missing <= @size)
    @missing -= 1
    if @missing == 0 {
      @missing = @step
      answers.push(@stream.report_newest(@size, report))
    }
  }

  answers
}
