// The ways in which a feed refuses a call. Those that it shares with a call on a whole list are in
// spans.stet.

// The most periods without end that one call may complete. A mistyped year could otherwise ask for
// more answers than the memory holds.
pub const period_limit = 10_000_000

// Why a feed refused a call. These aren't cases of Problem, so that a caller's `match` on that
// doesn't have to name them. A number is the position in the batch of the first item at fault.
pub type FeedProblem = item_too_early(Size) | too_many_periods | report_failed

FeedProblem is Shown {
  fn text(self) -> Text {
    match self {
      :item_too_early(at) => "item {at} is earlier than the item before it, or than the clock"
      :too_many_periods => "the call would complete more than {period_limit.with_commas()} periods"
      :report_failed => "the feed has stopped, because an earlier report failed"
    }
  }
}

// Why an allowance was refused. It has a type of its own, and calls of its own that fail with it,
// so that a caller who names no allowance has no new failure to handle.
pub data NegativeAllowance {}

NegativeAllowance is Shown {
  fn text(self) -> Text { "a feed's allowance can't be negative" }
}
