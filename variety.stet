// Gives the distinct count, most common keys, newcomers and departures for every sliding window of
// a list. It slides across once, and updates its tallies as items enter and leave.

pub module

import ./src/item_feed
import ./src/refusals
import ./src/schedule
import ./src/spans
import ./src/stream
import ./src/time_feed
import ./src/window as windows

// A report is given a Window, which it can ask about its keys.
pub type Window<K: Key + Copy> = windows.Window<K, 0>
pub type Counted<K> = windows.Counted<K>
pub type Period = spans.Period
pub type Problem = spans.Problem

// A feed gives the same answers for a log that's still growing.
pub type ItemFeed<K: Key + Copy + Owned> = item_feed.ItemFeed<K, 0>
pub type TimeFeed<K: Key + Copy + Owned> = time_feed.TimeFeed<K, 0>
pub type FeedProblem = refusals.FeedProblem
pub type NegativeAllowance = refusals.NegativeAllowance

// Returns what `report` makes of each window of `size` items. The first begins at the first item,
// and each later one `step` items further on. Only whole windows are reported.
//
// `key` is called once for each item. If `report` fails, the slide stops there.
pub fn by_items<T, K: Key + Copy, R: Owned, E>(
  items: [T],
  key: fn(T) -> K,
  size: Int,
  step: Int,
  report: fn(Window<K>) -> R fails E,
) -> List<R> fails Problem | E {
  windows.by_items(items, key, size, step, report)
}

// Returns what `report` makes of each period and the window of items whose time falls in it, even
// if there are none. `Period.windows` makes periods of one length.
//
// The items have to be in order of time, and no period may start or end earlier than the one before
// it. `key` and `time` are called once for each item. If `report` fails, the slide stops there.
pub fn by_time<T, K: Key + Copy, R: Owned, E>(
  items: [T],
  key: fn(T) -> K,
  time: fn(T) -> Moment,
  periods: [Period],
  report: fn(Period, Window<K>) -> R fails E,
) -> List<R> fails Problem | E {
  windows.by_time(items, key, time, periods, report)
}

// Only claims need the rest. They're the types of `feed.state()` and `feed.accepted()`, by which a
// claim can speak of a feed's private fields, as in `feed.state().allowance == 0s`.
pub type ItemState = item_feed.ItemState
pub type TimeState = time_feed.TimeState
pub type Schedule = schedule.Schedule
pub type Accepted<K> = stream.KeyList<K>
