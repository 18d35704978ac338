// The same names as variety.stet has, with the same answers. These calls also look keys up and copy
// them on all cores, which is faster for a long list. So a key can't hold a host's handle that has
// to stay on its thread. The functions that you pass still run on your own thread, in order.

pub module

import ./src/item_feed
import ./src/time_feed
import ./src/window as windows
import ./variety

pub type Window<K: Key + Copy> = windows.Window<K, 1>
pub type Counted<K> = variety.Counted<K>
pub type Period = variety.Period
pub type Problem = variety.Problem

// A feed copies long answers on all cores, but looks keys up on your own thread.
pub type ItemFeed<K: Key + Copy + Owned> = item_feed.ItemFeed<K, 1>
pub type TimeFeed<K: Key + Copy + Owned> = time_feed.TimeFeed<K, 1>
pub type FeedProblem = variety.FeedProblem
pub type NegativeAllowance = variety.NegativeAllowance

// See `variety.by_items`.
pub fn by_items<T, K: Key + Copy, R: Owned, E>(
  items: [T],
  key: fn(T) -> K,
  size: Int,
  step: Int,
  report: fn(Window<K>) -> R fails E,
) -> List<R> fails Problem | E {
  windows.by_items(items, key, size, step, report)
}

// See `variety.by_time`.
pub fn by_time<T, K: Key + Copy, R: Owned, E>(
  items: [T],
  key: fn(T) -> K,
  time: fn(T) -> Moment,
  periods: [Period],
  report: fn(Period, Window<K>) -> R fails E,
) -> List<R> fails Problem | E {
  windows.by_time(items, key, time, periods, report)
}

// Only claims need the rest. See variety.stet.
pub type ItemState = variety.ItemState
pub type TimeState = variety.TimeState
pub type Schedule = variety.Schedule
pub type Accepted<K> = variety.Accepted<K>
