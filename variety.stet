// Gives the distinct count, most common keys, newcomers and departures for every sliding window of
// a list. It slides across once, and updates its tallies as items enter and leave.

pub module

import ./src/spans
import ./src/window as windows

pub type Window<K: Key + Copy> = windows.Window<K>
pub type Counted<K> = windows.Counted<K>
pub type Period = spans.Period
pub type Problem = spans.Problem

// Returns what `report` makes of each window of `size` items. The first begins at the first item,
// and each later one `step` items further on. Only whole windows are reported.
//
// `key` is called once for each item. If `report` fails, the slide stops there.
pub fn by_items<T, K: Key + Copy, R: Owned, E>(
  items: [T],
  key: fn(T) -> K,
  size: Int,
  step: Int,
  report: fn(Window<K>) -> R fails E,
) -> List<R> fails Problem | E {
  runs = spans.of_items(items.size, size, step)
  windows.slide(
    items,
    key,
    runs.covered(),
    runs.count,
    n => runs.at(n),
    (_, window) => report(window),
  )
}

// Returns what `report` makes of each period and the window of items whose time falls in it, even
// if there are none. `Period.windows` makes periods of one length.
//
// The items have to be in order of time, and no period may start or end earlier than the one before
// it. `key` and `time` are called once for each item. If `report` fails, the slide stops there.
pub fn by_time<T, K: Key + Copy, R: Owned, E>(
  items: [T],
  key: fn(T) -> K,
  time: fn(T) -> Moment,
  periods: [Period],
  report: fn(Period, Window<K>) -> R fails E,
) -> List<R> fails Problem | E {
  found = spans.of_periods(items, time, periods)
  windows.slide(
    items,
    key,
    spans.covered_by(found),
    found.size,
    n => found[n],
    (n, window) => report(periods[n], window),
  )
}
