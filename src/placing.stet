// Where a late item belongs. The claims of a feed of time are written in terms of these
// definitions, which are never compiled.

import ./spans { times_are_in_order }

// What `values` become when an item at `time` joins them. It goes after every item that isn't
// later, and before the rest. `times` has the time of each of the values.
pub spec fn with_item<V: Exact>(values: [V], times: [Moment], value: V, time: Moment) -> [V] {
  at = min(place_of(time, times), values.size)
  values[..at] + [value] + values[at..]
}

// The same for a batch, whose items take their places in turn.
pub spec fn with_batch<V: Exact>(
  values: [V],
  times: [Moment],
  batch: [V],
  batch_times: [Moment],
) -> [V] {
  opaque

  decreases batch.size

  if batch.size == 0 or batch_times.size == 0 { return values }
  time = batch_times[0]
  with_batch(
    with_item(values, times, batch[0], time),
    with_item(times, times, time, time),
    batch[1..],
    batch_times[1..],
  )
}

pub spec fn place_of(moment: Moment, times: [Moment]) -> Int {
  claim 0 <= result <= times.size

  times.count(time => time <= moment)
}

pub proof fn place_divides(moment: Moment, times: [Moment]) {
  require times_are_in_order(times)
  decreases times.size
  claim every at, time in times { (at < place_of(moment, times)) == (time <= moment) }

  if times.size > 0 { place_divides(moment, times[..times.size - 1]) }
}

// An item goes after those that are no later than it, whatever follows them.
pub proof fn place_follows(moment: Moment, first: [Moment], rest: [Moment]) {
  require every time in first { time <= moment }
  claim place_of(moment, first + rest) == first.size + place_of(moment, rest)
}

pub proof fn batch_begins<V: Exact>(
  values: [V],
  times: [Moment],
  batch: [V],
  batch_times: [Moment],
  at: Int,
) {
  require 0 <= at < batch.size == batch_times.size
  claim identical(
    with_batch(values, times, batch[at..], batch_times[at..]),
    with_batch(
      with_item(values, times, batch[at], batch_times[at]),
      with_item(times, times, batch_times[at], batch_times[at]),
      batch[at + 1..],
      batch_times[at + 1..],
    ),
  )
}
