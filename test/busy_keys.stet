// Asks for the top keys of large windows in which a few keys are busy and the rest occur once,
// under a limit on time. Looking at each of the busy keys' items for each window would take
// minutes.

import random
import tasks
import threaded
import variety { Counted, Period }
import /src/window { Window }
import /tests/common { check, second }
import /tests/plain

type Top = List<Counted<Int>>

fn within_limit(what: Str, work: fn() fails variety.Problem | variety.FeedProblem) {
  tasks.isolated(limits: tasks.Limits { cpu: :total(5s) }, work) catch tasks.StopReport(report) {
    panic("{what}: {report}")
  }
}

type Call = by_items | threaded_by_items | item_feed | threaded_item_feed | by_time | time_feed

// Returns what `ask` makes of each window. It's given twice, since the two modules' windows have
// different types. For windows of time, an item comes each second.
fn slide<R: Owned + Copy>(
  call: Call,
  keys: [Int],
  size: Int,
  step: Int,
  ask: fn(variety.Window<Int>) -> R,
  ask_threaded: fn(threaded.Window<Int>) -> R,
) -> List<R> {
  seconds = List.filled_by(keys.size, n => n)
  match call {
    :by_items => variety.by_items(keys, key => key, size, step, ask)
    :threaded_by_items => threaded.by_items(keys, key => key, size, step, ask_threaded)
    :item_feed => {
      var feed = variety.ItemFeed<Int>.new(size, step)
      feed.add(keys, key => key, ask)
    }
    :threaded_item_feed => {
      var feed = threaded.ItemFeed<Int>.new(size, step)
      feed.add(keys, key => key, ask_threaded)
    }
    :by_time => {
      periods = Period { start: second(0), end: second(keys.size) }.windows(size * 1s, step * 1s)
      variety.by_time(seconds, n => keys[n], second, periods, (_, window) => ask(window))
    }
    :time_feed => {
      var feed = variety.TimeFeed<Int>.endless(second(0), size * 1s, step * 1s)
      feed.add(seconds, n => keys[n], second, (_, window) => ask(window))
        + feed.advance_to(second(keys.size), (_, window) => ask(window))
    }
  }
}

fn top_ten<threading>(window: Window<Int, threading>) -> Top { window.most_common(10) }

// Two million items, of which those at 500,000 to 999,999 take turns at the busy keys.
fn keys_with_a_burst(busy: [Int]) -> List<Int> {
  List.filled_by(2_000_000, n => {
    if 500_000 <= n < 1_000_000 { busy[(n - 500_000) % busy.size] } else { n }
  })
}

fn often(keys: [Int], count: Size) -> Top { keys.map(key => Counted { key, count }) }

fn once_each(first: Int, last: Int) -> Top {
  List.filled_by(last - first + 1, n => Counted { key: first + n, count: 1 })
}

fn one_key_is_busy(call: Call) {
  found = slide(call, keys_with_a_burst([-1]), size: 1_000_000, step: 1, top_ten, top_ten)
  check(found.size == 1_000_001, "number of windows")
  check(found[0] == often([-1], 500_000) + once_each(0, 8), "top before the burst")
  check(
    found[499_995]
      == often([-1], 500_000) + once_each(499_995, 499_999) + once_each(1_000_000, 1_000_003),
    "top on both sides of the burst",
  )
  check(found[999_998] == often([-1], 2) + once_each(1_000_000, 1_000_008), "top as the burst ends")
}

fn three_busy_keys_take_turns(call: Call) {
  found = slide(call, keys_with_a_burst([-3, -1, -2]), size: 1_000_000, step: 1, top_ten, top_ten)
  check(found.size == 1_000_001, "number of windows")
  check(
    found[500_000]
      == often([-3, -1], 166_667) + often([-2], 166_666) + once_each(1_000_000, 1_000_006),
    "top as the burst starts",
  )
  check(
    found[999_998] == often([-3, -1], 1) + once_each(1_000_000, 1_000_007),
    "top as the burst ends",
  )
}

const drawn_size = 200_000

// Draws a log in which quiet stretches and bursts take turns. Within a burst, the busy keys come in
// turn or at random, and other keys are rare or absent. The other keys may come round again, so
// long after that a window has none of them twice, or only a few.
fn drawn_keys(edit rng: random.Rng, busy_count: Int) -> List<Int> {
  lap = rng.choice([drawn_size - 3, drawn_size + 1, 3 * drawn_size]) else panic("there's a choice")
  var keys = List<Int>(), is_burst = rng.below(2) == 0
  while keys.size < 3 * drawn_size {
    (takes_turns, rarity) = (rng.below(2) == 0, 1 << rng.below(20))
    longest = if is_burst { drawn_size } else { drawn_size >> rng.below(3) }
    for n in 0..1 + rng.below(longest) {
      is_busy = is_burst and rng.below(1000 + rarity) > 0
      busy = if takes_turns { n % busy_count } else { rng.below(busy_count) }
      keys.push(if is_busy { -1 - busy } else { keys.size % lap })
    }

    is_burst = not is_burst
  }

  keys
}

// Asks for the top keys once for every four items that go by, however long the step is. A few of
// the windows are also compared with a plain count.
fn ask_often<threading>(window: Window<Int, threading>, keys: [Int], step: Int, limit: Int) {
  for n in 0..(window.start + step) / 4 - window.start / 4 {
    wanted = limit + n % 3
    check(window.most_common(wanted).size == min(wanted, window.distinct_count()), "size of top")
  }

  if window.start > 0 and window.start % (150_000 / step * step) == 0 {
    previous = keys[window.start - step..window.end - step]
    if plain.disagreement(window, keys[window.start..window.end], previous) is some(call) {
      check(false, call)
    }
  }
}

fn a_drawn_log(seed: Int) {
  var rng = random.new(seed)
  call = Call.all[seed % Call.all.size]

  // The longest step has one call divide its tally.
  step = [1, 100, 10_000][seed / Call.all.size % 3]
  busy_count = 1 + rng.below(1 << rng.below(6))
  limit = 1 + rng.below(busy_count + 20)
  keys = drawn_keys(edit rng, busy_count)
  _ = slide(
    call,
    keys,
    drawn_size,
    step,
    window => ask_often(window, keys, step, limit),
    window => ask_often(window, keys, step, limit),
  )
}

fn main() {
  for seed in 0..36 { within_limit("seed {seed}", () => a_drawn_log(seed)) }

  for call in Call.all {
    within_limit("one busy key, {call}", () => one_key_is_busy(call))
    within_limit("three busy keys, {call}", () => three_busy_keys_take_turns(call))
  }

  // Work that has a limit stays on one core, so try two of the divided tallies without one.
  for seed in 12..14 { a_drawn_log(seed) }
}
