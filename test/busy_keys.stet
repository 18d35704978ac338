// Asks for the top keys of large windows in which a few keys are busy and the rest occur once,
// under a limit on time. Looking at each of the busy keys' items for each window would take
// minutes.

import tasks
import threaded
import variety { Counted }

type Top = List<Counted<Int>>

fn check(is_right: Bool, what: Str) {
  if not is_right { panic("wrong {what}") }
}

fn within_limit(what: Str, work: fn() fails variety.Problem | variety.FeedProblem) {
  tasks.isolated(limits: tasks.Limits { cpu: :total(5s) }, work) catch tasks.StopReport(report) {
    panic("{what}: {report}")
  }
}

type Call = by_items | threaded_by_items | item_feed | threaded_item_feed

// Returns the first `limit` keys of each window.
fn tops(call: Call, keys: [Int], size: Int, step: Int, limit: Size) -> List<Top> {
  match call {
    :by_items => variety.by_items(keys, key => key, size, step, window => window.most_common(limit))
    :threaded_by_items =>
      threaded.by_items(keys, key => key, size, step, window => window.most_common(limit))
    :item_feed => {
      var feed = variety.ItemFeed<Int>.new(size, step)
      feed.add(keys, key => key, window => window.most_common(limit))
    }
    :threaded_item_feed => {
      var feed = threaded.ItemFeed<Int>.new(size, step)
      feed.add(keys, key => key, window => window.most_common(limit))
    }
  }
}

// Two million items, of which those at 500,000 to 999,999 take turns at the busy keys.
fn keys_with_a_burst(busy: [Int]) -> List<Int> {
  List.filled_by(2_000_000, n => {
    if 500_000 <= n < 1_000_000 { busy[(n - 500_000) % busy.size] } else { n }
  })
}

fn often(keys: [Int], count: Size) -> Top { keys.map(key => Counted { key, count }) }

fn once_each(first: Int, last: Int) -> Top {
  List.filled_by(last - first + 1, n => Counted { key: first + n, count: 1 })
}

fn one_key_is_busy(call: Call) {
  found = tops(call, keys_with_a_burst([-1]), size: 1_000_000, step: 1, limit: 10)
  check(found.size == 1_000_001, "number of windows")
  check(found[0] == often([-1], 500_000) + once_each(0, 8), "top before the burst")
  check(
    found[499_995]
      == often([-1], 500_000) + once_each(499_995, 499_999) + once_each(1_000_000, 1_000_003),
    "top on both sides of the burst",
  )
  check(found[999_998] == often([-1], 2) + once_each(1_000_000, 1_000_008), "top as the burst ends")
}

fn three_busy_keys_take_turns(call: Call) {
  found = tops(call, keys_with_a_burst([-3, -1, -2]), size: 1_000_000, step: 1, limit: 10)
  check(found.size == 1_000_001, "number of windows")
  check(
    found[500_000]
      == often([-3, -1], 166_667) + often([-2], 166_666) + once_each(1_000_000, 1_000_006),
    "top as the burst starts",
  )
  check(
    found[999_998] == often([-3, -1], 1) + once_each(1_000_000, 1_000_007),
    "top as the burst ends",
  )
}

fn main() {
  for call in Call.all {
    within_limit("one busy key, {call}", () => one_key_is_busy(call))
    within_limit("three busy keys, {call}", () => three_busy_keys_take_turns(call))
  }
}
