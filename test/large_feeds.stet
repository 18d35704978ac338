// Gives feeds millions of items, under limits on time and memory. Counting each window afresh would
// take hours, and keeping just a byte for each item that has gone by would break the limit.

import tasks
import threaded
import variety { ItemFeed, Period, TimeFeed }
import /tests/answers { Answers }
import /tests/common { check, second }
import /tests/plain

const little_memory = 1 << 20

fn a_large_window_slides_one_item_at_a_time() {
  var feed = ItemFeed<Int>.new(size: 100_000, step: 1), reported = 0
  for n in 0..300_000 {
    reported += feed.add(
      [n],
      key => key,
      window => {
        check(window.distinct_count() == 100_000, "distinct count")
        if window.start > 0 {
          check(window.newcomers() == [n] and window.departures() == [n - 100_000], "changes")
        }
      },
    ).size
  }

  check(reported == 200_001, "number of windows")
}

fn ten_million_keys_go_by(size: Int, step: Int) {
  var feed = ItemFeed<Int>.new(size, step), reported = 0
  for first in 0..10_000_000 by 1000 {
    reported += feed.add(
      List.filled_by(1000, n => first + n),
      key => key,
      window => { check(window.distinct_count() == size, "distinct count") },
    ).size
  }

  check(reported == (10_000_000 - size) / step + 1, "number of windows")
}

fn a_long_period_slides_one_item_at_a_time() {
  var feed = TimeFeed<Int>.endless(second(0), size: 100_000s, step: 1s), reported = 0
  for n in 0..=300_000 {
    reported += feed.add([n], key => key, second, (_, window) => {
      check(window.end == n and window.distinct_count() == 100_000, "distinct count")
    }).size
  }

  check(reported == 200_001, "number of periods")
}

fn ten_million_seconds_go_by(take feed: TimeFeed<Int>, period_count: Int) {
  var reported = 0
  for first in 0..10_000_000 by 1000 {
    reported += feed.add(List.filled_by(1000, n => first + n), key => key, second, (_, window) => {
      check(window.distinct_count() == 1000, "distinct count")
    }).size
  }

  check(reported == period_count, "number of periods")
}

// Each item comes before all the others, so keeping them in a sorted list would take minutes.
fn items_come_in_reverse() {
  only = Period { start: second(0), end: second(300_000) }
  var feed = TimeFeed<Int>.listed_with_allowance([only], allowance: 300_000s)
  for n in reverse 0..300_000 {
    check(feed.add([n], key => key, second, (_, _) => ()).is_empty(), "early report")
  }

  found = feed.advance_to(second(300_000), (_, window) => {
    (window.start, window.end, window.distinct_count(), window.newcomers())
  })

  check(found == [(0, 300_000, 300_000, List.filled_by(300_000, n => n))], "reversed items")
}

// Gives the seconds in reverse within each run of `run`, one at a time. They're settled and
// reported while many others are still waiting.
fn late_seconds_go_by(count: Int, run: Int) {
  var feed = TimeFeed<Int>.endless_with_allowance(second(0), 1000s, step: 1s, allowance: run * 1s)
  var reported = 0
  for n in 0..count {
    late = n / run * run + run - 1 - n % run
    reported += feed.add([late], key => key, second, (period, window) => {
      check(window.start == period.start.seconds() and window.distinct_count() == 1000, "window")
      if window.start > 0 { check(window.newcomers() == [window.end - 1], "newcomers") }
    }).size
  }

  check(reported == count - run - 1000, "number of periods")
}

// All but the last thousand of these items come after the only period, and are within the
// allowance.
fn ten_million_items_follow_the_last_period() {
  only = Period { start: second(0), end: second(1000) }
  var feed = TimeFeed<Int>.listed_with_allowance([only], allowance: 1_000_000_000s)
  for done in 0..10_000_000 by 1000 {
    batch = List.filled_by(1000, n => 9_999_999 - done - n)
    check(feed.add(batch, key => key, second, (_, _) => ()).is_empty(), "early report")
  }

  found = feed.advance_to(second(1000), (_, window) => {
    (window.start, window.end, window.distinct_count(), window.newcomers())
  })

  check(found == [(0, 1000, 1000, List.filled_by(1000, n => n))], "only period")
}

// These come once every period has been reported. Half are at the very end of the last one.
fn items_follow_reported_periods(periods: [Period]) {
  var feed = threaded.TimeFeed<Int>.listed_with_allowance(periods, allowance: 1_000_000_000s)
  check(feed.advance_to(second(1000), (_, _) => ()).size == periods.size, "number of periods")
  for n in 0..1_000_000 {
    check(feed.add([1000 + n, 1000], key => key, second, (_, _) => ()).is_empty(), "late report")
  }
}

fn one_call_completes_ten_million_periods() {
  var feed = TimeFeed<Int>.endless(second(0), size: 1s, step: 1s)
  _ = feed.add([0, 1], key => key, second, (_, _) => ())
  starts = feed.advance_to(second(10_000_001), (period, _) => period.start.seconds())
  check(starts == List.filled_by(10_000_000, n => n + 1), "periods")
}

fn listed_periods_have_no_limit() {
  var feed =
    TimeFeed<Int>.listed(Period { start: second(0), end: second(10_000_001) }.windows(1s, 1s))
  check(feed.advance_to(second(10_000_001), (_, _) => ()).size == 10_000_001, "number of periods")
}

// These answers are long enough to be sorted and copied on several cores.
fn long_answers_are_those_of_one_call() {
  names = plain.skewed_names(seed: 1, 300_000, name_count: 50_000_000)
  asked = names.first_items(10)
  expected = variety.by_items(names, name => name, size: 40_000, step: 15_000, window => {
    answers.of(window, asked)
  })

  var feed = threaded.ItemFeed<Text>.new(size: 40_000, step: 15_000), found = List<Answers>()
  for batch in names.chunks(23_456) {
    found.append(feed.add(batch, name => name, window => answers.of(window, asked)))
  }

  check(found == expected, "threaded answers")
}

fn main() {
  tasks.isolated(limits: tasks.Limits { cpu: :total(5s) }, () => {
    a_large_window_slides_one_item_at_a_time()
    a_long_period_slides_one_item_at_a_time()
  })

  tasks.isolated(limits: tasks.Limits { cpu: :total(5s) }, () => {
    items_come_in_reverse()
    late_seconds_go_by(600_000, run: 200_000)
  })

  tasks.isolated(limits: tasks.Limits { memory: little_memory }, () => {
    ten_million_keys_go_by(size: 1000, step: 1)
    ten_million_keys_go_by(size: 1000, step: 5_000_000)
    ten_million_seconds_go_by(TimeFeed<Int>.endless(second(0), size: 1000s, step: 1s), 9_999_000)
    ten_million_seconds_go_by(TimeFeed<Int>.endless(second(0), size: 1000s, step: 5_000_000s), 2)
    late_seconds_go_by(10_000_000, run: 1000)
    ten_million_items_follow_the_last_period()
    items_follow_reported_periods([])
    items_follow_reported_periods(Period { start: second(0), end: second(1000) }.windows(10s, 5s))

    // Millions of items come before this period, and millions after it.
    only = Period { start: second(5_000_000), end: second(5_001_000) }
    ten_million_seconds_go_by(TimeFeed<Int>.listed([only]), 1)
  })

  one_call_completes_ten_million_periods()
  listed_periods_have_no_limit()
  long_answers_are_those_of_one_call()
}
