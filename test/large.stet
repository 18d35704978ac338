// Slides large windows over a million items, whose answers are known from how they were made.
// Counting each window afresh, or sorting each one's ties, would take hours.

import threaded
import variety { Counted, Period }
import /tests/common { check, second }
import /tests/plain { Visit }

const item_count = 1_000_000
const size = 100_000

fn all_keys_differ(numbers: [Int]) {
  reports = variety.by_items(numbers, n => n, size, step: 1, window => {
    check(window.distinct_count() == size, "distinct count")
    check(window.most_common(2).map(top => top.key) == [window.start, window.start + 1], "tie")
    if window.start > 0 {
      check(window.newcomers() == [window.end - 1], "newcomers")
      check(window.departures() == [window.start - 1], "departures")
    }
  })

  check(reports.size == item_count - size + 1, "number of windows")
}

fn one_key_has_half_the_items(numbers: [Int]) {
  _ = variety.by_items(numbers, n => if n % 2 == 0 { 0 } else { n }, size, step: 1, window => {
    check(window.distinct_count() == size / 2 + 1, "distinct count")
    check(window.leaders() == [0] and window.count_seen_at_least(2) == 1, "leaders")
    check(window.most_common(1) == [Counted { key: 0, count: size / 2 }], "most common")
  })
}

// Someone visits every 30 seconds, and comes back after 50,000 visits. So 30 days have 86,400.
fn a_year_of_visits(numbers: [Int]) {
  year = Period { start: Moment.epoch(), end: Moment.epoch() + item_count * 30s }
  periods = year.windows(size: 30 * 24h, step: 24h)
  counts = variety.by_time(
    numbers,
    n => "visitor {n % 50_000}",
    n => year.start + n * 30s,
    periods,
    (_, window) => { (window.distinct_count(), window.count_seen_at_least(2)) },
  )

  check(counts == List.filled(318, (50_000, 36_400)), "visitor counts")
}

// These are long enough to reach the code that only runs on large windows.
fn skewed_names_agree_with_a_plain_count(window_size: Int, step: Int, moves: Int) {
  names = plain.skewed_names(seed: 1, window_size + moves * step + 17, name_count: 50_000_000)
  var recount = plain.Recount<Text>()
  _ = variety.by_items(names, name => name, window_size, step, window => {
    held = names[window.start..window.end]
    if recount.disagreement(window, held) is some(call) { check(false, call) }
  })

  expected = variety.by_items(names, name => name, window_size, step, window => {
    (window.keys(), window.most_common(3000), window.newcomers(), window.departures())
  })

  found = threaded.by_items(names, name => name, window_size, step, window => {
    (window.keys(), window.most_common(3000), window.newcomers(), window.departures())
  })

  check(found == expected, "threaded answers")
}

// Three visits share each second, and nobody comes for 10,000 seconds in the middle.
fn visits_with_a_lull(count: Int) -> List<Visit> {
  names = plain.skewed_names(seed: 2, count, name_count: 50_000_000)
  List.filled_by(count, n => {
    lull = if n < count / 2 { 0 } else { 10_000 }
    Visit { name: names[n], at: second(n / 3 + lull) }
  })
}

fn periods_agree_with_a_plain_count(visits: [Visit], seconds: [(Int, Int)]) {
  periods = seconds.map(((start, end)) => Period { start: second(start), end: second(end) })

  var recount = plain.Recount<Text>()
  reported = variety.by_time(
    visits,
    visit => visit.name,
    visit => visit.at,
    periods,
    (period, window) => {
      held = plain.names_in(period, visits)
      if recount.disagreement(window, held) is some(call) { check(false, call) }
      period
    },
  )

  check(reported == periods, "periods")

  recount = plain.Recount<Text>()
  threaded_reported = threaded.by_time(
    visits,
    visit => visit.name,
    visit => visit.at,
    periods,
    (period, window) => {
      held = plain.names_in(period, visits)
      if recount.disagreement(window, held) is some(call) { check(false, "threaded {call}") }
      period
    },
  )

  check(threaded_reported == periods, "threaded periods")
}

// The visits are in the seconds 0..150_000 and 160_000..310_000.
fn long_periods_grow_shrink_empty_and_jump() {
  visits = visits_with_a_lull(900_000)

  // Few long moves, so the tally is divided.
  periods_agree_with_a_plain_count(visits, [
    (-50, -10),  // Before the first visit.
    (-10, 10_000),
    (0, 90_000),       // It grows,
    (0, 90_000),       // stays,
    (1, 90_001),       // creeps,
    (80_000, 90_001),  // shrinks,
    (90_001, 90_001),  // and empties.
    (90_001, 155_000),
    (151_000, 159_000),  // In the lull.
    (170_000, 230_000),  // It jumps over visits that are never counted.
    (240_000, 290_000),
    (280_000, 400_000),  // Past the last visit.
    (350_000, 400_000),
  ])

  // Many short moves, so it isn't.
  var seconds: List<(Int, Int)> = [(140_000, 141_000), (140_000, 149_000), (148_000, 149_000)]
  for start in 148_000..163_000 by 500 { seconds.push((start, start + 2000)) }
  seconds.extend([(200_000, 210_000), (210_000, 210_000), (210_000, 212_000)])
  periods_agree_with_a_plain_count(visits, seconds)
}

fn main() {
  numbers = List.filled_by(item_count, n => n)
  all_keys_differ(numbers)
  one_key_has_half_the_items(numbers)
  a_year_of_visits(numbers)
  skewed_names_agree_with_a_plain_count(window_size: 300_000, step: 90_000, moves: 3)
  skewed_names_agree_with_a_plain_count(window_size: 70_000, step: 110_000, moves: 3)
  skewed_names_agree_with_a_plain_count(window_size: 30_000, step: 5000, moves: 20)
  skewed_names_agree_with_a_plain_count(window_size: 2000, step: 1, moves: 500)
  long_periods_grow_shrink_empty_and_jump()
}
