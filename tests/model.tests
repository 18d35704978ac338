// Compares the package with a fresh count of each window, which shares no code with it.

import variety { Counted, Period, Window }
import ./moves { ShortMove, short_periods_of }

// With so few keys, most windows have repeats and ties.
type Letter = a | b | c | d | e
type Small = Int where 1 <= it <= 12

fn occurrences(letters: [Letter], letter: Letter) -> Int { letters.count(other => other == letter) }

fn seen_at_least(letters: [Letter], times: Int) -> List<Letter> {
  var found = List<Letter>()
  for letter in letters {
    if occurrences(letters, letter) >= times { found.push_unique(letter) }
  }

  found
}

// The sort is stable, so keys that tie stay in the order of their first items.
fn ranked(letters: [Letter], times: Int) -> List<Letter> {
  seen_at_least(letters, times).sorted_by(letter => -occurrences(letters, letter))
}

fn expect_fresh_count(window: Window<Letter>, letters: [Letter]) {
  for letter in Letter.all {
    expect window.count_of(letter) == occurrences(letters, letter)
  }

  expect window.distinct_count() == Set.of(letters).size

  highest = letters.map(letter => occurrences(letters, letter)).max() else 0
  expect window.highest_count() == highest
  expect window.keys() == ranked(letters, 1)
  expect window.leaders() == seen_at_least(letters, highest)
  for times in -1..=highest + 1 {
    expect window.count_seen_at_least(times) == seen_at_least(letters, times).size
    expect window.seen_at_least(times) == ranked(letters, times)
  }

  counted = ranked(letters, 1).map(key => Counted { key, count: occurrences(letters, key) })
  for limit in 0..=counted.size + 1 {
    expect window.most_common(limit) == counted.first_items(limit)
  }
}

fn expect_changes(window: Window<Letter>, previous: [Letter], letters: [Letter]) {
  newcomers = seen_at_least(letters, 1).filter(letter => not previous.has(letter))
  expect window.newcomers() == newcomers

  last_seen_first = seen_at_least(previous.reversed(), 1)
  expect window.departures() == last_seen_first.reversed().filter(letter => not letters.has(letter))

  change = window.newcomers().size - window.departures().size
  expect Set.of(previous).size + change == window.distinct_count()
}

fn expect_item_windows(letters: [Letter], size: Int, step: Int) {
  var start = 0, previous = List<Letter>()
  _ = variety.by_items(letters, letter => letter, size, step, window => {
    expect window.start == start and window.end == start + size
    held = letters[start..start + size]
    expect_fresh_count(window, held)
    expect_changes(window, previous, held)
    previous = held
    start += step
  })

  expect start + size > letters.size
}

test "windows of items agree with a fresh count" (letters: List<Letter>, size: Small, step: Small) {
  expect_item_windows(letters, size, step)
}

test "every window of every list of six letters from three agrees with a fresh count" {
  for number in 0..3.pow(6) {
    letters = List.filled_by(6, digit => Letter.all[number / 3.pow(digit) % 3])
    for size in 1..=6 {
      for step in 1..=3 { expect_item_windows(letters, size, step) }
    }
  }
}

// A caller's numbers may come from a request, so none of them may panic.
test "any size, step, count or limit is answered or refused" (
  letters: List<Letter>,
  size: Int,
  step: Int,
  asked: Int,
) {
  _ = variety.by_items(letters, letter => letter, each(size, 3), each(step, 1), window => {
    held = letters[window.start..window.end]
    expect window.seen_at_least(asked) == ranked(held, asked)
    expect window.count_seen_at_least(asked) == ranked(held, asked).size

    var first = List<Letter>()
    for letter in ranked(held, 1) {
      if first.size < asked { first.push(letter) }
    }

    expect window.most_common(asked).map(top => top.key) == first
  }) catch variety.Problem(problem) {
    expect problem == :size_not_positive and size <= 0
      or problem == :step_not_positive and step <= 0
  }
}

// Times are a few microseconds apart, so that many items tie or fall on a period's edge.
type Gap = Int where 0 <= it <= 3
data Visit { letter: Letter, at: Moment }

fn visits_after(first: Moment, gaps: [(Letter, Gap)]) -> List<Visit> {
  var at = first
  gaps.map(((letter, gap)) => {
    at += gap * 1us
    Visit { letter, at }
  })
}

fn expect_time_windows(visits: [Visit], periods: [Period]) {
  var previous = List<Letter>()
  reported = variety.by_time(
    visits,
    visit => visit.letter,
    visit => visit.at,
    periods,
    (period, window) => {
      held = visits.filter(visit => period.start <= visit.at < period.end)
      expect visits[window.start..window.end] == held

      letters = held.map(visit => visit.letter)
      expect_fresh_count(window, letters)
      expect_changes(window, previous, letters)
      previous = letters
      period
    },
  )

  expect reported == periods
}

test "windows that grow, shrink, repeat and jump agree with a fresh count" (
  first: Moment,
  gaps: List<(Letter, Gap)>,
  moves: List<ShortMove>,
) {
  periods = short_periods_of(moves, first - 3us)
  expect_time_windows(visits_after(first, gaps), periods)
}

test "windows of one length agree with a fresh count" (
  gaps: List<(Letter, Gap)>,
  size: Small,
  step: Small,
) {
  whole = Period { start: Moment.epoch() - 20us, end: Moment.epoch() + 20us }
  var expected = List<Period>(), start = whole.start
  while start + size * 1us <= whole.end {
    expected.push(Period { start, end: start + size * 1us })
    start += step * 1us
  }

  expect whole.windows(size * 1us, step * 1us) == expected
  expect_time_windows(visits_after(Moment.epoch() - 22us, gaps), expected)
}
