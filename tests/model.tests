// Compares the package with a fresh count of each window, which shares no code with it.

import variety { Counted, Window }

// With so few keys, most windows have repeats and ties.
type Letter = a | b | c | d | e
type Small = Int where 1 <= it <= 12

fn occurrences(letters: [Letter], letter: Letter) -> Int { letters.count(other => other == letter) }

fn seen_at_least(letters: [Letter], times: Int) -> List<Letter> {
  var found = List<Letter>()
  for letter in letters {
    if occurrences(letters, letter) >= times { found.push_unique(letter) }
  }

  found
}

// The sort is stable, so keys that tie stay in the order of their first items.
fn ranked(letters: [Letter], times: Int) -> List<Letter> {
  seen_at_least(letters, times).sorted_by(letter => -occurrences(letters, letter))
}

fn expect_fresh_count(window: Window<Letter>, letters: [Letter]) {
  for letter in Letter.all {
    expect window.count_of(letter) == occurrences(letters, letter)
  }

  expect window.distinct_count() == Set.of(letters).size

  highest = letters.map(letter => occurrences(letters, letter)).max() else 0
  expect window.highest_count() == highest
  expect window.keys() == ranked(letters, 1)
  expect window.leaders() == seen_at_least(letters, highest)
  for times in -1..=highest + 1 {
    expect window.count_seen_at_least(times) == seen_at_least(letters, times).size
    expect window.seen_at_least(times) == ranked(letters, times)
  }

  counted = ranked(letters, 1).map(key => Counted { key, count: occurrences(letters, key) })
  for limit in 0..=counted.size + 1 {
    expect window.most_common(limit) == counted.first_items(limit)
  }
}

fn expect_changes(window: Window<Letter>, previous: [Letter], letters: [Letter]) {
  newcomers = seen_at_least(letters, 1).filter(letter => not previous.has(letter))
  expect window.newcomers() == newcomers

  last_seen_first = seen_at_least(previous.reversed(), 1)
  expect window.departures() == last_seen_first.reversed().filter(letter => not letters.has(letter))

  change = window.newcomers().size - window.departures().size
  expect Set.of(previous).size + change == window.distinct_count()
}

fn expect_item_windows(letters: [Letter], size: Int, step: Int) {
  var start = 0, previous = List<Letter>()
  _ = variety.by_items(letters, letter => letter, size, step, window => {
    expect window.start == start and window.end == start + size
    held = letters[start..start + size]
    expect_fresh_count(window, held)
    expect_changes(window, previous, held)
    previous = held
    start += step
  })

  expect start + size > letters.size
}

test "windows of items agree with a fresh count" (letters: List<Letter>, size: Small, step: Small) {
  expect_item_windows(letters, size, step)
}

test "so does every window of every list of six letters from three" {
  for number in 0..3.pow(6) {
    letters = List.filled_by(6, digit => Letter.all[number / 3.pow(digit) % 3])
    for size in 1..=6 {
      for step in 1..=3 { expect_item_windows(letters, size, step) }
    }
  }
}
