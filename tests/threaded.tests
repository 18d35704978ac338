// test/large.stet also tries these calls on lists that are long enough for threads.

import threaded { Period }
import ./moves { Move, periods_of }
import ./plain { Visit }

const words: List<Text> = ["b", "a", "a", "c"]

expect threaded.by_items(words, word => word, size: 3, step: 1, window => window.keys().join(""))
  == ["ab", "ac"]

test "the threaded calls report windows of time" {
  start = Moment.epoch()
  periods = Period { start, end: start + 4s }.windows(size: 3s, step: 1s)
  found = threaded.by_time(
    [0, 1, 2, 3],
    n => words[n],
    n => start + n * 1s,
    periods,
    (_, window) => { window.newcomers().join("") },
  )

  expect found == ["ba", "c"]
}

type Length = Int where 0 <= it <= 60
type Stride = Int where 1 <= it <= 20
type Moves = List<Move> where it.size <= 8

test "threaded windows of items agree with a plain count" (
  seed: Int,
  length: Length,
  size: Stride,
  step: Stride,
) {
  names = plain.skewed_names(seed, length, name_count: 20)
  var recount = plain.Recount<Text>()
  reported = threaded.by_items(names, name => name, size, step, window => {
    held = names[window.start..window.end]
    expect recount.disagreement(window, held) is none
    (window.start, window.end)
  })

  var expected = List<(Size, Size)>()
  for start in 0..length - size + 1 by step { expected.push((start, start + size)) }
  expect reported == expected
}

test "threaded windows of time agree with a plain count" (seed: Int, length: Length, moves: Moves) {
  names = plain.skewed_names(seed, length, name_count: 20)
  visits = List.filled_by(length, n => Visit { name: names[n], at: Moment.epoch() + n / 2 * 3s })
  periods = periods_of(moves, Moment.epoch() - 5s, unit: 1s)
  var recount = plain.Recount<Text>()
  reported = threaded.by_time(
    visits,
    visit => visit.name,
    visit => visit.at,
    periods,
    (period, window) => {
      held = plain.names_in(period, visits)
      expect recount.disagreement(window, held) is none
      period
    },
  )

  expect reported == periods
}

test "the threaded calls refuse a bad size, step, order or period" {
  start = Moment.epoch()
  backward = [Period { start: start + 1s, end: start }]
  expect threaded.by_items(words, word => word, size: 0, step: 1, _ => 0) fails :size_not_positive
  expect threaded.by_items(words, word => word, size: 1, step: 0, _ => 0) fails :step_not_positive
  expect threaded.by_time(
    [1, 0],
    n => n,
    n => start + n * 1s,
    [],
    (_, _) => 0,
  ) fails :item_out_of_order(1)
  expect threaded.by_time(
    [0, 1],
    n => n,
    n => start + n * 1s,
    backward,
    (_, _) => 0,
  ) fails :period_reversed(0)
}
