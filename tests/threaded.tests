// test/large.stet compares these calls with the others on lists that are long enough for threads.

import threaded { Period }

const words: List<Text> = ["b", "a", "a", "c"]

expect threaded.by_items(words, word => word, size: 3, step: 1, window => window.keys().join(""))
  == ["ab", "ac"]

test "the threaded calls have windows of time too" {
  start = Moment.epoch()
  periods = Period { start, end: start + 4s }.windows(size: 3s, step: 1s)
  found = threaded.by_time(
    [0, 1, 2, 3],
    n => words[n],
    n => start + n * 1s,
    periods,
    (_, window) => { window.newcomers().join("") },
  )

  expect found == ["ba", "c"]
}
