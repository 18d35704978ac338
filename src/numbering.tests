type Word = red | green | blue | black | white | gray
type Few = Int where 0 <= it <= 6

// Each run is a gap, and then some covered items.
test "any batching numbers the covered keys in order, and works out every key once" (
  runs: List<(List<Word>, List<Word>)>,
  tail: List<Word>,
  unbatched: Few,
  parts: Few,
  largest_part: Few,
  sample: Few,
) {
  var words = List<Word>(), covered = List<Span>()
  for (gap, run) in runs {
    words.extend(gap + run)
    covered.push(Span { start: words.size - run.size, end: words.size })
  }

  words.extend(tail)

  var asked = List<Int>()
  positions = List.filled_by(words.size, at => at)
  batching = Batching {
    unbatched,
    parts: parts + 1,
    largest_part: largest_part + 1,
    large_table: 2,
    sample: 3 * sample,
  }

  numbering: Numbering<Text, 1> = of(positions, at => {
    asked.push(at)
    "{words[at]}"
  }, covered, batching)

  expected = runs.flat_map(((_, run)) => run.map(word => "{word}"))
  expect asked == positions
  expect numbering.keys.keys() == Set.of(expected).keys()
  expect numbering.keys_of(numbering.ids) == expected

  unthreaded: Numbering<Text, 0> = of(words, word => "{word}", covered, batching)
  expect unthreaded.ids == numbering.ids and unthreaded.keys_of(unthreaded.ids) == expected
}
