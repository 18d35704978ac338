import threaded
import variety { FeedProblem, ItemFeed }
import ./answers { Answers }
import ./plain

fn add(edit feed: ItemFeed<Text>, words: Str) -> List<Text> {
  feed.add(words.words().list(), word => word, answers.summary)
}

fn add_for_leaders(edit feed: ItemFeed<Text>, words: Str) -> List<(Text, Size, Text)> {
  feed.add(
    words.words().list(),
    word => word,
    window => {
      (answers.summary(window), window.distinct_count(), window.leaders().join(" "))
    },
  )
}

test "a window is reported by the call that brings its last item" {
  var feed = ItemFeed<Text>.new(size: 3, step: 1)
  expect add_for_leaders(edit feed, "tea tea") == []
  expect add_for_leaders(edit feed, "") == []
  expect add_for_leaders(edit feed, "jam") == [("0..3 [tea jam] +[tea jam] -[]", 2, "tea")]
  expect add_for_leaders(edit feed, "bun jam") == [
    ("1..4 [tea jam bun] +[bun] -[]", 3, "tea jam bun"),
    ("2..5 [jam bun] +[] -[tea]", 2, "jam"),
  ]
}

test "a key that's only between two windows is never mentioned" {
  var feed = ItemFeed<Text>.new(size: 2, step: 3)
  expect ["a", "b", "c", "b", "d", "e"].map(word => add(edit feed, word))
    == [[], ["0..2 [a b] +[a b] -[]"], [], [], ["3..5 [b d] +[d] -[a]"], []]
}

test "a size or a step below 1 is refused" {
  bad = each(0, -1, Int.min_value())
  expect ItemFeed<Text>.new(size: bad, step: each(1, 0)) fails :size_not_positive
  expect ItemFeed<Text>.new(size: 1, step: bad) fails :step_not_positive
}

test "a size or a step can be as large as an Int" {
  var wide = ItemFeed<Text>.new(size: Int.max_value(), step: Int.max_value())
  expect add(edit wide, "a b c") == []

  var sparse = ItemFeed<Text>.new(size: 2, step: Int.max_value())
  expect add(edit sparse, "a b c d e") == ["0..2 [a b] +[a b] -[]"]
}

test "each item's key is worked out once, in order, even between windows" {
  var feed = ItemFeed<Int>.new(size: 2, step: each(1, 3)), keyed = List<Int>()
  for batch in List.filled_by(7, n => n).chunks(3) {
    _ = feed.add(
      batch,
      n => {
        keyed.push(n)
        n
      },
      window => window.distinct_count(),
    )
  }

  expect keyed == [0, 1, 2, 3, 4, 5, 6]
}

data Unwelcome {}

test "a report's failure is passed on, and stops the feed" {
  var feed = ItemFeed<Text>.new(size: 1, step: 1), reported = List<Text>()
  expect feed.add(
    ["a", "b", "c"],
    word => word,
    window => {
      reported.append(window.keys())
      if window.count_of("b") > 0 { fail Unwelcome {} }
    },
  ) fails Unwelcome {}

  expect reported == ["a", "b"]
  expect add(edit feed, "d") fails :report_failed
  expect add(edit feed, "") fails :report_failed
  expect "{FeedProblem.report_failed}" == "the feed has stopped, because an earlier report failed"
}

test "once a report has failed, the rest of the batch isn't asked for keys" {
  var feed = ItemFeed<Text>.new(size: 1, step: 1), keyed = List<Text>()
  expect feed.add(
    ["a", "b", "c", "d"],
    word => {
      keyed.push(word)
      word
    },
    window => {
      if window.count_of("b") > 0 { fail Unwelcome {} }
    },
  ) fails Unwelcome {}

  expect keyed == ["a", "b"]
}

type Outcome = fine(Text) | failed(Unwelcome)

fn refuse_c(keys: [Text]) -> Text fails Unwelcome {
  if keys.has("c") { fail Unwelcome {} }
  keys.join(" ")
}

fn outcome_of(keys: [Text]) -> Outcome {
  joined = refuse_c(keys) catch failure { return :failed(failure) }
  :fine(joined)
}

test "a failure that's returned as an answer leaves the next window as it would have been" {
  (batch, next) = (["a", "b", "c", "d"], ["e"])
  expected: List<Outcome> = [:fine("a"), :fine("b"), :failed(Unwelcome {}), :fine("d")]

  var feed = ItemFeed<Text>.new(size: 1, step: 1)
  expect feed.add(batch, word => word, window => outcome_of(window.keys())) == expected
  expect add(edit feed, "e") == ["4..5 [e] +[e] -[d]"]

  var other = threaded.ItemFeed<Text>.new(size: 1, step: 1)
  expect other.add(batch, word => word, window => outcome_of(window.keys())) == expected
  expect other.add(
    next,
    word => word,
    window => {
      (window.start, window.end, window.newcomers().join(" "), window.departures().join(" "))
    },
  ) == [(4, 5, "e", "d")]
}

type Stride = Int where 1 <= it <= 12
type NameCount = Int where 1 <= it <= 200
type BatchSize = Int where 0 <= it <= 40
type BatchSizes = List<BatchSize> where it.size <= 12

test "each batch gets the answers that it adds to one call on all the items" (
  seed: Int,
  name_count: NameCount,
  size: Stride,
  step: Stride,
  batch_sizes: BatchSizes,
) {
  names = plain.skewed_names(seed, batch_sizes.sum(), name_count)
  asked = names.first_items(10)
  all = variety.by_items(names, name => name, size, step, window => answers.of(window, asked))

  var feed = ItemFeed<Text>.new(size, step), done = 0
  var threaded_feed = threaded.ItemFeed<Text>.new(size, step)
  for batch_size in batch_sizes {
    batch = names[done..done + batch_size]
    expected: List<Answers> = all.filter(each => done < each.end <= done + batch_size)
    expect feed.add(batch, name => name, window => answers.of(window, asked)) == expected
    expect threaded_feed.add(batch, name => name, window => answers.of(window, asked)) == expected
    done += batch_size
  }
}

// The generated lists are often too short for a feed to drop its past more than once.
test "a feed gives one call's answers over many times its window" {
  (size, step) = each((1, 1), (7, 2), (5, 9), (70, 1), (70, 69))
  names = plain.skewed_names(seed: 1, 700, name_count: each(5, 5000))
  asked = names.first_items(10)
  var feed = ItemFeed<Text>.new(size, step)
  found = names.flat_map(name => feed.add([name], key => key, window => answers.of(window, asked)))
  expect found
    == variety.by_items(names, key => key, size, step, window => answers.of(window, asked))
}
