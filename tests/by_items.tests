import variety
import ./answers

fn distinct_counts(letters: Str, size: Int, step: Int) -> List<Size> {
  variety.by_items(
    letters.char_list(),
    letter => letter,
    size,
    step,
    window => window.distinct_count(),
  )
}

expect distinct_counts("aabcbbb", size: 3, step: 1) == [2, 3, 2, 2, 1]

test "only whole windows are reported" {
  expect distinct_counts("aabcb", size: 2, step: 2) == [1, 2]
  expect distinct_counts("ab", size: 2, step: 1) == [2]
  expect distinct_counts("ab", size: 3, step: 1) == []
  expect distinct_counts("", size: 1, step: 1) == []
}

test "a size or a step can be as large as an Int" {
  expect distinct_counts("abc", size: Int.max_value(), step: Int.max_value()) == []
  expect distinct_counts("abc", size: 2, step: Int.max_value()) == [2]
}

test "a size or a step below 1 is refused, even for an empty list" {
  letters = each("", "abc")
  bad = each(0, -1, Int.min_value())
  expect distinct_counts(letters, size: bad, step: 1) fails :size_not_positive
  expect distinct_counts(letters, size: 1, step: bad) fails :step_not_positive
}

// Shows each window as its newcomers and departures, as in "+ab -c".
fn changes(letters: Str, size: Int, step: Int) -> List<Text> {
  variety.by_items(letters.char_list(), letter => "{letter}", size, step, window => {
    "+{window.newcomers().join("")} -{window.departures().join("")}"
  })
}

expect changes("abbcd", size: 3, step: 1) == ["+ab -", "+c -a", "+d -"]

test "keys, newcomers and departures each have an order of their own" {
  found = variety.by_items("abacdd".char_list(), letter => "{letter}", 3, 3, answers.summary)
  expect found == ["0..3 [a b] +[a b] -[]", "3..6 [d c] +[c d] -[b a]"]
}

test "a key that leaves and comes back in one step is neither a newcomer nor a departure" {
  expect changes("aba", size: 2, step: 1) == ["+ab -", "+ -"]
  expect changes("abca", size: 2, step: 2) == ["+ab -", "+c -b"]
}

test "a key that's only between two windows is never mentioned" {
  expect changes("abxca", size: 2, step: 3) == ["+ab -", "+c -b"]
}

data Order { customer: Text, cents: Int }

test "a key can be text, and is worked out once for each item" {
  orders = ["ann", "bob", "ann", "ann"].map(customer => Order { customer, cents: 100 })
  var calls = 0
  counts = variety.by_items(
    orders,
    order => {
      calls += 1
      order.customer
    },
    size: 2,
    step: 1,
    window => (window.count_of("ann"), window.count_of("nobody")),
  )

  expect counts == [(1, 0), (1, 0), (2, 0)] and calls == 4
}

data Repeat { start: Size }

test "a report's failure stops the slide" {
  expect variety.by_items([1, 2, 2, 3, 3], n => n, size: 2, step: 1, window => {
    if window.highest_count() > 1 { fail Repeat { start: window.start } }
  }) fails Repeat { start: 1 }
}
