// Gives feeds millions of items, under limits on time and memory. Counting each window afresh would
// take hours, and keeping just a byte for each item that has gone by would break the limit.

import tasks
import threaded
import variety { ItemFeed }
import /tests/answers { Answers }
import /tests/plain

const little_memory = 1 << 20

fn check(is_right: Bool, what: Str) {
  if not is_right { panic("wrong {what}") }
}

fn a_large_window_slides_one_item_at_a_time() {
  var feed = ItemFeed<Int>.new(size: 100_000, step: 1), reported = 0
  for n in 0..300_000 {
    reported += feed.add(
      [n],
      key => key,
      window => {
        check(window.distinct_count() == 100_000, "distinct count")
        if window.start > 0 {
          check(window.newcomers() == [n] and window.departures() == [n - 100_000], "changes")
        }
      },
    ).size
  }

  check(reported == 200_001, "number of windows")
}

fn ten_million_keys_go_by(size: Int, step: Int) {
  var feed = ItemFeed<Int>.new(size, step), reported = 0
  for first in 0..10_000_000 by 1000 {
    reported += feed.add(
      List.filled_by(1000, n => first + n),
      key => key,
      window => { check(window.distinct_count() == size, "distinct count") },
    ).size
  }

  check(reported == (10_000_000 - size) / step + 1, "number of windows")
}

// These answers are long enough to be sorted and copied on several cores.
fn long_answers_are_those_of_one_call() {
  names = plain.skewed_names(seed: 1, 300_000, name_count: 50_000_000)
  asked = names.first_items(10)
  expected = variety.by_items(names, name => name, size: 40_000, step: 15_000, window => {
    answers.of(window, asked)
  })

  var feed = threaded.ItemFeed<Text>.new(size: 40_000, step: 15_000), found = List<Answers>()
  for batch in names.chunks(23_456) {
    found.append(feed.add(batch, name => name, window => answers.of(window, asked)))
  }

  check(found == expected, "threaded answers")
}

fn main() {
  tasks.isolated(limits: tasks.Limits { cpu: :total(5s) }, a_large_window_slides_one_item_at_a_time)
  tasks.isolated(limits: tasks.Limits { memory: little_memory }, () => {
    ten_million_keys_go_by(size: 1000, step: 1)
    ten_million_keys_go_by(size: 1000, step: 5_000_000)
  })

  long_answers_are_those_of_one_call()
}
