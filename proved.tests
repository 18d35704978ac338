// The laws only cover calls that return, so this shows that real ones do.

test "a visitor is followed as they come, stay, leave and come back" {
  visits = [2, 1, 1, 2, 2, 1].map(visitor => Visit { visitor, at: Moment.epoch() })
  question = Question { visitor: 1, times: 2, limit: 1 }
  all = ask_by_items(each(Module.all), visits, question, size: 2, step: 1)
  expect all.map(answers => answers.count_of) == [1, 2, 1, 0, 1]
  expect all.map(answers => answers.newcomers.has(1)) == [true, false, false, false, true]
  expect all.map(answers => answers.departures.has(1)) == [false, false, false, true, false]
}

test "a feed of items follows a visitor across batches" {
  visits = [2, 1, 1, 2, 2, 1].map(visitor => Visit { visitor, at: Moment.epoch() })
  question = Question { visitor: 1, times: 2, limit: 1 }
  all = feed_by_items(each(Module.all), visits, [1, 0, 3, 2], question, size: 2, step: 1)
  expect all.map(answers => answers.count_of) == [1, 2, 1, 0, 1]
}

test "a feed of time follows a visitor, and goes on after a refusal" {
  (start, question) = (Moment.epoch(), Question { visitor: 1, times: 2, limit: 1 })
  calls: List<Call> = [
    :add([Visit { visitor: 1, at: start + 1s }]),
    :add([Visit { visitor: 1, at: start }]),
    :advance_to(start + 4s),
  ]

  periods = Period { start, end: start + 9s }.windows(size: 2s, step: 1s)
  module = each(Module.all)
  run = feed_by_list(module, periods, each(none, 0s), calls, question)
  expect run.accepted.size == 1 and run.all.map(((_, answers)) => answers.count_of) == [1, 1, 0]
  expect feed_without_end(module, start, size: 2s, step: 1s, allowance: none, calls, question)
    == run
}

test "a feed with an allowance follows a visitor whose visit is late" {
  (start, question) = (Moment.epoch(), Question { visitor: 1, times: 2, limit: 1 })
  calls: List<Call> = [
    :add([Visit { visitor: 1, at: start + 2s }]),
    :add([Visit { visitor: 1, at: start }]),
    :add([Visit { visitor: 1, at: start + 1s }]),
    :advance_to(start + 4s),
  ]

  periods = Period { start, end: start + 9s }.windows(size: 2s, step: 1s)
  module = each(Module.all)
  run = feed_by_list(module, periods, allowance: 1s, calls, question)
  expect run.accepted.size == 2 and run.all.map(((_, answers)) => answers.count_of) == [1, 2, 1]
  expect feed_without_end(module, start, size: 2s, step: 1s, allowance: 1s, calls, question) == run
}
