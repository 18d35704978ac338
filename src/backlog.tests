// There are few different times, so that many tie.
type Second = Int where 0 <= it <= 4
type Step = add(Second) | take_first

test "items leave as a stable sort by time would put them" (steps: List<Step>) {
  var backlog = Backlog<Int>.empty(), model = List<(Moment, Int)>()
  for number, step in steps {
    if step is :add(second) {
      time = Moment.epoch() + second * 1s
      backlog.add(number, time)
      model.push((time, number))
      model.sort_by(item => item.0)
    } else if not model.is_empty() {
      expect backlog.take_first() == model.remove(0).1
    }

    expect backlog.first_time() == model.first().map(item => item.0)
  }

  for (_, number) in model { expect backlog.take_first() == number }
  expect backlog.first_time() is none
}
