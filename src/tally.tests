test "a group's last id can leave, and the next group then leads" {
  var tally = Tally.new(3)
  for id in [2, 1, 2] { tally.add(id) }
  expect tally.highest_count() == 2 and tally.at_least(1) == [2, 1] and tally.at_least(2) == [2]

  tally.remove(2)
  tally.remove(2)
  expect tally.highest_count() == 1 and tally.at_least(1) == [1] and tally.at_least(2).is_empty()
}

type FewIds = Int where 0 <= it < 5
type Step = add(FewIds) | remove(FewIds)

test "it agrees with a plain list of counts" (steps: List<Step>) {
  var tally = Tally.new(5), counts = [0; 5]
  for step in steps {
    match step {
      :add(id) => {
        tally.add(id)
        counts[id] += 1
      }
      :remove(id) => if counts[id] > 0 {
        tally.remove(id)
        counts[id] -= 1
      }
    }

    expect tally.counts == counts and tally.highest_count() == counts.max()
    for times in -1..=tally.highest_count() + 1 {
      ids = tally.at_least(times)
      expect ids.sorted() == [0, 1, 2, 3, 4].filter(id => counts[id] >= times and counts[id] > 0)
      expect ids.map(id => -counts[id]).is_sorted()
    }
  }
}
