fn ids_of(entries: [Entry]) -> List<Id> { entries.map(entry => entry.id) }

test "a group's last id can leave, and the next group then leads" {
  var tally = Tally.new(3), changes = List<Id>()
  tally.enter([2, 2, 1], edit changes)
  expect tally.highest_count() == 2
  expect ids_of(tally.at_least(1)) == [2, 1] and ids_of(tally.at_least(2)) == [2]

  tally.leave([2, 2], edit changes)
  expect tally.highest_count() == 1
  expect ids_of(tally.at_least(1)) == [1] and tally.at_least(2).is_empty()
}

type FewIds = u32 where it < 5
type Step = enter(List<FewIds>) | leave(u8)

fn plain_entry(queue: [Id], start: Int, id: Id) -> Entry? {
  Entry {
    id,
    count: queue.count(other => other == id),
    first: start + (try queue.find(id)),
    last: start + (try queue.find_last(id)),
  }
}

test "it agrees with a plain queue" (steps: List<Step>) {
  var tally = Tally.new(5), queue = List<Id>(), start = 0, changes = List<Id>()
  for step in steps {
    match step {
      :enter(few) => {
        ids = few.map(id => Id(id))
        tally.enter(ids, edit changes)
        queue.extend(ids)
      }
      :leave(wanted) => {
        count = wanted % (queue.size + 1)
        tally.leave(queue[..count], edit changes)
        queue.remove_range(0, count)
        start += count
      }
    }

    entries = List.filled_by(5, id => plain_entry(queue, start, Id(id)))
    expect List.filled_by(5, id => tally.entry_of(Id(id))) == entries

    present = entries.filter_map(entry => entry)
    expect tally.highest_count() == (present.map(entry => entry.count).max() else 0)
    for times in -1..=tally.highest_count() + 1 {
      found = tally.at_least(times)
      expect found.sorted_by(entry => entry.id) == present.filter(entry => entry.count >= times)
      expect found.map(entry => -entry.count).is_sorted()
    }
  }
}
