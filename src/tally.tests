fn ids_of(entries: [Entry]) -> List<Id> { entries.map(entry => entry.id) }

test "a group's last id can leave, and the next group then leads" {
  var tally = Tally.new(3, 3)
  tally.reserve(3)
  expect [tally.add(2, 0), tally.add(2, 1), tally.add(1, 2)] == [true, false, true]
  expect tally.highest_count() == 2
  expect ids_of(tally.at_least(1)) == [2, 1] and ids_of(tally.at_least(2)) == [2]

  expect [tally.remove(2), tally.remove(2)] == [false, true]
  expect tally.highest_count() == 1
  expect ids_of(tally.at_least(1)) == [1] and tally.at_least(2).is_empty()
}

type FewIds = u32 where it < 5
type Step = add(FewIds) | remove

// The items' positions are ten apart, so that they can't be confused with their turns.
fn plain_entry(queue: [Id], start: Int, id: Id) -> Entry? {
  Entry {
    id,
    count: queue.count(other => other == id),
    first: 10 * (start + (try queue.find(id))),
    last: start + (try queue.find_last(id)),
  }
}

test "a tally agrees with a plain queue" (steps: List<Step>) {
  var tally = Tally.new(5, 10 * steps.size), ids = List<Id>(), start = 0
  for step in steps {
    match step {
      :add(id) => {
        tally.reserve(1)
        expect tally.add(id, 10 * ids.size) == not ids[start..].has(id)
        ids.push(id)
      }
      :remove => if start < ids.size {
        expect tally.remove(ids[start]) == not ids[start + 1..].has(ids[start])
        start += 1
      }
    }

    entries = List.filled_by(5, id => plain_entry(ids[start..], start, Id(id)))
    expect List.filled_by(5, id => tally.entry_of(Id(id))) == entries

    present = entries.filter_map(entry => entry)
    expect tally.highest_count() == (present.map(entry => entry.count).max() else 0)
    for times in -1..=tally.highest_count() + 1 {
      found = tally.at_least(times)
      expect found.sorted_by(entry => entry.id) == present.filter(entry => entry.count >= times)
      expect found.map(entry => -entry.count).is_sorted()

      lower = present.map(entry => entry.count).filter(count => count < times)
      expect tally.highest_below(times) == (lower.max() else 0)
    }
  }
}
