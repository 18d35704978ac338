fn ids_of(entries: [Entry]) -> List<Id> { entries.map(entry => entry.id) }

test "a group's last id can leave, and the next group then leads" {
  var tally = Tally.new(3), changes = Changes {}
  tally.advance([2, 2, 1], entering: 3, leaving: 0, edit changes)
  expect tally.highest_count() == 2
  expect ids_of(tally.at_least(1)) == [2, 1] and ids_of(tally.at_least(2)) == [2]

  tally.advance([2, 2, 1], entering: 0, leaving: 2, edit changes)
  expect tally.highest_count() == 1
  expect ids_of(tally.at_least(1)) == [1] and tally.at_least(2).is_empty()
}

type FewIds = u32 where it < 5
type Step = advance(List<FewIds>, u8) | shift(FewIds)

fn plain_entry(queue: [Id], start: Int, id: Id) -> Entry? {
  Entry {
    id,
    count: queue.count(other => other == id),
    first: start + (try queue.find(id)),
    last: start + (try queue.find_last(id)),
  }
}

test "it agrees with a plain queue" (steps: List<Step>) {
  var tally = Tally.new(5), ids = List<Id>(), start = 0, changes = Changes {}
  for step in steps {
    match step {
      :advance(entering, wanted) => {
        leaving = wanted % (ids.size - start + 1)
        for id in entering { ids.push(id) }
        tally.advance(ids, entering.size, leaving, edit changes)
        start += leaving
      }
      :shift(id) => if start < ids.size {
        ids.push(id)
        tally.shift(ids, edit changes)
        start += 1
      }
    }

    entries = List.filled_by(5, id => plain_entry(ids[start..], start, Id(id)))
    expect List.filled_by(5, id => tally.entry_of(Id(id))) == entries

    present = entries.filter_map(entry => entry)
    expect tally.highest_count() == (present.map(entry => entry.count).max() else 0)
    for times in -1..=tally.highest_count() + 1 {
      found = tally.at_least(times)
      expect found.sorted_by(entry => entry.id) == present.filter(entry => entry.count >= times)
      expect found.map(entry => -entry.count).is_sorted()
    }
  }
}
