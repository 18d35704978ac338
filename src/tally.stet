// Counts ids as they come and go, and keeps them grouped by count.
//
// All the ids are in one list, with the highest counts first. A count only ever changes by one, so
// its id just swaps to the edge of its group, and that edge moves past it. Each change takes
// constant time, and the ids with at least a given count are always a prefix of the list.

// A key's number. They start at 0 and have no gaps.
pub type Id = Size

pub type Tally {
  pub readonly counts: List<Size>,

  // Every id, highest count first. The order within a group depends on earlier changes.
  ranking: List<Id>,

  // Where each id is in `ranking`.
  places: List<Size>,

  // above[n] is how many ids have a count above n. It ends where that would be 0.
  above: List<Size>,
}
  claim @ranking.size == @counts.size and are_inverses(@ranking, @places)
  claim every count in @counts { count <= @above.size }
  claim every size in @above { 0 < size <= @counts.size }
  claim every n, size in @above {
    every id, count in @counts { (count > n) == (@places[id] < size) }
  }

// Returns a tally in which the ids below `id_count` all have a count of 0.
pub fn Tally.new(id_count: Size) -> Tally {
  claim result.counts.size == id_count and every count in result.counts { count == 0 }

  Tally {
    counts: List.filled(id_count, 0),
    ranking: List.filled_by(id_count, id => id),
    places: List.filled_by(id_count, id => id),
    above: [],
  }
}

pub fn Tally.add(edit self, id: Id) {
  proved require id < @counts.size
  claim @counts == (old @counts).with_item_at(id, old @counts[id] + 1)
  claim @at_least(1).size == (old self).at_least(1).size + Int(old @counts[id] == 0)

  count = @counts[id]
  if count == @above.size { @above.push(0) }
  move_to(edit @ranking, edit @places, id, @above[count])
  @above[count] += 1
  @counts[id] = count + 1
}

pub fn Tally.remove(edit self, id: Id) {
  proved require id < @counts.size and @counts[id] > 0
  claim @counts == (old @counts).with_item_at(id, old @counts[id] - 1)
  claim @at_least(1).size == (old self).at_least(1).size - Int(@counts[id] == 0)

  count = @counts[id] - 1
  @counts[id] = count
  @above[count] -= 1
  move_to(edit @ranking, edit @places, id, @above[count])
  if @above[count] == 0 { _ = @above.pop() }
}

// Swaps `id` with whichever id is at `place`.
fn move_to(edit ranking: [Id], edit places: [Size], id: Id, place: Size) {
  proved require are_inverses(ranking, places) and id < places.size and place < ranking.size

  other = ranking[place]
  ranking.swap(places[id], place)
  places.swap(id, other)
}

// Returns 0 if nothing is counted.
pub fn Tally.highest_count(self) -> Size {
  claim every count in @counts { count <= result }
  claim result == 0 or @counts.has(result)

  @above.size
}

// Returns the ids whose count is at least `times`, highest first. It never has a count of 0.
pub fn Tally.at_least(self, times: Int) -> [Id] {
  claim result.all_distinct(id => id)
  claim every id in result { id < @counts.size and @counts[id] >= max(times, 1) }
  claim every id, count in @counts {
    if count >= max(times, 1) { result.has(id) }
  }

  claim every i in 0..result.size {
    every j in 0..i { @counts[result[j]] >= @counts[result[i]] }
  }

  prove every i in 0..@ranking.size {
    every j in 0..i { @counts[@ranking[j]] >= @counts[@ranking[i]] }
  } by {
    count = @counts[@ranking[i]]
    prove count == 0 or i < @above[count - 1]
  }

  if max(times, 1) > @above.size { return @ranking[..0] }
  @ranking[..@above[max(times, 1) - 1]]
}

// Each list says where the other has each number.
spec fn are_inverses(ranking: [Id], places: [Size]) -> Bool {
  ranking.size == places.size
    and (every place, id in ranking { id < places.size and places[id] == place })
    and (every id, place in places { place < ranking.size and ranking[place] == id })
}
