// Counts ids as they come and go, and keeps them grouped by count.
//
// All the ids are in one list, with the highest counts first. A count only ever changes by one, so
// its id just swaps to the edge of its group, and that edge moves past it. Each change takes
// constant time, and the ids with at least a given count are always a prefix of the list.

// A key's number. They start at 0 and have no gaps.
pub type Id = Size

pub type Tally {
  pub readonly counts: List<Size>,

  // Every id, highest count first. The order within a group depends on earlier changes.
  ranking: List<Id>,

  // Where each id is in `ranking`.
  places: List<Size>,

  // above[n] is how many ids have a count above n. It ends where that would be 0.
  above: List<Size>,
}

// Returns a tally in which the ids below `id_count` all have a count of 0.
pub fn Tally.new(id_count: Size) -> Tally {
  Tally {
    counts: List.filled(id_count, 0),
    ranking: List.filled_by(id_count, id => id),
    places: List.filled_by(id_count, id => id),
    above: [],
  }
}

pub fn Tally.add(edit self, id: Id) {
  count = @counts[id]
  if count == @above.size { @above.push(0) }
  move_to(edit @ranking, edit @places, id, @above[count])
  @above[count] += 1
  @counts[id] = count + 1
}

pub fn Tally.remove(edit self, id: Id) {
  count = @counts[id] - 1
  @counts[id] = count
  @above[count] -= 1
  move_to(edit @ranking, edit @places, id, @above[count])
  if @above[count] == 0 { _ = @above.pop() }
}

// Swaps `id` with whichever id is at `place`.
fn move_to(edit ranking: [Id], edit places: [Size], id: Id, place: Size) {
  other = ranking[place]
  ranking.swap(places[id], place)
  places.swap(id, other)
}

// Returns 0 if nothing is counted.
pub fn Tally.highest_count(self) -> Size { @above.size }

// Returns the ids whose count is at least `times`, highest first. It never has a count of 0.
pub fn Tally.at_least(self, times: Int) -> [Id] {
  if max(times, 1) > @above.size { return @ranking[..0] }
  @ranking[..@above[max(times, 1) - 1]]
}
