// Counts a queue of ids as they come and go, and keeps them grouped by count.
//
// The ids that are in the queue are in one list, with the highest counts first. A count only ever
// changes by one, so its id just swaps to the edge of its group, and that edge moves past it. Each
// change takes constant time, and the ids with at least a given count are always a prefix of the
// list.

// A key's number. They start at 0 and have no gaps. A Set holds fewer than 2^32 keys, so they fit.
pub type Id = u32

// An id that's in the queue. `first` is the position that its oldest item was added with, and
// `last` is its newest item's turn, which is how many had been added before that one.
pub data Entry { id: Id, count: Size, first: Int, last: Int }

// The place of an id that isn't in the queue.
const nowhere: u32 = 0xffff_ffff

pub type Tally {
  // The queue holds the turns start..end.
  start: Int = 0,
  end: Int = 0,

  // Highest count first. The order within a group depends on earlier changes.
  ranking: List<Entry> = [],

  // Where each id is in `ranking`.
  places: List<u32>,

  // above[n] is how many ids have a count above n. It reaches at least the highest count.
  above: List<u32> = [0],

  // For each turn in the queue, the position of the next item that has the same id, if there is
  // one. It's a ring, whose size is a power of two.
  next: List<Int> = [0],
}
  claim 0 <= @start <= @end <= @start + @next.size and @next.size.is_power_of_two()
  claim every place, entry in @ranking {
    entry.id < @places.size and @places[entry.id] == place and 0 < entry.count <= @above.size
  }
  claim @places.count(place => place != nowhere) == @ranking.size
  claim @above.size > 0 and every n, size in @above {
    size <= @ranking.size and every place, entry in @ranking { (entry.count > n) == (place < size) }
  }

// Returns an empty tally for the ids below `id_count`.
pub fn Tally.new(id_count: Size) -> Tally { Tally { places: List.filled(id_count, nowhere) } }

// Makes room in the queue for this many more items.
pub fn Tally.reserve(edit self, more: Size) {
  needed = @end - @start + more
  if needed <= @next.size { return }

  var next = List.filled(1 << u64(needed - 1).bit_width(), 0)
  for turn in @start..@end {
    next[turn & (next.size - 1)] = @next[turn & (@next.size - 1)]
  }

  @next = next
}

// Asks for the memory that two ids will need. `soon` should have been given as `later` before.
pub inline fn Tally.prefetch(self, soon: Id, later: Id) {
  @places.prefetch(later)
  @ranking.prefetch(@places[soon])
}

// Adds an item to the back of the queue, which needs room for it. Returns whether its id is new.
pub inline fn Tally.add(edit self, id: Id, position: Int) -> Bool {
  require @end - @start < @next.size

  turn = @end
  @end = turn + 1
  place = @places[id]
  if place == nowhere {
    @places[id] = @above[0]
    @above[0] += 1
    @ranking.push(Entry { id, count: 1, first: position, last: turn })
    return true
  }

  Entry { count, first, last, .. } = @ranking[place]
  @next[last & (@next.size - 1)] = position
  if count == @above.size { @above.push(0) }
  edge = @above[count]
  @above[count] = edge + 1
  move(edit @ranking, edit @places, edge, place)
  @ranking[edge] = Entry { id, count: count + 1, first, last: turn }
  @places[id] = edge
  false
}

// Removes the item at the front of the queue, whose id this has to be. Returns whether it was that
// id's last.
pub inline fn Tally.remove(edit self, id: Id) -> Bool {
  require @start < @end

  turn = @start
  @start = turn + 1
  place = @places[id]
  Entry { count, last, .. } = @ranking[place]
  edge = @above[count - 1] - 1
  @above[count - 1] = edge
  move(edit @ranking, edit @places, edge, place)
  if count == 1 {
    @ranking.truncate(edge)
    @places[id] = nowhere
    return true
  }

  @ranking[edge] = Entry { id, count: count - 1, first: @next[turn & (@next.size - 1)], last }
  @places[id] = edge
  false
}

// Overwrites the entry at `to` with the one at `source`.
inline fn move(edit ranking: [Entry], edit places: [u32], source: u32, to: u32) {
  Entry { id, count, first, last } = ranking[source]
  ranking[to] = Entry { id, count, first, last }
  places[id] = to
}

// Returns none if the id isn't in the queue.
pub fn Tally.entry_of(self, id: Id) -> Entry? {
  if @places[id] == nowhere { none } else { @ranking[@places[id]] }
}

// Returns the highest count that's below `limit`, or 0 if there's none.
pub inline fn Tally.highest_below(self, limit: Int) -> Size {
  @ranking.get(@at_least(limit).size)?.count else 0
}

// Returns 0 if the queue is empty.
pub fn Tally.highest_count(self) -> Size { @ranking.first()?.count else 0 }

// Returns the entries whose count is at least `times`, highest first.
pub inline fn Tally.at_least(self, times: Int) -> [Entry] {
  if times > @above.size { @ranking[..0] } else { @ranking[..@above[max(times, 1) - 1]] }
}

// Whether the queue holds just these ids, at these positions.
pub spec fn Tally.holds(self, ids: [Id], positions: [Int]) -> Bool {
  @end - @start == ids.size == positions.size
    and @ranking.sum(entry => entry.count) == ids.size
    and every entry in @ranking { @is_entry_for(entry, ids, positions) }
}

spec fn Tally.is_entry_for(self, entry: Entry, ids: [Id], positions: [Int]) -> Bool {
  entry.count == ids.count_of(entry.id)
    and ids.find(entry.id) is some(first)
    and entry.first == positions[first]
    and ids.find_last(entry.id) == entry.last - @start
    and every at, id in ids {
      if id == entry.id and ids[at + 1..].find(id) is some(gap) {
        @next[(@start + at) % @next.size] == positions[at + 1 + gap]
      }
    }
}
