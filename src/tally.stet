// Counts a queue of ids as they come and go, and keeps them grouped by count.
//
// The ids that are in the queue are in one list, with the highest counts first. A count only ever
// changes by one, so its id just swaps to the edge of its group, and that edge moves past it. Each
// change takes constant time, and the ids with at least a given count are always a prefix of the
// list.

// A key's number. They start at 0 and have no gaps. A Set holds fewer than 2^32 keys, so they fit.
pub type Id = u32

// An id that's in the queue, with the first and last positions that have it. A position is how many
// ids had been added before.
pub data Entry { id: Id, count: Size, first: Int, last: Int }

// The place of an id that isn't in the queue.
const nowhere: u32 = 0xffff_ffff

// How many ids ahead a loop asks for an id's entry. It asks for the entry's place earlier still.
pub const lookahead = 12

// The ids that one move gave an entry, and those that it left without one.
pub data Changes { newcomers: List<Id> = [], departures: List<Id> = [] }

pub type Tally {
  // The queue holds the positions start..end.
  pub readonly start: Int = 0,
  pub readonly end: Int = 0,

  // Highest count first. The order within a group depends on earlier changes.
  ranking: List<Entry> = [],

  // Where each id is in `ranking`.
  places: List<u32>,

  // above[n] is how many ids have a count above n. It reaches at least the highest count.
  above: List<u32> = [0],

  // For each position in the queue, the next one that has the same id, if there is one. It's a
  // ring, whose size is a power of two.
  next: List<Int> = [0],
}
  tested claim 0 <= @start <= @end <= @start + @next.size and @next.size.is_power_of_two()
  tested claim every place, entry in @ranking {
    entry.id < @places.size and @places[entry.id] == place and 0 < entry.count <= @above.size
  }
  tested claim @places.count(place => place != nowhere) == @ranking.size
  tested claim @above.size > 0 and every n, size in @above {
    size <= @ranking.size and every place, entry in @ranking { (entry.count > n) == (place < size) }
  }

// Returns an empty tally for the ids below `id_count`.
pub fn Tally.new(id_count: Size) -> Tally { Tally { places: List.filled(id_count, nowhere) } }

// Adds the next `entering` of `ids` to the queue, and then removes its first `leaving`. Because of
// that order, an id that's there before and after never drops to 0 on the way, and can't be taken
// for a departure or a newcomer. `ids` has to be the same list in every call.
pub fn Tally.advance(edit self, ids: [Id], entering: Size, leaving: Size, edit changes: Changes) {
  changes.newcomers.clear()
  changes.departures.clear()

  // The spare slot is for `shift`.
  @grow_ring(@end - @start + entering + 1)
  for _ in 0..entering {
    @prefetch_after(@end, ids)
    @add(ids[@end], edit changes.newcomers)
  }

  for _ in 0..leaving {
    @prefetch_after(@start, ids)
    @remove(ids[@start], edit changes.departures)
  }
}

// Does the same as advancing by one at each end, but faster. The queue can't be empty.
pub inline fn Tally.shift(edit self, ids: [Id], edit changes: Changes) {
  changes.newcomers.clear()
  changes.departures.clear()
  @prefetch_after(@end, ids)
  @prefetch_after(@start, ids)
  @add(ids[@end], edit changes.newcomers)
  @remove(ids[@start], edit changes.departures)
}

inline fn Tally.prefetch_after(self, at: Int, ids: [Id]) {
  if at < ids.size - 3 * lookahead {
    @places.prefetch(ids[at + 3 * lookahead])
    @ranking.prefetch(@places[ids[at + lookahead]])
  }
}

inline fn Tally.add(edit self, id: Id, edit newcomers: List<Id>) {
  at = @end
  @end = at + 1
  place = @places[id]
  if place == nowhere {
    newcomers.push(id)
    @places[id] = @above[0]
    @above[0] += 1
    @ranking.push(Entry { id, count: 1, first: at, last: at })
    return
  }

  Entry { count, first, last, .. } = @ranking[place]
  @next[last & (@next.size - 1)] = at
  if count == @above.size { @above.push(0) }
  edge = @above[count]
  @above[count] = edge + 1
  move(edit @ranking, edit @places, edge, place)
  @ranking[edge] = Entry { id, count: count + 1, first, last: at }
  @places[id] = edge
}

inline fn Tally.remove(edit self, id: Id, edit departures: List<Id>) {
  at = @start
  @start = at + 1
  place = @places[id]
  Entry { count, last, .. } = @ranking[place]
  edge = @above[count - 1] - 1
  @above[count - 1] = edge
  move(edit @ranking, edit @places, edge, place)
  if count == 1 {
    departures.push(id)
    @ranking.truncate(edge)
    @places[id] = nowhere
  } else {
    @ranking[edge] = Entry { id, count: count - 1, first: @next[at & (@next.size - 1)], last }
    @places[id] = edge
  }
}

// Overwrites the entry at `to` with the one at `source`.
inline fn move(edit ranking: [Entry], edit places: [u32], source: u32, to: u32) {
  Entry { id, count, first, last } = ranking[source]
  ranking[to] = Entry { id, count, first, last }
  places[id] = to
}

fn Tally.grow_ring(edit self, needed: Int) {
  if needed <= @next.size { return }

  var next = List.filled(1 << u64(needed - 1).bit_width(), 0)
  for at in @start..@end { next[at & (next.size - 1)] = @next[at & (@next.size - 1)] }
  @next = next
}

// Returns none if the id isn't in the queue.
pub fn Tally.entry_of(self, id: Id) -> Entry? {
  if @places[id] == nowhere { none } else { @ranking[@places[id]] }
}

// Returns 0 if the queue is empty.
pub fn Tally.highest_count(self) -> Size { @ranking.first()?.count else 0 }

// Returns the entries whose count is at least `times`, highest first.
pub inline fn Tally.at_least(self, times: Int) -> [Entry] {
  if times > @above.size { @ranking[..0] } else { @ranking[..@above[max(times, 1) - 1]] }
}

// Whether the queue holds just ids[start..end], and has a place for each id below `id_count`.
pub spec fn Tally.is_over(self, ids: [Id], id_count: Int) -> Bool {
  @end <= ids.size
    and @places.size == id_count
    and (every id in ids { id < id_count })
    and @ranking.sum(entry => entry.count) == @end - @start
    and every entry in @ranking { @is_entry_for(entry, ids) }
}

spec fn Tally.is_entry_for(self, entry: Entry, ids: [Id]) -> Bool {
  @start <= entry.first <= entry.last < @end <= ids.size
    and ids[entry.first] == entry.id
    and ids[entry.last] == entry.id
    and ids[@start..@end].count_of(entry.id) == entry.count
    and ids[entry.first..=entry.last].count_of(entry.id) == entry.count
    and every at in entry.first..entry.last {
      ids[at] != entry.id or ids[at + 1..].find(entry.id) == @next[at % @next.size] - (at + 1)
    }
}
