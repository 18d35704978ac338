// Counts a queue of ids as they come and go, and keeps them grouped by count.
//
// The ids that are in the queue are in one list, with the highest counts first. A count only ever
// changes by one, so its id just swaps to the edge of its group, and that edge moves past it. Each
// change takes constant time, and the ids with at least a given count are always a prefix of the
// list.

part proofs/tally

import ./marks { Marks }
import ./zones { zone_of }

// A key's number. They start at 0 and have no gaps. A Set holds fewer than 2^32 keys, so they fit.
pub type Id = u32

// An id that's in the queue. `first` is the position that its oldest item was added with, and
// `last` is its newest item's turn, which is how many had been added before that one.
pub data Entry { id: Id, count: Size, first: Int, last: Int }

// The place of an id that isn't in the queue.
const nowhere: u32 = 0xffff_ffff

pub type Tally {
  // The queue holds the turns start..end.
  start: Int = 0,
  end: Int = 0,

  // The id and the position that each turn was added with.
  ids: ProofOnly<List<Id>> = proof_only([]),
  positions: ProofOnly<List<Int>> = proof_only([]),

  // Highest count first. The order within a group depends on earlier changes.
  ranking: List<Entry> = [],

  // Where each id is in `ranking`.
  places: List<u32>,

  // above[n] is how many ids have a count above n. It reaches at least the highest count.
  above: List<u32> = [0],

  // For each turn in the queue, the position of the next item that has the same id, if there is
  // one. It's a ring, whose size is a power of two.
  next: List<Int> = [0],

  // The zones that have ever held an entry's first item, for the jump that zones.stet explains. An
  // item stays first until it leaves, so each of these that's past the front of the queue still
  // holds one, and no mark ever needs clearing.
  first_zones: Marks,
}
  claim 0 <= @start <= @end <= @start + @next.size and @next.size.is_power_of_two()
  claim every place, entry in @ranking {
    entry.id < @places.size and @places[entry.id] == place and 0 < entry.count <= @above.size
  }
  claim @places.count(place => place != nowhere) == @ranking.size
  claim @above.size > 0 and every n, size in @above {
    size <= @ranking.size and every place, entry in @ranking { (entry.count > n) == (place < size) }
  }
  claim every id, place in @places {
    place == nowhere or place < @ranking.size and @ranking[place].id == id
  }
  // Each id in the queue has an entry, which agrees with a fresh count. So does the ring.
  claim @ids.size == @end and @positions.size == @end
  claim every turn in @start..@end { @ids[turn] < @places.size and @places[@ids[turn]] != nowhere }
  claim every entry in @ranking { is_entry_for(entry, @ids, @positions, @start) }
  claim are_linked(@next, @ids, @positions, @start)
  claim every entry in @ranking { @first_zones.has(zone_of(entry.first)) }

// Returns an empty tally for the ids below `id_count`, and the positions below `item_count`.
pub fn Tally.new(id_count: Size, item_count: Size) -> Tally {
  claim result.queue() == Queue { ids: [], positions: [], start: 0 }

  Tally { places: List.filled(id_count, nowhere), first_zones: Marks.new(zone_of(item_count)) }
}

// Grows the tables that go by id and by position, so that they can take this item. The queue itself
// is grown by `reserve`.
pub inline fn Tally.make_room_for(edit self, id: Id, position: Size) {
  claim @queue() == (old self).queue()

  @places.grow_to(Int(id) + 1, nowhere)
  @first_zones.make_room_for(zone_of(position))
}

// In a `require`, the bare difference would be worked out in 128 bits.
inline fn Tally.size(self) -> Int { @end - @start }

// Makes room in the queue for this many more items.
pub fn Tally.reserve(edit self, more: Size) {
  claim @queue() == (old self).queue()

  needed = @end - @start + more
  if needed <= @next.size { return }

  var next = List.filled(1 << u64(needed - 1).bit_width(), 0)
  for turn in @start..@end {
    next[turn & (next.size - 1)] = @next[turn & (@next.size - 1)]
  }

  proof links_carry_over(@next, next, @ids, @positions, @start)
  @next = next
}

// Asks for the memory that two ids will need. `soon` should have been given as `later` before.
pub inline fn Tally.prefetch(self, soon: Id, later: Id) {
  @places.prefetch(later)
  @ranking.prefetch(@places[soon])
}

// Adds an item to the back of the queue, which needs room for it. Returns whether its id is new.
pub inline fn Tally.add(edit self, id: Id, position: Int) -> Bool {
  require @size() < @next.size
  claim @queue() == (old self).queue().with_added(id, position)
  claim result == ((old self).count_of(id) == 0)
  claim every other: Id {
    @count_of(other) == (old self).count_of(other) + Int(other == id)
  }

  spec was = self
  turn = @end
  @end = turn + 1
  @ids = proof_only(@ids + [id])
  @positions = proof_only(@positions + [position])
  prove every entry in @ranking {
    entry.id == id or is_entry_for(entry, @ids, @positions, @start)
  } by {
    adding_keeps_others(entry, was.ids, was.positions, @start, id, position)
  }

  place = @places[id]
  if place == nowhere {
    proof adding_first(@next, was.ids, was.positions, @start, id, position)
    @places[id] = @above[0]
    @above[0] += 1
    @first_zones.add(zone_of(position))
    @ranking.push(Entry { id, count: 1, first: position, last: turn })
    return true
  }

  Entry { count, first, last, .. } = @ranking[place]
  @next[last & (@next.size - 1)] = position
  proof adding_another(was.ranking[place], was.next, was.ids, was.positions, @start, position)
  if count == @above.size { @above.push(0) }
  edge = @above[count]
  @above[count] = edge + 1
  move(edit @ranking, edit @places, edge, place)
  @ranking[edge] = Entry { id, count: count + 1, first, last: turn }
  @places[id] = edge
  false
}

// Removes the item at the front of the queue, whose id this has to be. Returns whether it was that
// id's last.
internal inline fn Tally.remove(edit self, id: Id) -> Bool {
  require @start < @end
  proved require @queue().has_in_front(id)
  claim @queue() == (old self).queue().without_front()
  claim result == (@count_of(id) == 0)
  claim every other: Id {
    @count_of(other) == (old self).count_of(other) - Int(other == id)
  }

  turn = @start
  @start = turn + 1
  prove every entry in @ranking {
    entry.id == id or is_entry_for(entry, @ids, @positions, @start)
  } by {
    removing_keeps_others(entry, @ids, @positions, turn)
  }

  place = @places[id]
  proof removing_front(@ranking[place], @next, @ids, @positions, turn)
  Entry { count, last, .. } = @ranking[place]
  edge = @above[count - 1] - 1
  @above[count - 1] = edge
  move(edit @ranking, edit @places, edge, place)
  if count == 1 {
    @ranking.truncate(edge)
    @places[id] = nowhere
    return true
  }

  first = @next[turn & (@next.size - 1)]
  @first_zones.add(zone_of(first))
  @ranking[edge] = Entry { id, count: count - 1, first, last }
  @places[id] = edge
  false
}

// Overwrites the entry at `to` with the one at `source`.
inline fn move(edit ranking: [Entry], edit places: [u32], source: u32, to: u32) {
  Entry { id, count, first, last } = ranking[source]
  ranking[to] = Entry { id, count, first, last }
  places[id] = to
}

// Returns none if the id isn't in the queue.
pub fn Tally.entry_of(self, id: Id) -> Entry? {
  claim (result is none) == (@count_of(id) == 0)
  claim if result is some(entry) { entry.id == id and @has(entry) }

  if @places[id] == nowhere { none } else { @ranking[@places[id]] }
}

// Returns the next zone, from this one on, that may hold an entry's first item.
pub inline fn Tally.next_first_zone(self, zone: Size) -> Size? {
  claim if result is some(next) { next >= zone }
  claim every entry in @entries_from(1) {
    if zone_of(entry.first) >= zone { result is some(next) and next <= zone_of(entry.first) }
  }

  @first_zones.first_from(zone)
}

// Returns the highest count that's below `limit`, or 0 if there's none.
pub inline fn Tally.highest_below(self, limit: Int) -> Size {
  claim result == 0 or result < limit and any entry in @entries_from(1) { entry.count == result }
  claim every entry in @entries_from(1) { entry.count <= result or entry.count >= limit }

  proof entries_are_right(self, 1)
  @ranking.get(@at_least(limit).size)?.count else 0
}

// Returns 0 if the queue is empty.
pub fn Tally.highest_count(self) -> Size {
  claim result == 0 or any entry in @entries_from(1) { entry.count == result }
  claim every entry in @entries_from(1) { entry.count <= result }

  proof entries_are_right(self, 1)
  @ranking.first()?.count else 0
}

// Returns the entries whose count is at least `times`, highest first.
pub inline fn Tally.at_least(self, times: Int) -> [Entry] {
  claim result == @entries_from(times)

  if times > @above.size { @ranking[..0] } else { @ranking[..@above[max(times, 1) - 1]] }
}

// The claims above are written in terms of these definitions, which are never compiled.

// The id and the position of every turn so far. Those from `start` on are still in the queue.
pub spec data Queue { ids: List<Id>, positions: List<Int>, start: Int }

pub spec fn Queue.with_added(self, id: Id, position: Int) -> Queue {
  Queue { ids: @ids + [id], positions: @positions + [position], start: @start }
}

pub spec fn Queue.without_front(self) -> Queue { Queue { ..self, start: @start + 1 } }

pub spec fn Queue.has_in_front(self, id: Id) -> Bool {
  0 <= @start < @ids.size and @ids[@start] == id
}

pub spec fn Tally.queue(self) -> Queue { Queue { ids: @ids, positions: @positions, start: @start } }

// How often the id is in the queue, by a fresh count.
pub spec fn Tally.count_of(self, id: Id) -> Int { @ids[@start..].count_of(id) }

// Whether the entry has the count and the first position of an id that's in the queue.
pub spec fn Tally.has(self, entry: Entry) -> Bool {
  turn = next_at(@ids, entry.id, @start)
  entry.count == @count_of(entry.id) > 0 and turn < @ids.size and entry.first == @positions[turn]
}

pub spec fn Tally.entries_from(self, times: Int) -> [Entry] {
  opaque

  if times > @above.size { [] } else { @ranking[..@above[max(times, 1) - 1]] }
}

// There's one entry for each id that's in the queue at least `times` times, and the highest counts
// come first.
pub proof fn entries_are_right(tally: Tally, times: Int) {
  spec entries = tally.entries_from(times)
  spec all = tally.entries_from(1)
  claim entries.is_prefix_of(all) and entries.all_distinct(entry => entry.id)
  claim every place, entry in all {
    tally.has(entry) and (place < entries.size) == (entry.count >= times)
  }

  claim every id: Id {
    tally.count_of(id) == 0 or any entry in all { entry.id == id }
  }

  claim is_highest_first(all)

  prove every i in 0..all.size {
    every j in 0..i { all[j].count >= all[i].count }
  } by {
    prove i < tally.above[all[i].count - 1]
  }
}

pub spec fn is_highest_first(entries: [Entry]) -> Bool {
  every i in 0..entries.size {
    every j in 0..i { entries[j].count >= entries[i].count }
  }
}
