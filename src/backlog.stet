// The items that a feed can't count yet, because a late one may still come before them. They leave
// in order of time, and those that tie leave in the order they came.

import ./placing { place_divides, with_item }
import ./spans { times_are_in_order }

pub type Backlog<K: Key + Owned> {
  heap: Heap<Entry<K>> = Heap(),

  // How many items have ever been added.
  added: Size = 0,

  // The heap's entries, in the order that they will leave.
  queue: ProofOnly<Queue<K>> = proof_only(Queue { entries: [] }),
}
  claim is_heap(@heap.items(), comes_before) and is_permutation(@heap.items(), @queue.entries)
  claim @queue.entries.strictly_sorted(comes_before)
  claim every entry in @queue.entries { entry.number < @added }

// A heap doesn't keep ties in order, so each item is numbered as it comes.
type Entry<K: Key + Owned> { time: Moment, number: Size, key: K }

internal fn Backlog.empty() -> Backlog<K> {
  claim result.times().size == 0

  Backlog {}
}

internal fn Backlog.add(edit self, take key: K, time: Moment) {
  claim @keys() == with_item((old self).keys(), (old self).times(), old key, time)
  claim @times() == with_item((old self).times(), (old self).times(), time, time)

  entry = Entry { time, number: @added, key }
  proof place_divides(time, @times())
  @queue = proof_only(Queue { entries: with_item(@queue.entries, @times(), entry, time) })
  @heap.push(entry, comes_before)
  @added += 1
}

// Returns the time of the item that leaves next, or none if there are no items.
internal inline fn Backlog.first_time(self) -> Moment? {
  claim result == @times().first()

  @heap.peek()?.time
}

// Removes the item that leaves next, and returns its key.
internal fn Backlog.take_first(edit self) -> K {
  proved require @times().size > 0
  claim (old self).keys() == [result] + @keys() and @times() == (old self).times()[1..]

  first = @heap.pop(comes_before) else panic("the backlog has an item")
  @queue = proof_only(Queue { entries: @queue.entries[1..] })
  first.key
}

inline fn comes_before<K: Key + Owned>(a: Entry<K>, b: Entry<K>) -> Bool {
  a.time < b.time or a.time == b.time and a.number < b.number
}

// The claims above are written in terms of these definitions, which are never compiled.

spec data Queue<K: Key + Owned> { entries: List<Entry<K>> }

// The key and the time of each item, in the order that they will leave.
pub spec fn Backlog.keys(self) -> [K] { @queue.entries.map(entry => entry.key) }

pub spec fn Backlog.times(self) -> [Moment] {
  claim times_are_in_order(result)

  @queue.entries.map(entry => entry.time)
}
