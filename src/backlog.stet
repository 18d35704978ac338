// The items that a feed can't count yet, because a late one may still come before them. They leave
// in order of time, and those that tie leave in the order they came.

pub type Backlog<K: Owned> {
  heap: Heap<Entry<K>> = Heap(),

  // How many items have ever been added.
  added: Size = 0,
}

// A heap doesn't keep ties in order, so each item is numbered as it comes.
type Entry<K: Owned> { time: Moment, number: Size, key: K }

internal fn Backlog.empty() -> Backlog<K> { Backlog {} }

internal fn Backlog.add(edit self, take key: K, time: Moment) {
  @heap.push(Entry { time, number: @added, key }, comes_before)
  @added += 1
}

// Returns the time of the item that leaves next, or none if there are no items.
internal inline fn Backlog.first_time(self) -> Moment? { @heap.peek()?.time }

// Removes the item that leaves next, and returns its key.
internal fn Backlog.take_first(edit self) -> K {
  first = @heap.pop(comes_before) else panic("the backlog has an item")
  first.key
}

inline fn comes_before<K: Owned>(a: Entry<K>, b: Entry<K>) -> Bool {
  a.time < b.time or a.time == b.time and a.number < b.number
}
