// What a tally's entries and its ring say about the queue, and how adding and removing keep that
// true. In all of these, the queue is ids[start..].

part of tally

spec fn is_entry_for(entry: Entry, ids: [Id], positions: [Int], start: Int) -> Bool {
  opaque

  0 <= start <= entry.last < ids.size
    and positions.size == ids.size
    and entry.count == ids[start..].count_of(entry.id)
    and ids[entry.last] == entry.id
    and (every turn in entry.last + 1..ids.size { ids[turn] != entry.id })
    and next_at(ids, entry.id, start) < ids.size
    and entry.first == positions[next_at(ids, entry.id, start)]
}

// The first turn from `from` on that has this id, or ids.size if there's none.
pub spec fn next_at(ids: [Id], id: Id, from: Int) -> Int {
  require 0 <= from <= ids.size
  decreases ids.size - from
  claim from <= result <= ids.size and (result == ids.size or ids[result] == id)
  claim every turn in from..result { ids[turn] != id }

  if from == ids.size or ids[from] == id { from } else { next_at(ids, id, from + 1) }
}

spec fn link(ring: [Int], turn: Int) -> Int {
  if ring.size > 0 and turn >= 0 { ring[turn % ring.size] } else { 0 }
}

spec fn are_linked(ring: [Int], ids: [Id], positions: [Int], start: Int) -> Bool {
  opaque

  0 <= start
    and positions.size == ids.size
    and every turn in start..ids.size { is_linked(ring, ids, positions, turn) }
}

spec fn is_linked(ring: [Int], ids: [Id], positions: [Int], turn: Int) -> Bool {
  require 0 <= turn < ids.size and positions.size == ids.size

  next = next_at(ids, ids[turn], turn + 1)
  next == ids.size or link(ring, turn) == positions[next]
}

proof fn links_carry_over(ring: [Int], larger: [Int], ids: [Id], positions: [Int], start: Int) {
  require are_linked(ring, ids, positions, start)
  require every turn in start..ids.size { link(larger, turn) == link(ring, turn) }
  claim are_linked(larger, ids, positions, start)
}

proof fn adding_keeps_others(
  entry: Entry,
  ids: [Id],
  positions: [Int],
  start: Int,
  id: Id,
  position: Int,
) {
  require is_entry_for(entry, ids, positions, start)
  claim entry.id == id or is_entry_for(entry, ids + [id], positions + [position], start)
}

proof fn adding_first(ring: [Int], ids: [Id], positions: [Int], start: Int, id: Id, position: Int) {
  require 0 <= start <= ids.size < 1 << 63 and are_linked(ring, ids, positions, start)
  require -(1 << 63) <= position < 1 << 63
  require every turn in start..ids.size { ids[turn] != id }
  claim is_entry_for(
    Entry { id, count: 1, first: position, last: ids.size },
    ids + [id],
    positions + [position],
    start,
  )
  claim are_linked(ring, ids + [id], positions + [position], start)
}

proof fn adding_another(
  entry: Entry,
  ring: [Int],
  ids: [Id],
  positions: [Int],
  start: Int,
  position: Int,
) {
  spec more = ids + [entry.id]

  require 0 <= start <= ids.size < 1 << 63 and ids.size - start < ring.size <= 1 << 48
  require are_linked(ring, ids, positions, start) and is_entry_for(entry, ids, positions, start)

  claim entry.last >= 0 and entry.count < ring.size
  claim is_entry_for(
    Entry { ..entry, count: entry.count + 1, last: ids.size },
    more,
    positions + [position],
    start,
  )
  claim are_linked(
    ring.with_item_at(entry.last % ring.size, position),
    more,
    positions + [position],
    start,
  )
}

proof fn removing_keeps_others(entry: Entry, ids: [Id], positions: [Int], start: Int) {
  require 0 <= start < ids.size and is_entry_for(entry, ids, positions, start)
  claim entry.id == ids[start] or is_entry_for(entry, ids, positions, start + 1)
}

proof fn removing_front(entry: Entry, ring: [Int], ids: [Id], positions: [Int], start: Int) {
  require 0 <= start < ids.size and entry.id == ids[start] and entry.count > 0
  require -(1 << 63) <= link(ring, start) < 1 << 63
  require are_linked(ring, ids, positions, start) and is_entry_for(entry, ids, positions, start)
  claim are_linked(ring, ids, positions, start + 1)
  claim ids[start + 1..].count_of(entry.id) == entry.count - 1
  claim if entry.count == 1 {
    every turn in start + 1..ids.size { ids[turn] != entry.id }
  } else {
    is_entry_for(
      Entry { ..entry, count: entry.count - 1, first: link(ring, start) },
      ids,
      positions,
      start + 1,
    )
  }
}
