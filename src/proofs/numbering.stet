// What holds between the stages of numbering a batch.

part of numbering

spec fn Cursor.is_at(self, covered: [Span], size: Int) -> Bool {
  are_apart(covered, size)
    and 0 <= @span <= covered.size
    and end_before(covered, @span) <= @item <= size
    and (@span == covered.size or @item <= covered[@span].end)
}

spec fn agrees_with<K: Key + Copy>(frequent: Map<K, Id>, known: [K]) -> Bool {
  every key, id in frequent { is_id_of(id, key, known) }
}

spec fn Part.is_idle(self) -> Bool { @keys.size == 0 and @new_keys.size == 0 }

spec fn keys_in<K: Key + Copy>(parts: [Part<K>]) -> [[K]] { parts.map(part => part.keys[..]) }

// Whether the first lists hold the keys, `size` to a list, and the rest are empty.
spec fn are_dealt<K: Exact + Equal>(keys: [K], size: Int, lists: [[K]]) -> Bool {
  size > 0 and keys.size.ceil_div(size) <= lists.size and every n, list in lists {
    if n < keys.size.ceil_div(size) { list == part_of(keys, n, size) } else { list.size == 0 }
  }
}

// Whether each of the first `done` ids is right, unless its offset is listed as new.
spec fn are_found<K: Exact + Equal>(
  new_offsets: [Size],
  ids: [Id],
  keys: [K],
  known: [K],
  done: Int,
) -> Bool {
  0 <= done <= ids.size == keys.size
    and (every at in new_offsets { at < done })
    and every at in 0..done { new_offsets.has(at) or is_id_of(ids[at], keys[at], known) }
}

spec fn Part.has_found(self, ids: [Id], known: Known<K>) -> Bool {
  @keys.size == 0
    and are_found(@new_offsets, ids, @looked_up, known.keys(), ids.size)
    and @new_keys.size == @new_offsets.size
    and every n, key in @new_keys { key == @looked_up[@new_offsets[n]] }
}

spec fn part_start(n: Int, size: Int, total: Int) -> Int {
  claim 0 <= result <= max(total, 0)

  max(0, min(n * size, total))
}

spec fn part_of<V: Exact>(values: [V], n: Int, size: Int) -> [V] {
  start = part_start(n, size, values.size)
  values[start..max(start, part_start(n + 1, size, values.size))]
}

proof fn parts_fit(total: Int, size: Int) {
  require total >= 0 and size > 0
  claim total.ceil_div(size) * size >= total
  claim every n in 0..total.ceil_div(size) { 0 <= n * size < total }
}

proof fn other_parts_stay(before: [Id], after: [Id], n: Int, size: Int) {
  require n >= 0 and size > 0 and before.size == after.size
  require every at, id in before { n * size <= at < (n + 1) * size or after[at] == id }
  claim every other: Size {
    other == n or part_of(after, other, size) == part_of(before, other, size)
  }
}
