// Gives each different key an id, so that it's hashed once however the window moves.
//
// In a long list, most of the time goes to waiting for the hash table's memory. So keys are looked
// up a batch at a time, which lets the waits overlap, and only the new ones are added in turn. The
// caller's key function may have effects, so it always runs on the caller's thread, in order.
//
// `threading` is 0 for variety.stet, and 1 for threaded.stet, whose keys are looked up and copied
// on all cores. It's a size and not a Bool so that with 0 those loops aren't even built, since they
// don't compile for a key that holds a host's handle.

part proofs/numbering

import parallel

import ./coverage {
  are_apart, coverage_grows, covered_before, covered_values, end_before, sizes_add_up,
  stretch_is_kept,
}
import ./spans { Span, item_lookahead }
import ./tally { Id }

// Shorter lists of keys are copied faster than another thread can be woken.
const many_keys = 2048

// How many keys ahead a loop asks for memory that it will need.
const lookahead = 16

const no_id: Id = 0xffff_ffff

// How the work is divided, which never changes an answer.
pub data Batching {
  // This many keys are numbered one at a time, before the first batch.
  unbatched: Size = 16_384,

  // A threaded batch has this many parts, each for one thread. Any other has one.
  parts: Size where it > 0 = 32,
  largest_part: Size where it > 0 = 2048,

  // Once this many keys are known, the frequent ones get a table of their own. They're picked from
  // the last `sample` keys, and picked again after every 16 times as many.
  large_table: Size = 200_000,
  sample: Size = 65_536,
}

// A set of keys. A Set can't prefetch a key, but a Map can prefetch the empty array beside it.
pub type Known<K: Key> = Map<K, [u8; 0]>

pub type Numbering<K: Key + Copy, threading> {
  // A key's id is its position here.
  pub readonly keys: Known<K>,

  // The id of each covered item's key, in order.
  pub readonly ids: List<Id>,
}
  claim every id in @ids { id < @keys.size }

type Part<K: Key + Copy> {
  keys: List<K> = [],

  // The keys that had no id when the batch began, and where they were in `keys`.
  new_keys: List<K> = [],
  new_offsets: List<Size> = [],

  // What `keys` had when they were last looked up.
  looked_up: ProofOnly<List<K>> = proof_only([]),
}

// Numbers the keys of the items in `covered`, whose spans are in order and don't overlap. `key` is
// called on the other items too, as the package's callers are promised.
internal fn of<T, K: Key + Copy, threading>(
  items: [T],
  key: fn(T) -> K,
  covered: [Span],
  batching: Batching = Batching {},
) -> Numbering<K, threading> {
  spec wanted = covered_values(items.map(key), covered, items.size)
  proved require are_apart(covered, items.size)
  claim result.ids.size == covered_before(covered, items.size)
  claim are_ids_of(result.ids, wanted, result.keys.keys())

  proof sizes_add_up(covered, items.size)
  var known = Known<K>(), ids = List<Id>.filled(covered.sum(span => span.end - span.start), 0)
  var cursor = Cursor {}, parts = List<Part<K>>()

  var done = min(ids.size, batching.unbatched), first_keys = List<K>()
  cursor.read_keys(items, key, covered, done, edit first_keys)

  // The keys that `key` has given for the covered items so far.
  spec var given = first_keys
  for at, first_key in take first_keys {
    invariant are_ids_of(ids[..at], given[..at], known.keys())

    ids[at] = id_of(edit known, first_key)
  }

  most_parts = if threading > 0 { batching.parts } else { 1 }
  var frequent = Map<K, Id>(), next_sample = batching.sample
  while done < ids.size {
    invariant cursor.is_at(covered, items.size) and covered_before(covered, cursor.item) == done
    invariant are_ids_of(ids[..done], given, known.keys()) and agrees_with(frequent, known.keys())
    invariant given == wanted[..done]

    if done >= next_sample and known.size >= batching.large_table {
      frequent = frequent_in(ids[done - batching.sample..done], known)
      next_sample = done + 16 * batching.sample
    }

    // Batches start small, since a key that's new to one is looked up again each time it occurs.
    part_size = (done / most_parts).clamp(1, batching.largest_part)
    size = min(ids.size - done, part_size * most_parts)
    var batch_keys: ProofOnly<List<K>> = proof_only([])
    cursor.read_parts(items, key, covered, size, part_size, edit parts, edit batch_keys)
    number_batch<K, threading>(
      edit parts,
      part_size,
      batch_keys,
      frequent,
      edit known,
      edit ids[done..done + size],
    )
    spec given = given + batch_keys
    done += size
  }

  for item in items[cursor.item..] { _ = key(item) }
  Numbering { keys: known, ids }
}

// Sets `ids` to those of the keys that the parts hold, and numbers the keys that are new.
inline fn number_batch<K: Key + Copy, threading>(
  edit parts: [Part<K>],
  part_size: Size,
  keys: ProofOnly<List<K>>,
  frequent: Map<K, Id>,
  edit known: Known<K>,
  edit ids: [Id],
) {
  proved require part_size > 0
    and keys.size == ids.size > 0
    and are_dealt(keys, part_size, keys_in(parts))
  proved require every part in parts { part.new_keys.size == 0 }
  proved require threading > 0 or ids.size <= part_size
  proved require agrees_with(frequent, known.keys())
  claim are_ids_of(ids, keys, known.keys()) and (old known).keys().is_prefix_of(known.keys())
  claim every part in parts { part.is_idle() }

  part_count = ids.size.ceil_div(part_size)
  spec dealt = parts
  if threading > 0 {
    parallel.each_index(part_count, n => {
      invariant every later in n..parts.size { identical(parts[later], dealt[later]) }
      invariant every done in 0..n {
        parts[done].looked_up == dealt[done].keys
          and parts[done].has_found(part_of(ids, done, part_size), known)
      }

      spec before = ids
      parts[n].look_up(frequent, known, edit ids.chunk_up_to(n, part_size))
      proof other_parts_stay(before, ids, n, part_size)
    })
  } else {
    parts[0].look_up(frequent, known, edit ids)
  }

  for n in 0..part_count {
    // Keys are only ever added, so the ids that were found earlier stay right.
    invariant (old known).keys().is_prefix_of(known.keys())

    parts[n].add_new(edit known, edit ids.chunk_up_to(n, part_size))
  }
}

// The next item whose key is wanted, and a span that isn't after the one that has it.
type Cursor { item: Int = 0, span: Int = 0 }

// Deals the next `count` covered items' keys among the first parts, and sets `dealt` to them.
inline fn Cursor.read_parts<T, K: Key + Copy>(
  edit self,
  items: [T],
  key: fn(T) -> K,
  covered: [Span],
  count: Size,
  part_size: Size,
  edit parts: List<Part<K>>,
  edit dealt: ProofOnly<List<K>>,
) {
  from items, key
  spec wanted = covered_values(items.map(key), covered, items.size)
  spec first = covered_before(covered, old @item)
  proved require part_size > 0
    and @is_at(covered, items.size)
    and every part in parts { part.is_idle() }
  proved require first + count <= covered_before(covered, items.size)
  claim @is_at(covered, items.size) and covered_before(covered, @item) == first + count
  claim dealt.size == count and are_dealt(dealt, part_size, keys_in(parts))
  claim every part in parts { part.new_keys.size == 0 }
  claim dealt == wanted[first..first + count]

  part_count = count.ceil_div(part_size)
  proof parts_fit(count, part_size)
  parts.grow_to(part_count, Part {})
  spec var keys = List<K>()
  for n in 0..part_count {
    invariant part_count <= parts.size and keys.size == part_start(n, part_size, count)
    invariant @is_at(covered, items.size) and covered_before(covered, @item) == first + keys.size
    invariant every at, part in parts {
      part.new_keys.size == 0
        and if at < n { part.keys == part_of(keys, at, part_size) } else { part.keys.size == 0 }
    }

    invariant keys == wanted[first..first + keys.size]

    size = min(part_size, count - n * part_size)
    @read_keys(items, key, covered, size, edit parts[n].keys)
    spec keys = keys + parts[n].keys
  }

  dealt = proof_only(keys)
}

// Adds the next `count` covered items' keys to `keys`, and drops those of the items in between.
fn Cursor.read_keys<T, K>(
  edit self,
  items: [T],
  key: fn(T) -> K,
  covered: [Span],
  count: Int,
  edit keys: List<K>,
) {
  from items, key
  spec wanted = covered_values(items.map(key), covered, items.size)
  spec first = covered_before(covered, old @item)
  proved require @is_at(covered, items.size) and keys.size == 0
  proved require count >= 0 and first + count <= covered_before(covered, items.size)
  claim @is_at(covered, items.size) and covered_before(covered, @item) == first + count
  claim keys.size == count
  claim keys == wanted[first..first + count]

  keys.reserve(count)
  var left = count
  while left > 0 {
    invariant 0 <= left <= count and keys.size == count - left
    invariant @is_at(covered, items.size) and covered_before(covered, @item) == first + keys.size
    invariant keys == wanted[first..first + keys.size]

    span = covered[@span]
    start = max(@item, span.start)
    end = min(start + left, span.end)
    proof coverage_grows(covered, @item, start)
    proof stretch_is_kept(items.map(key), covered, start, end)
    for item in items[@item..start] { _ = key(item) }
    spec before = keys
    for at in start..end {
      invariant keys.size == before.size + at - start

      items.prefetch(at + item_lookahead)
      keys.push(key(items[at]))
    }

    left -= end - start
    @item = end
    @span += Int(end == span.end)
  }
}

// Returns the keys that occur several times in `ids`, or none of them if that would catch too few.
//
// A processor only looks a few lookups ahead. With these keys out of the way, all of those are
// waits for memory, so more of the waits overlap.
fn frequent_in<K: Key + Copy>(ids: [Id], known: Known<K>) -> Map<K, Id> {
  claim agrees_with(result, known.keys())

  var counts = Map<Id, Int>()
  for id in ids { counts.increment(id) }
  counts.retain((_, count) => count >= 4)
  if counts.values().sum() < ids.size / 4 { return Map() }

  // With `Map.of`, a user's project can't prove the claim for keys that are arrays or trees.
  var frequent = Map<K, Id>()
  for id in counts.keys() { frequent.put(known.key_at(id), id) }

  frequent
}

// Sets the ids of the keys that are known. The keys are copied and dropped here, and not in
// `add_new`, because this may run on all cores.
fn Part.look_up(edit self, frequent: Map<K, Id>, known: Known<K>, edit ids: [Id]) {
  proved require @keys.size == ids.size
    and @new_keys.size == 0
    and agrees_with(frequent, known.keys())
  claim @looked_up == old @keys and @has_found(ids, known)

  @new_offsets.clear()
  if frequent.is_empty() {
    for at, key in @keys {
      invariant are_found(@new_offsets, ids, @keys, known.keys(), at)

      if known.position(key) is some(id) { ids[at] = Id(id) } else { @new_offsets.push(at) }
    }
  } else {
    for at, key in @keys {
      invariant are_found(@new_offsets, ids, @keys, known.keys(), at)

      if frequent.get(key) is some(id) { ids[at] = id } else { @new_offsets.push(at) }
    }

    for n, at in @new_offsets {
      invariant are_found(@new_offsets, ids, @keys, known.keys(), ids.size)
      invariant every done in @new_offsets[..n] {
        ids[done] == no_id or is_id_of(ids[done], @keys[done], known.keys())
      }

      ids[at] = known.position(@keys[at]).map(Id) else no_id
    }

    @new_offsets.retain(at => ids[at] == no_id)
  }

  for n, at in @new_offsets {
    invariant @new_keys.size == n
      and every done, key in @new_keys { key == @keys[@new_offsets[done]] }

    @new_keys.push(@keys[at])
  }

  @looked_up = proof_only(@keys)
  @keys.clear()
}

fn Part.add_new(edit self, edit known: Known<K>, edit ids: [Id]) {
  spec keys = old @looked_up
  proved require @has_found(ids, known)
  claim @is_idle() and are_ids_of(ids, keys, known.keys())
  claim (old known).keys().is_prefix_of(known.keys())

  // An earlier part may have added a key. Looking for all of them first also lets their waits for
  // memory overlap, which they don't between insertions.
  for n, key in @new_keys {
    invariant are_found(@new_offsets, ids, keys, known.keys(), ids.size)
    invariant every at in @new_offsets[..n] {
      ids[at] == no_id or is_id_of(ids[at], keys[at], known.keys())
    }

    ids[@new_offsets[n]] = known.position(key).map(Id) else no_id
  }

  for n, key in @new_keys.take() {
    invariant every at, id in ids {
      is_id_of(id, keys[at], known.keys()) or id == no_id and @new_offsets[n..].has(at)
    }

    edit id = ids[@new_offsets[n]]
    if id == no_id { id = id_of(edit known, key) }
  }
}

// Gives the key the next id if it has none.
inline fn id_of<K: Key + Copy>(edit known: Known<K>, take key: K) -> Id {
  claim result < known.size and known.keys()[result] == old key
  claim (old known).keys().is_prefix_of(known.keys()) and known.size <= old known.size + 1

  if known.position(key) is some(id) { return Id(id) }
  known.put(key, [])
  Id(known.size - 1)
}

pub fn Numbering.empty() -> Numbering<K, threading> {
  claim result.keys.size == 0 and result.ids.size == 0

  Numbering { keys: Known<K>(), ids: [] }
}

// Numbers one more item, and returns its id.
pub inline fn Numbering.append(edit self, take key: K) -> Id {
  claim @ids == old @ids + [result] and is_id_of(result, old key, @keys.keys())
  claim (old @keys).keys().is_prefix_of(@keys.keys()) and @keys.size <= old @keys.size + 1

  id = id_of(edit @keys, key)
  @ids.push(id)
  id
}

pub inline fn Numbering.key_of(self, id: Id) -> read K { @keys.key_at(id) }

pub inline fn Numbering.prefetch_key(self, id: Id) { @keys.value_at(id).prefetch(0) }

pub fn Numbering.keys_of(self, ids: [Id]) -> List<K> {
  claim are_ids_of(ids, result, @keys.keys())

  if threading > 0 {
    if ids.size >= many_keys { return parallel.filled_by(ids.size, n => @nth_key(ids, n)) }
  }

  List.filled_by(ids.size, n => @nth_key(ids, n))
}

inline fn Numbering.nth_key(self, ids: [Id], n: Int) -> K {
  if n + lookahead < ids.size { @prefetch_key(ids[n + lookahead]) }
  @key_of(ids[n])
}

// Whether each id is the position in `known` of the matching key.
pub spec fn are_ids_of<K: Exact + Equal>(ids: [Id], keys: [K], known: [K]) -> Bool {
  ids.size == keys.size and every at, id in ids { is_id_of(id, keys[at], known) }
}

pub spec fn is_id_of<K: Exact + Equal>(id: Id, key: K, known: [K]) -> Bool {
  id < known.size and known[id] == key
}
