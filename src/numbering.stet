// Gives each different key an id, so that it's hashed once however the window moves.
//
// In a long list, most of the time goes to waiting for the hash table's memory. So keys are looked
// up a batch at a time, which lets the waits overlap, and only the new ones are added in turn. The
// caller's key function may have effects, so it always runs on the caller's thread, in order.
//
// If `threaded` is 1, keys are looked up and copied on all cores. It's a size and not a Bool so
// that with 0 those loops aren't even built, since they don't compile for a key that holds a host's
// handle.

import parallel

import ./spans { Span }
import ./tally { Id }

// Shorter lists of keys are copied faster than another thread can be woken.
const many_keys = 2048

// How many keys ahead a loop asks for memory that it will need.
const lookahead = 16

const no_id: Id = 0xffff_ffff

// How the work is divided, which never changes an answer.
pub data Batching {
  // This many keys are numbered one at a time, before the first batch.
  unbatched: Size = 16_384,

  // A threaded batch has this many parts, each for one thread. Any other has one.
  parts: Size where it > 0 = 32,
  largest_part: Size where it > 0 = 2048,

  // Once this many keys are known, the frequent ones get a table of their own. They're picked from
  // the last `sample` keys, and picked again after every 16 times as many.
  large_table: Size = 200_000,
  sample: Size = 65_536,
}

// A set of keys. A Set can't prefetch a key, but a Map can prefetch the empty array beside it.
pub type Known<K: Key> = Map<K, [u8; 0]>

pub type Numbering<K: Key + Copy, threaded> {
  // A key's id is its position here.
  pub readonly keys: Known<K>,

  // The id of each covered item's key, in order.
  pub readonly ids: List<Id>,
}

type Part<K: Key + Copy> {
  keys: List<K> = [],

  // The keys that had no id when the batch began, and where they were in `keys`.
  new_keys: List<K> = [],
  new_offsets: List<Size> = [],
}

// Numbers the keys of the items in `covered`, whose spans are in order and don't overlap. `key` is
// called on the other items too, as the package's callers are promised.
pub fn of<T, K: Key + Copy, threaded>(
  items: [T],
  key: fn(T) -> K,
  covered: [Span],
  batching: Batching = Batching {},
) -> Numbering<K, threaded> {
  var known = Known<K>(), ids = List<Id>.filled(covered.sum(span => span.end - span.start), 0)
  var cursor = Cursor {}, parts = List<Part<K>>()

  var done = min(ids.size, batching.unbatched), first_keys = List<K>()
  cursor.read_keys(items, key, covered, done, edit first_keys)
  for at, first_key in take first_keys { ids[at] = id_of(edit known, first_key) }

  most_parts = if threaded > 0 { batching.parts } else { 1 }
  var frequent = Map<K, Id>(), next_sample = batching.sample
  while done < ids.size {
    if done >= next_sample and known.size >= batching.large_table {
      frequent = frequent_in(ids[done - batching.sample..done], known)
      next_sample = done + 16 * batching.sample
    }

    // Batches start small, since a key that's new to one is looked up again each time it occurs.
    part_size = (done / most_parts).clamp(1, batching.largest_part)
    edit batch = ids[done..min(ids.size, done + part_size * most_parts)]
    part_count = batch.size.ceil_div(part_size)
    parts.grow_to(part_count, Part {})
    for n in 0..part_count {
      size = min(part_size, batch.size - n * part_size)
      cursor.read_keys(items, key, covered, size, edit parts[n].keys)
    }

    if threaded > 0 {
      parallel.each_index(part_count, n => {
        parts[n].look_up(frequent, known, edit batch.chunk_up_to(n, part_size))
      })
    } else {
      parts[0].look_up(frequent, known, edit batch)
    }

    for n in 0..part_count {
      parts[n].add_new(edit known, edit batch.chunk_up_to(n, part_size))
    }

    done += batch.size
  }

  for item in items[cursor.item..] { _ = key(item) }
  Numbering { keys: known, ids }
}

// The next item whose key is wanted, and a span that isn't after the one that has it.
type Cursor { item: Int = 0, span: Int = 0 }

// Adds the next `count` covered items' keys to `keys`, and drops those of the items in between.
fn Cursor.read_keys<T, K>(
  edit self,
  items: [T],
  key: fn(T) -> K,
  covered: [Span],
  count: Int,
  edit keys: List<K>,
) {
  from items, key

  keys.reserve(count)
  var left = count
  while left > 0 {
    span = covered[@span]
    start = max(@item, span.start)
    end = min(start + left, span.end)
    for item in items[@item..start] { _ = key(item) }
    for at in start..end {
      items.prefetch(at + 4 * lookahead)
      keys.push(key(items[at]))
    }

    left -= end - start
    @item = end
    @span += Int(end == span.end)
  }
}

// Returns the keys that occur several times in `ids`, or none of them if that would catch too few.
//
// A processor only looks a few lookups ahead. With these keys out of the way, all of those are
// waits for memory, so more of the waits overlap.
fn frequent_in<K: Key + Copy>(ids: [Id], known: Known<K>) -> Map<K, Id> {
  var counts = Map<Id, Int>()
  for id in ids { counts.increment(id) }
  counts.retain((_, count) => count >= 4)
  if counts.values().sum() < ids.size / 4 { return Map() }
  Map.of(counts.keys(), id => (known.key_at(id), id))
}

// Sets the ids of the keys that are known. The keys are copied and dropped here, and not in
// `add_new`, because this may run on all cores.
fn Part.look_up(edit self, frequent: Map<K, Id>, known: Known<K>, edit ids: [Id]) {
  @new_offsets.clear()
  if frequent.is_empty() {
    for at, key in @keys {
      if known.position(key) is some(id) { ids[at] = Id(id) } else { @new_offsets.push(at) }
    }
  } else {
    for at, key in @keys {
      if frequent.get(key) is some(id) { ids[at] = id } else { @new_offsets.push(at) }
    }

    for at in @new_offsets { ids[at] = known.position(@keys[at]).map(Id) else no_id }
    @new_offsets.retain(at => ids[at] == no_id)
  }

  for at in @new_offsets { @new_keys.push(@keys[at]) }
  @keys.clear()
}

fn Part.add_new(edit self, edit known: Known<K>, edit ids: [Id]) {
  // An earlier part may have added a key. Looking for all of them first also lets their waits for
  // memory overlap, which they don't between insertions.
  for n, key in @new_keys {
    ids[@new_offsets[n]] = known.position(key).map(Id) else no_id
  }

  for n, key in @new_keys.take() {
    edit id = ids[@new_offsets[n]]
    if id == no_id { id = id_of(edit known, key) }
  }
}

// Gives the key the next id if it has none.
inline fn id_of<K: Key + Copy>(edit known: Known<K>, take key: K) -> Id {
  claim result < known.size and known.keys()[result] == old key
  claim (old known).keys().is_prefix_of(known.keys())

  if known.position(key) is some(id) { return Id(id) }
  known.put(key, [])
  Id(known.size - 1)
}

pub inline fn Numbering.key_of(self, id: Id) -> read K { @keys.key_at(id) }

pub inline fn Numbering.prefetch_key(self, id: Id) { @keys.value_at(id).prefetch(0) }

pub fn Numbering.keys_of(self, ids: [Id]) -> List<K> {
  if threaded > 0 {
    if ids.size >= many_keys { return parallel.filled_by(ids.size, n => @nth_key(ids, n)) }
  }

  List.filled_by(ids.size, n => @nth_key(ids, n))
}

inline fn Numbering.nth_key(self, ids: [Id], n: Int) -> K {
  if n + lookahead < ids.size { @prefetch_key(ids[n + lookahead]) }
  @key_of(ids[n])
}
