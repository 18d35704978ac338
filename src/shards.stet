// Tallies a run of a list of ids, as both of its ends move forward.
//
// A long move spends its time waiting for memory, and each core can only wait for so much at once.
// So where the moves are long, the ids are dealt among several tallies, which move side by side. An
// id's low bits pick its tally, and the rest are its id there.

part proofs/shards

import ./tally { Entry, Id, Queue, Tally, entries_are_right, is_highest_first, next_at }
import ./zones { zone_of, zone_size, zone_start }

// How many ids ahead a loop asks for an id's entry. It asks for the entry's place earlier still.
pub const lookahead = 12

// A shard picks its own items out of this many at a time.
const block_size = 16_384

// The number of bits that pick a shard.
pub type Bits = Int where 0 <= it <= 2

// The ids that one move gave an entry, in the order they arrived, and those that it left without
// one, in the order they left.
pub data Changes { newcomers: List<Id> = [], departures: List<Id> = [] }

pub type Shards {
  // The tallies hold ids[start..end]. Only proofs keep that list, so each move is given it again.
  pub readonly start: Int = 0,
  pub readonly end: Int = 0,
  pub readonly ids: ProofOnly<List<Id>>,
  bits: Bits,
  shards: List<Shard>,
}
  claim 0 <= @start <= @end <= @ids.size and @shards.size == 1 << @bits
  // Each tally holds just its own items of those.
  claim every number, shard in @shards {
    is_share(shard.tally.queue(), Share { ids: @ids, number, bits: @bits }, @start, @end)
  }

type Shard {
  tally: Tally,

  // Which of the items that last entered made a newcomer, and which that left made a departure.
  arrivals: List<Int> = [],
  exits: List<Int> = [],
}

// An id, and its first position in the window.
pub data Ranked { id: Id, first: Int }

// Returns how to divide a tally. Short moves aren't worth waking a thread for, and a few ids stay
// in the cache.
pub fn bits_for(id_count: Size, items_per_move: Int) -> Bits {
  if id_count < 32_768 or items_per_move < 8192 { 0 } else { 2 }
}

// Returns empty tallies for a list of `item_count` ids, each below `id_count`.
pub fn Shards.new(
  id_count: Size,
  item_count: Size,
  bits: Bits,
  ids: ProofOnly<List<Id>>,
) -> Shards {
  claim result.start == 0 and result.end == 0 and result.ids == ids

  prove every number in 0..1 << bits {
    is_share(Queue { ids: [], positions: [], start: 0 }, Share { ids, number, bits }, 0, 0)
  }

  Shards {
    ids,
    bits,
    shards: List.filled_by(1 << bits, _ => Shard {
      tally: Tally.new((id_count >> bits) + 1, item_count),
    }),
  }
}

// Notes that the list has one more id at its end, in this position. It isn't counted until a move
// reaches it.
pub inline fn Shards.append(edit self, id: Id, position: Size) {
  claim @start == old @start and @end == old @end and @ids == old @ids + [id]

  prove every number, shard in @shards {
    is_share(shard.tally.queue(), Share { ids: @ids + [id], number, bits: @bits }, @start, @end)
  } by {
    appending_keeps_share(
      shard.tally.queue(),
      Share { ids: @ids, number, bits: @bits },
      @start,
      @end,
      id,
    )
  }

  @ids = proof_only(@ids + [id])
  @shards[id & ((1 << @bits) - 1)].tally.make_room_for(id >> @bits, position)
}

// Counts the next `entering` ids, and then stops counting the first `leaving`. Because of that
// order, an id that's there before and after never drops to 0 on the way, and can't be taken for a
// departure or a newcomer.
internal fn Shards.advance(
  edit self,
  ids: [Id],
  entering: Size,
  leaving: Size,
  edit changes: Changes,
) {
  require leaving <= @end - @start
  proved require ids == @ids and @end + entering <= ids.size
  claim @has_moved(old self, entering, leaving, changes)

  (start, end, bits) = (@start, @end, @bits)
  changes.newcomers.clear()
  changes.departures.clear()
  if bits == 0 {
    edit tally = @shards[0].tally
    spec share = Share { ids, number: 0, bits: 0 }

    // The spare slot is for `shift`.
    tally.reserve(entering + 1)
    for at in end..end + entering {
      invariant is_share(tally.queue(), share, start, at)
      invariant changes.newcomers == arrivals(ids, start, end, at) and changes.departures.size == 0

      prefetch_after(tally, at, ids)
      proof entering_share(tally, share, start, at)
      if tally.add(ids[at], at) { changes.newcomers.push(ids[at]) }
    }

    for at in start..start + leaving {
      invariant is_share(tally.queue(), share, at, end + entering)
      invariant changes.newcomers == arrivals(ids, start, end, end + entering)
      invariant changes.departures == exits(ids, start, at, end + entering)

      prefetch_after(tally, at, ids)
      proof leaving_share(tally, share, at, end + entering)
      if tally.remove(ids[at]) { changes.departures.push(ids[at]) }
    }
  } else {
    (entered, left) = (ids[end..end + entering], ids[start..start + leaving])
    spec before = @shards
    @shards.parallel_each((number, edit shard) => {
      invariant @shards.size == before.size
      invariant every n in number..before.size { identical(@shards[n], before[n]) }
      invariant every n in 0..number {
        @shards[n].has_moved(Share { ids, number: n, bits }, start, end, entering, leaving)
      }

      shard.advance(ids, number, bits, start, end, entering, leaving)
    })

    arrived = @shards.map(shard => shard.arrivals[..])
    exited = @shards.map(shard => shard.exits[..])
    proof shards_agree(@shards, arrived, exited, ids, bits, start, end, entering, leaving)
    add_in_order(arrived, entered, edit changes.newcomers)
    add_in_order(exited, left, edit changes.departures)
  }

  @start = start + leaving
  @end = end + entering
}

// Does one shard's part of a move from ids[start..end].
inline fn Shard.advance(
  edit self,
  ids: [Id],
  number: Int,
  bits: Bits,
  start: Int,
  end: Int,
  entering: Size,
  leaving: Size,
) {
  spec share = Share { ids, number, bits }
  proved require is_share(@tally.queue(), share, start, end)
  proved require 0 <= start <= start + leaving <= end <= end + entering <= ids.size
  claim @has_moved(share, start, end, entering, leaving)

  add_own(edit @tally, ids, number, bits, proof_only(start), end, entering, edit @arrivals)
  remove_own(
    edit @tally,
    ids,
    number,
    bits,
    start,
    proof_only(end + entering),
    leaving,
    edit @exits,
  )
}

// Adds one shard's items among the `count` from `end` on, and lists those that made a newcomer.
inline fn add_own(
  edit tally: Tally,
  ids: [Id],
  number: Int,
  bits: Bits,
  start: ProofOnly<Int>,
  end: Int,
  count: Size,
  edit arrived: List<Int>,
) {
  spec share = Share { ids, number, bits }
  proved require is_share(tally.queue(), share, start, end)
    and 0 <= start <= end <= end + count <= ids.size
  claim is_share(tally.queue(), share, start, end + count)
  claim lists_arrivals(arrived, share, start, end, end + count)

  arrived.clear()
  var offsets = List<u16>.filled(min(count, block_size), 0)
  var first = end
  while first < end + count {
    block = ids[first..end + count].first_items(block_size)
    own = offsets[..pick_own(block, number, bits, edit offsets)]
    tally.reserve(own.size)
    spec earliest = first + next_own(own, 0, block.size)
    proof gap_is_skipped(tally.queue(), arrived, share, start, end, first, earliest)
    for n, offset in own {
      invariant is_share(tally.queue(), share, start, first + next_own(own, n, block.size))
      invariant lists_arrivals(arrived, share, start, end, first + next_own(own, n, block.size))

      prefetch_own(tally, block, own, n, bits)
      proof entering_share(tally, share, start, first + offset)
      if tally.add(block[offset] >> bits, first + offset) { arrived.push(first - end + offset) }
      spec next = first + next_own(own, n + 1, block.size)
      proof gap_is_skipped(tally.queue(), arrived, share, start, end, first + offset + 1, next)
    }

    first += block.size
  }
}

// Removes its items among the `count` from `start` on, and lists those that made a departure.
inline fn remove_own(
  edit tally: Tally,
  ids: [Id],
  number: Int,
  bits: Bits,
  start: Int,
  end: ProofOnly<Int>,
  count: Size,
  edit exited: List<Int>,
) {
  spec share = Share { ids, number, bits }
  proved require is_share(tally.queue(), share, start, end)
    and 0 <= start <= start + count <= end <= ids.size
  claim is_share(tally.queue(), share, start + count, end)
  claim lists_exits(exited, share, start, start + count, end)

  exited.clear()
  var offsets = List<u16>.filled(min(count, block_size), 0)
  var first = start
  while first < start + count {
    block = ids[first..start + count].first_items(block_size)
    own = offsets[..pick_own(block, number, bits, edit offsets)]
    spec earliest = first + next_own(own, 0, block.size)
    proof gap_is_dropped(tally.queue(), exited, share, start, first, earliest, end)
    for n, offset in own {
      invariant is_share(tally.queue(), share, first + next_own(own, n, block.size), end)
      invariant lists_exits(exited, share, start, first + next_own(own, n, block.size), end)

      prefetch_own(tally, block, own, n, bits)
      proof leaving_share(tally, share, first + offset, end)
      if tally.remove(block[offset] >> bits) { exited.push(first - start + offset) }
      spec next = first + next_own(own, n + 1, block.size)
      proof gap_is_dropped(tally.queue(), exited, share, start, first + offset + 1, next, end)
    }

    first += block.size
  }
}

// Starts `offsets` with those of one shard's items in the block, and returns how many there are.
inline fn pick_own(block: [Id], number: Int, bits: Bits, edit offsets: [u16]) -> Size {
  proved require block.size <= block_size
  claim result <= offsets.size and are_own(offsets[..result], block, number, bits, block.size)

  // A branch here couldn't be predicted.
  var count: Size = 0
  for offset, id in block {
    offsets[count] = u16(offset)
    count += Int(id & ((1 << bits) - 1) == number)
  }

  count
}

inline fn prefetch_own(tally: Tally, block: [Id], own: [u16], n: Int, bits: Bits) {
  if n < own.size - 3 * lookahead {
    tally.prefetch(block[own[n + lookahead]] >> bits, block[own[n + 3 * lookahead]] >> bits)
  }
}

// Adds the ids at all the positions, in the order that `ids` has them.
fn add_in_order(lists: [[Int]], ids: [Id], edit found: List<Id>) {
  proved require found.size == 0
  claim found == listed_ids(lists, ids, ids.size)

  words = bits_at(lists, ids.size)
  for n, word in words {
    invariant found == listed_ids(lists, ids, min(64 * n, ids.size))

    var left = word
    spec var done = 0
    while left != 0 {
      invariant 0 <= done <= 64 and 64 * n + done <= ids.size
      invariant every bit in 0..64 { has_bit(left, bit) == (bit >= done and has_bit(word, bit)) }
      invariant found == listed_ids(lists, ids, 64 * n + done)

      spec lowest = left.trailing_zeros()
      proof lowest_bit(left)
      found.push(ids[64 * n + left.trailing_zeros()])
      proof none_is_listed(lists, ids, 64 * n + done, 64 * n + lowest)
      spec done = lowest + 1
      left &= left - 1
    }

    proof none_is_listed(lists, ids, 64 * n + done, min(64 * n + 64, ids.size))
  }
}

// Returns at least `count` bits, of which those at the positions are set.
inline fn bits_at(lists: [[Int]], count: Size) -> List<u64> {
  claim result.size == count.ceil_div(64)
  claim every at in 0..64 * result.size { is_set(result, at) == is_listed(lists, at) }

  var words = List<u64>.filled(count.ceil_div(64), 0)
  for number, positions in lists {
    for n, at in positions {
      invariant every other in 0..64 * words.size {
        is_set(words, other) == (is_listed(lists[..number], other) or positions[..n].has(other))
      }

      words[at >> 6] |= u64(1) << (at & 63)
    }
  }

  words
}

// Whether `shift` can be used.
pub inline fn Shards.can_shift(self) -> Bool { @bits == 0 and @start < @end }

// Does the same as advancing by one at each end, but faster.
internal inline fn Shards.shift(edit self, ids: [Id], edit changes: Changes) {
  proved require ids == @ids and @can_shift()
  claim @has_moved(old self, 1, 1, changes)

  (start, end) = (@start, @end)
  edit tally = @shards[0].tally
  changes.newcomers.clear()
  changes.departures.clear()
  prefetch_after(tally, end, ids)
  prefetch_after(tally, start, ids)
  proof if end < ids.size {
    entering_share(tally, Share { ids, number: 0, bits: 0 }, start, end)
  }

  if tally.add(ids[end], end) { changes.newcomers.push(ids[end]) }
  proof leaving_share(tally, Share { ids, number: 0, bits: 0 }, start, end + 1)
  if tally.remove(ids[start]) { changes.departures.push(ids[start]) }
  @start = start + 1
  @end = end + 1
}

inline fn prefetch_after(tally: Tally, at: Int, ids: [Id]) {
  if at < ids.size - 3 * lookahead { tally.prefetch(ids[at + lookahead], ids[at + 3 * lookahead]) }
}

// Returns the tally of all the ids, unless they're divided.
pub inline fn Shards.undivided(self) -> read Tally? {
  claim (result is not none) == @is_undivided()
  claim if result is some(tally) { identical(tally, @first_tally()) }

  if @bits == 0 { @shards[0].tally } else { none }
}

// Returns none if the id isn't counted.
pub fn Shards.entry_of(self, id: Id) -> Entry? {
  claim (result is none) == (@count_of(id) == 0)
  claim if result is some(entry) { entry.id == id and @has(entry) }

  proof id_is_in_its_shard(self, id)
  Entry { ..try @shards[id & ((1 << @bits) - 1)].tally.entry_of(id >> @bits), id }
}

// Returns how many ids have a count of at least `times`. It never includes a count of 0.
pub inline fn Shards.count_at_least(self, times: Int) -> Size {
  claim result == @ids_at_least(times).size

  proof sizes_add_up(self, times)
  if @undivided() is some(tally) { return tally.at_least(times).size }
  @shards.sum(shard => shard.tally.at_least(times).size)
}

// Returns the highest count that's below `limit`, or 0 if there's none.
pub fn Shards.highest_below(self, limit: Int) -> Size {
  claim result == 0 or result < limit and any id: Id { @count_of(id) == result }
  claim every id: Id { @count_of(id) <= result or @count_of(id) >= limit }

  var highest: Size = 0
  for number, shard in @shards {
    invariant every id: Id {
      shard_of(id, @bits) >= number or @count_of(id) <= highest or @count_of(id) >= limit
    }

    proof shard_is_right(self, number)
    highest = max(highest, shard.tally.highest_below(limit))
  }

  highest
}

// Returns 0 if nothing is counted.
internal inline fn Shards.highest_count(self) -> Size {
  proved require @end < Int.max_value()
  claim result == 0 or any id: Id { @count_of(id) == result }
  claim every id: Id { @count_of(id) <= result }

  proof shard_is_right(self, 0)
  if @undivided() is some(tally) { return tally.highest_count() }
  @highest_below(Int.max_value())
}

// Returns the next position, from `at` on, that may have an id's first item. It only skips whole
// zones, as zones.stet explains.
pub inline fn Shards.skip_repeats(self, at: Size) -> Int {
  claim result >= min(at, @end)
  claim every id: Id {
    @count_of(id) == 0 or @first_of(id) < at or @first_of(id) >= result
  }

  if at % zone_size != 0 { return at }

  var next = @end
  for number, shard in @shards {
    invariant every id: Id {
      shard_of(id, @bits) >= number
        or @count_of(id) == 0
        or @first_of(id) < at
        or @first_of(id) >= next
    }

    proof shard_is_right(self, number)
    if shard.tally.next_first_zone(zone_of(at)) is some(zone) { next = min(next, zone_start(zone)) }
  }

  next
}

// Starts `tie` with each id that has this count, in no particular order.
internal inline fn Shards.copy_tie(self, count: Size, edit tie: [Ranked]) {
  proved require count > 0 and tie.size == @ids_at_least(count).size - @ids_at_least(count + 1).size
  claim @lists_tie(tie, count)

  var at: Size = 0
  for number, shard in @shards {
    invariant at == @ids_before(number, count).size - @ids_before(number, count + 1).size

    entries = shard.tally.at_least(count)[shard.tally.at_least(count + 1).size..]
    spec before = tie[..at]
    proof shard_tie_is_right(self, number, count)
    for n, entry in entries {
      invariant at == before.size + n <= tie.size and tie[..before.size] == before
      invariant every done in 0..n { tie[before.size + done] == @ranked(entries[done]) }

      proof id_is_rebuilt(@id_of(entry), @bits)
      tie[at] = Ranked { id: entry.id << @bits | Id(number), first: entry.first }
      at += 1
    }

    prove tie[..at] == before + entries.map(entry => @ranked(entry))
    proof ties_join(self, before, number, count)
  }
}

// The claims above are written in terms of these definitions, which are never compiled.

// How often the id is in ids[start..end], by a fresh count.
pub spec fn Shards.count_of(self, id: Id) -> Int {
  claim 0 <= result <= @end - @start and (result > 0) == @ids[@start..@end].has(id)

  @ids[@start..@end].count_of(id)
}

pub spec fn Shards.first_of(self, id: Id) -> Int { next_at(@ids, id, @start) }

// Whether the entry has the count and the first position of an id that's counted.
pub spec fn Shards.has(self, entry: Entry) -> Bool {
  entry.count == @count_of(entry.id) > 0 and entry.first == @first_of(entry.id)
}

// The ids that occur at least that often, each once, as `ids_are_right` shows.
pub spec fn Shards.ids_at_least(self, times: Int) -> [Id] {
  opaque

  @ids_before(@shards.size, times)
}

pub spec fn Shards.is_undivided(self) -> Bool { @bits == 0 }

pub spec fn Shards.first_tally(self) -> Tally { @shards[0].tally }

// Whether `tie` lists each id that has this count once, with its first position.
pub spec fn Shards.lists_tie(self, tie: [Ranked], count: Int) -> Bool {
  tie.all_distinct(each => each.id)
    and (every each in tie {
      @count_of(each.id) == count and each.first == @first_of(each.id)
    })
    and every id: Id {
      if @count_of(id) == count {
        any each in tie { each.id == id }
      }
    }
}

pub spec fn Shards.has_moved(
  self,
  before: Shards,
  entering: Int,
  leaving: Int,
  changes: Changes,
) -> Bool {
  @ids == before.ids
    and @start == before.start + leaving
    and @end == before.end + entering
    and changes.newcomers == arrivals(@ids, before.start, before.end, @end)
    and changes.departures == exits(@ids, before.start, @start, @end)
}

// The ids in ids[from..to] that are the first of their kind since `start`.
pub spec fn arrivals(ids: [Id], start: Int, from: Int, to: Int) -> [Id] {
  decreases to - from

  if to <= from { return [] }
  arrivals(ids, start, from, to - 1)
    + if is_arrival(ids, start, to - 1) { [ids[to - 1]] } else { [] }
}

// The ids in ids[from..to] that are the last of their kind before `end`.
pub spec fn exits(ids: [Id], from: Int, to: Int, end: Int) -> [Id] {
  decreases to - from

  if to <= from { return [] }
  exits(ids, from, to - 1, end) + if is_exit(ids, to - 1, end) { [ids[to - 1]] } else { [] }
}

pub spec fn is_arrival(ids: [Id], start: Int, at: Int) -> Bool {
  0 <= start <= at < ids.size and ids[start..at].count_of(ids[at]) == 0
}

pub spec fn is_exit(ids: [Id], at: Int, end: Int) -> Bool {
  0 <= at < end <= ids.size and ids[at + 1..end].count_of(ids[at]) == 0
}
