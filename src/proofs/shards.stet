// How the shards' tallies add up to a tally of the whole list.

part of shards

// The items of `ids` that belong to one shard.
spec data Share { ids: List<Id>, number: Int, bits: Bits }

spec fn shard_of(id: Id, bits: Bits) -> Int {
  claim 0 <= result < 1 << bits

  id & ((1 << bits) - 1)
}

spec fn Share.has(self, at: Int) -> Bool {
  0 <= at < @ids.size and shard_of(@ids[at], @bits) == @number
}

proof fn ids_split(bits: Bits) {
  claim every a: Id {
    every b: Id {
      if shard_of(a, bits) == shard_of(b, bits) and a >> bits == b >> bits { a == b }
    }
  }
}

// Whether the queue has been given the share's items before `end`, and still has those from
// `start`.
spec fn is_share(queue: Queue, share: Share, start: Int, end: Int) -> Bool {
  opaque

  0 <= start <= end <= share.ids.size
    and 0 <= queue.start <= queue.ids.size == queue.positions.size
    and (every turn, at in queue.positions {
      share.has(at)
        and at < end
        and queue.ids[turn] == share.ids[at] >> share.bits
        and (turn < queue.start) == (at < start)
    })
    and (every turn, at in queue.positions {
      every earlier in 0..turn { queue.positions[earlier] < at }
    })
    and (every at in 0..end {
      if share.has(at) { queue.positions.has(at) }
    })
    and has_counts(queue, share, start, end)
}

spec fn has_counts(queue: Queue, share: Share, start: Int, end: Int) -> Bool {
  require 0 <= start <= end <= share.ids.size and 0 <= queue.start <= queue.ids.size

  every id: Id {
    if shard_of(id, share.bits) == share.number {
      queue.ids[queue.start..].count_of(id >> share.bits) == share.ids[start..end].count_of(id)
    }
  }
}

proof fn entering_share(tally: Tally, share: Share, start: Int, at: Int) {
  require is_share(tally.queue(), share, start, at) and share.has(at) and at < 1 << 63
  claim is_share(tally.queue().with_added(share.ids[at] >> share.bits, at), share, start, at + 1)
  claim (tally.count_of(share.ids[at] >> share.bits) == 0) == is_arrival(share.ids, start, at)

  queue = tally.queue()
  id = share.ids[at] >> share.bits
  more = queue.with_added(id, at)
  prove more.ids[more.start..] == queue.ids[queue.start..] + [id]
}

proof fn leaving_share(tally: Tally, share: Share, at: Int, end: Int) {
  require is_share(tally.queue(), share, at, end) and share.has(at) and at < end
  claim tally.queue().has_in_front(share.ids[at] >> share.bits)
  claim is_share(tally.queue().without_front(), share, at + 1, end)
  claim (tally.count_of(share.ids[at] >> share.bits) == 1) == is_exit(share.ids, at, end)

  queue = tally.queue()
  id = share.ids[at] >> share.bits
  prove queue.ids[queue.start..] == [id] + queue.ids[queue.start + 1..]
  prove has_counts(queue.without_front(), share, at + 1, end)
}

proof fn appending_keeps_share(queue: Queue, share: Share, start: Int, end: Int, id: Id) {
  require is_share(queue, share, start, end)
  claim is_share(queue, Share { ..share, ids: share.ids + [id] }, start, end)
}

// Whether `found` has the offsets from `from` of just the share's arrivals in ids[from..to].
spec fn lists_arrivals(found: [Int], share: Share, start: Int, from: Int, to: Int) -> Bool {
  (every offset in found { 0 <= offset < to - from }) and every at in from..to {
    found.has(at - from) == (share.has(at) and is_arrival(share.ids, start, at))
  }
}

spec fn lists_exits(found: [Int], share: Share, from: Int, to: Int, end: Int) -> Bool {
  (every offset in found { 0 <= offset < to - from }) and every at in from..to {
    found.has(at - from) == (share.has(at) and is_exit(share.ids, at, end))
  }
}

// Other shards' items make no difference as they enter.
proof fn gap_is_skipped(
  queue: Queue,
  found: [Int],
  share: Share,
  start: Int,
  from: Int,
  at: Int,
  to: Int,
) {
  require from <= at <= to <= share.ids.size and every other in at..to { not share.has(other) }
  require is_share(queue, share, start, at) and lists_arrivals(found, share, start, from, at)
  claim is_share(queue, share, start, to) and lists_arrivals(found, share, start, from, to)
}

// Nor do they as they leave.
proof fn gap_is_dropped(
  queue: Queue,
  found: [Int],
  share: Share,
  from: Int,
  at: Int,
  to: Int,
  end: Int,
) {
  require from <= at <= to <= end and every other in at..to { not share.has(other) }
  require is_share(queue, share, at, end) and lists_exits(found, share, from, at, end)
  claim is_share(queue, share, to, end) and lists_exits(found, share, from, to, end)

  prove share.ids[at..end] == share.ids[at..to] + share.ids[to..end]
}

// Whether `own` lists just the offsets of one shard's items in block[..size], in order.
spec fn are_own(own: [u16], block: [Id], number: Int, bits: Bits, size: Int) -> Bool {
  0 <= size <= block.size
    and (every n, offset in own {
      offset < next_own(own, n + 1, size) <= size and shard_of(block[offset], bits) == number
    })
    and (every other in 0..min(size, next_own(own, 0, size)) {
      shard_of(block[other], bits) != number
    })
    and every n, offset in own {
      every other in offset + 1..next_own(own, n + 1, size) {
        shard_of(block[other], bits) != number
      }
    }
}

spec fn next_own(own: [u16], n: Int, size: Int) -> Int {
  if 0 <= n < own.size { own[n] } else { size }
}

spec fn Shard.has_moved(
  self,
  share: Share,
  start: Int,
  end: Int,
  entering: Int,
  leaving: Int,
) -> Bool {
  is_share(@tally.queue(), share, start + leaving, end + entering)
    and lists_arrivals(@arrivals, share, start, end, end + entering)
    and lists_exits(@exits, share, start, start + leaving, end + entering)
}

spec fn is_listed(lists: [[Int]], at: Int) -> Bool {
  any positions in lists { positions.has(at) }
}

// The ids before `end` whose positions are listed.
spec fn listed_ids(lists: [[Int]], ids: [Id], end: Int) -> [Id] {
  if end <= 0 or end > ids.size { return [] }
  listed_ids(lists, ids, end - 1) + if is_listed(lists, end - 1) { [ids[end - 1]] } else { [] }
}

proof fn none_is_listed(lists: [[Int]], ids: [Id], from: Int, to: Int) {
  require 0 <= from <= to <= ids.size and every at in from..to { not is_listed(lists, at) }
  decreases to - from
  claim listed_ids(lists, ids, to) == listed_ids(lists, ids, from)

  if from < to { none_is_listed(lists, ids, from, to - 1) }
}

proof fn shards_agree(
  shards: [Shard],
  arrived: [[Int]],
  exited: [[Int]],
  ids: [Id],
  bits: Bits,
  start: Int,
  end: Int,
  entering: Int,
  leaving: Int,
) {
  require 0 <= start <= start + leaving <= end <= end + entering <= ids.size
  require shards.size == 1 << bits and arrived.size == shards.size and exited.size == shards.size
  require every number, shard in shards {
    shard.has_moved(Share { ids, number, bits }, start, end, entering, leaving)
      and arrived[number] == shard.arrivals
      and exited[number] == shard.exits
  }

  claim listed_ids(arrived, ids[end..end + entering], entering)
    == arrivals(ids, start, end, end + entering)
  claim listed_ids(exited, ids[start..start + leaving], leaving)
    == exits(ids, start, start + leaving, end + entering)

  prove every n in 0..entering { is_listed(arrived, n) == is_arrival(ids, start, end + n) } by {
    prove arrived[shard_of(ids[end + n], bits)].has(n) == is_arrival(ids, start, end + n)
  }

  prove every n in 0..leaving {
    is_listed(exited, n) == is_exit(ids, start + n, end + entering)
  } by {
    prove exited[shard_of(ids[start + n], bits)].has(n) == is_exit(ids, start + n, end + entering)
  }

  prove every n in 0..=entering {
    listed_ids(arrived, ids[end..end + entering], n) == arrivals(ids, start, end, end + n)
  }

  prove every n in 0..=leaving {
    listed_ids(exited, ids[start..start + leaving], n)
      == exits(ids, start, start + n, end + entering)
  }
}

spec fn has_bit(word: u64, bit: Int) -> Bool { 0 <= bit < 64 and (word >> bit) & 1 == 1 }

spec fn is_set(words: [u64], at: Int) -> Bool {
  0 <= at < 64 * words.size and has_bit(words[at / 64], at % 64)
}

proof fn lowest_bit(word: u64) {
  spec lowest = word.trailing_zeros()

  require word != 0

  claim lowest < 64 and has_bit(word, lowest) by bits
  claim every bit in 0..64 {
    if bit < lowest { not has_bit(word, bit) }
  } by bits

  claim every bit in 0..64 {
    has_bit(word & (word - 1), bit) == (bit != lowest and has_bit(word, bit))
  } by bits
}

// The id in the whole list that a shard's entry stands for.
spec fn Shards.id_of(self, entry: Entry) -> Id { @ids.get(entry.first) else 0 }

// The ids with at least this count in the shards before `number`.
spec fn Shards.ids_before(self, number: Int, times: Int) -> [Id] {
  if number <= 0 or number > @shards.size { return [] }
  @ids_before(number - 1, times) + @ids_in(number - 1, times)
}

spec fn Shards.ids_in(self, number: Int, times: Int) -> [Id] {
  require 0 <= number < @shards.size

  @shards[number].tally.entries_from(times).map(entry => @id_of(entry))
}

// Whether an entry of this shard is the one for `id`.
spec fn Shards.stands_for(self, number: Int, entry: Entry, id: Id) -> Bool {
  @id_of(entry) == id
    and shard_of(id, @bits) == number
    and id >> @bits == entry.id
    and entry.count == @count_of(id) > 0
    and entry.first == @first_of(id)
}

proof fn entry_is_right(shards: Shards, number: Int, entry: Entry) {
  require 0 <= number < shards.shards.size and shards.shards[number].tally.has(entry)
  claim shards.stands_for(number, entry, shards.id_of(entry))

  queue = shards.shards[number].tally.queue()
  share = Share { ids: shards.ids, number, bits: shards.bits }
  unfold is_share(queue, share, shards.start, shards.end)
  turn = next_at(queue.ids, entry.id, queue.start)

  // The id's first item is in this shard's queue, so the entry can't have a later one as its first.
  id = shards.id_of(entry)
  first = shards.first_of(id)
  prove first <= entry.first and share.has(first) and queue.positions.has(first)
}

proof fn id_is_in_its_shard(shards: Shards, id: Id) {
  spec number = shard_of(id, shards.bits)
  spec tally = shards.shards[number].tally
  claim tally.count_of(id >> shards.bits) == shards.count_of(id)
  claim every entry: Entry {
    if tally.has(entry) and entry.id == id >> shards.bits { shards.stands_for(number, entry, id) }
  } by {
    entry_is_right(shards, number, entry)
    ids_split(shards.bits)
  }
}

proof fn shard_is_right(shards: Shards, number: Int) {
  spec entries = shards.shards[number].tally.entries_from(1)

  require 0 <= number < shards.shards.size

  claim every entry in entries { shards.stands_for(number, entry, shards.id_of(entry)) } by {
    entry_is_right(shards, number, entry)
  }

  claim every id: Id {
    if shard_of(id, shards.bits) == number and shards.count_of(id) > 0 {
      any entry in entries { shards.stands_for(number, entry, id) }
    }
  } by {
    entries_are_right(shards.shards[number].tally, 1)
    id_is_in_its_shard(shards, id)
  }
}

proof fn shard_ids_are_right(shards: Shards, number: Int, times: Int) {
  spec ids = shards.ids_in(number, times)

  require 0 <= number < shards.shards.size

  claim ids.all_distinct(id => id)
  claim every id: Id {
    ids.has(id) == (shard_of(id, shards.bits) == number and shards.count_of(id) >= max(times, 1))
  }

  shard_is_right(shards, number)
  entries_are_right(shards.shards[number].tally, times)
}

proof fn earlier_ids_are_right(shards: Shards, number: Int, times: Int) {
  spec ids = shards.ids_before(number, times)

  require 0 <= number <= shards.shards.size
  decreases number

  claim ids.all_distinct(id => id)
  claim every id: Id {
    ids.has(id) == (shard_of(id, shards.bits) < number and shards.count_of(id) >= max(times, 1))
  }

  if number > 0 {
    earlier_ids_are_right(shards, number - 1, times)
    shard_ids_are_right(shards, number - 1, times)
  }
}

pub proof fn ids_are_right(shards: Shards, times: Int) {
  spec ids = shards.ids_at_least(times)
  claim ids.all_distinct(id => id)
  claim every id: Id { ids.has(id) == (shards.count_of(id) >= max(times, 1)) }

  earlier_ids_are_right(shards, shards.shards.size, times)
}

proof fn sizes_add_up(shards: Shards, times: Int) {
  claim shards.ids_at_least(times).size
    == shards.shards.sum(shard => shard.tally.entries_from(times).size)

  prove every number in 0..=shards.shards.size {
    shards.ids_before(number, times).size
      == shards.shards[..number].sum(shard => shard.tally.entries_from(times).size)
  }
}

pub proof fn same_size(these: [Id], those: [Id]) {
  require these.all_distinct(id => id) and those.all_distinct(id => id)
  require every id: Id { these.has(id) == those.has(id) }
  claim these.size == those.size

  pigeonhole(these, id => id, those)
  pigeonhole(those, id => id, these)
}

proof fn id_is_rebuilt(id: Id, bits: Bits) {
  claim (id >> bits) << bits <= id and Id((id >> bits) << bits) | Id(shard_of(id, bits)) == id
}

spec fn Shards.ranked(self, entry: Entry) -> Ranked {
  Ranked { id: @id_of(entry), first: entry.first }
}

spec fn Shards.lists_tie_before(self, tie: [Ranked], count: Int, number: Int) -> Bool {
  tie.all_distinct(each => each.id)
    and (every each in tie {
      @count_of(each.id) == count
        and each.first == @first_of(each.id)
        and shard_of(each.id, @bits) < number
    })
    and every id: Id {
      if @count_of(id) == count and shard_of(id, @bits) < number {
        any each in tie { each.id == id }
      }
    }
}

spec fn Shards.tie_in(self, number: Int, count: Int) -> [Entry] {
  require 0 <= number < @shards.size

  entries = @shards[number].tally.entries_from(count)
  entries[min(entries.size, @shards[number].tally.entries_from(count + 1).size)..]
}

proof fn shard_tie_is_right(shards: Shards, number: Int, count: Int) {
  spec tie = shards.tie_in(number, count)

  require 0 <= number < shards.shards.size and count > 0

  claim tie.all_distinct(entry => entry.id)
  claim every entry in tie {
    entry.count == count and shards.stands_for(number, entry, shards.id_of(entry))
  }

  claim every id: Id {
    if shard_of(id, shards.bits) == number and shards.count_of(id) == count {
      any entry in tie { shards.id_of(entry) == id }
    }
  }

  shard_is_right(shards, number)
}

proof fn ties_join(shards: Shards, tie: [Ranked], number: Int, count: Int) {
  spec more = shards.tie_in(number, count).map(entry => shards.ranked(entry))

  require 0 <= number < shards.shards.size
    and count > 0
    and shards.lists_tie_before(tie, count, number)

  claim shards.lists_tie_before(tie + more, count, number + 1)

  shard_tie_is_right(shards, number, count)
  prove every n, entry in shards.tie_in(number, count) {
    (tie + more)[tie.size + n].id == shards.id_of(entry)
  }

  prove every n, each in tie { (tie + more)[n] == each }
}

// An undivided tally's entries are those of the whole list.
pub proof fn undivided_is_right(shards: Shards, times: Int) {
  spec all = shards.first_tally().entries_from(1)
  spec entries = shards.first_tally().entries_from(times)

  require shards.is_undivided()

  claim entries.is_prefix_of(all) and entries.size == shards.ids_at_least(times).size
  claim is_highest_first(all) and all.all_distinct(entry => entry.id)
  claim every place, entry in all {
    shards.has(entry) and (place < entries.size) == (entry.count >= times)
  }

  claim every id: Id {
    shards.count_of(id) == 0 or any entry in all { entry.id == id }
  }

  shard_is_right(shards, 0)
  entries_are_right(shards.first_tally(), times)
}
