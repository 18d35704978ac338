// Lemmas that turn what's known of ids into facts about the keys that they stand for.

part of window

proof fn same_counts<K: Exact + Equal>(ids: [Id], keys: [K], known_keys: [K], id: Int) {
  require are_ids_of(ids, keys, known_keys) and known_keys.all_distinct(key => key)
  require 0 <= id < known_keys.size
  claim keys.count_of(known_keys[id]) == ids.count_of(id)

  if ids.size > 0 {
    same_counts(ids[..ids.size - 1], keys[..ids.size - 1], known_keys, id)
  }
}

proof fn counts_carry_over<K: Key + Copy>(window: Window<K>) {
  spec known_keys = window.known_keys.keys()
  spec ids = window.ids[window.start..window.end]
  claim are_ids_of(ids, window.held(), known_keys) and known_keys.all_distinct(key => key)
  claim every id, count in window.tally.counts {
    count == window.held().count_of(known_keys[id])
  } by {
    same_counts(ids, window.held(), known_keys, id)
  }
}

proof fn rank_carries_over<K: Key + Copy>(window: Window<K>, a: Int, b: Int) {
  spec known_keys = window.known_keys.keys()

  require window.outranks(a, b) and window.tally.counts[a] > 0

  claim ranks_before(known_keys[a], known_keys[b], window.held())

  counts_carry_over(window)
  if window.tally.counts[a] == window.tally.counts[b] {
    at = window.upcoming.first[a] - window.start
    prove window.ids[window.start..window.end].has(a)
    prove 0 <= at < window.held().size and window.held()[at] == known_keys[a]
    prove not window.held()[..=at].has(known_keys[b])
  }
}

proof fn ranks_carry_over<K: Key + Copy>(window: Window<K>) {
  spec known_keys = window.known_keys.keys()
  claim every a in 0..known_keys.size {
    every b in 0..known_keys.size {
      if window.outranks(a, b) and window.tally.counts[a] > 0 {
        ranks_before(known_keys[a], known_keys[b], window.held())
      }
    }
  } by {
    rank_carries_over(window, a, b)
  }
}
