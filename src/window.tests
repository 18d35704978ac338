import /tests/plain

type NameCount = Int where 1 <= it <= 100
type Advance = Int where 0 <= it <= 20
type Moves = List<(Advance, Advance)> where it.size <= 6

test "windows that grow, shrink and jump agree with a plain count, however the tally is divided" (
  seed: Int,
  name_count: NameCount,
  moves: Moves,
  bits: Bits,
) {
  var start: Size = 0, end: Size = 0
  found = moves.map(((start_by, end_by)) => {
    start += start_by
    end = max(start, end + end_by)
    Span { start, end }
  })

  names = plain.skewed_names(seed, end + 2, name_count)
  var recount = plain.Recount<Text>()
  _ = slide(
    names,
    name => name,
    :listed(found),
    (n: Size, window: Window<Text, 0>) => {
      held = names[found[n].start..found[n].end]
      expect recount.disagreement(window, held) is none
    },
    bits,
  )
}

test "so do windows whose items are added just before each move" (
  seed: Int,
  name_count: NameCount,
  moves: Moves,
) {
  names = plain.skewed_names(seed, 20 * moves.size, name_count)
  var window = Window<Text, 0>.empty(), recount = plain.Recount<Text>()
  for (start_by, end_by) in moves {
    start = window.start + start_by
    end = max(start, window.end + end_by)
    for name in names[max(start, window.end)..end] { window.append(name) }
    window.move_to(Span { start, end })
    expect recount.disagreement(window, names[start..end]) is none
  }
}

// Each run has the same busy keys, or else keys that come round again after a while.
type Run = busy(NameCount) | quiet(Advance)
type Runs = List<Run> where it.size <= 10
type Stride = Int where 1 <= it <= 150

test "so do windows whose search for the top keys jumps over busy keys" (
  runs: Runs,
  busy_count: Bits,
  step: Stride,
  bits: Bits,
) {
  // The tie is large enough for a search that jumps.
  var keys = List<Int>()
  for run in runs + [:busy(100), :quiet(3), :busy(100), :quiet(20), :quiet(20), :quiet(20)] {
    match run {
      :busy(length) => for n in 0..length { keys.push(-1 - n % (busy_count + 1)) }
      :quiet(length) => for _ in 0..3 * length { keys.push(keys.size % 350) }
    }
  }

  var found = List<Span>(), recount = plain.Recount<Int>()
  for start in 0..keys.size by 20 + step {
    found.push(Span { start, end: min(start + 400, keys.size) })
  }

  _ = slide(
    keys,
    key => key,
    :listed(found),
    (n: Size, window: Window<Int, 0>) => {
      held = keys[found[n].start..found[n].end]
      expect recount.disagreement(window, held) is none
    },
    bits,
  )
}
