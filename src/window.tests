import /tests/moves { Move, spans_of }
import /tests/plain

type NameCount = Int where 1 <= it <= 100
type Moves = List<Move> where it.size <= 6

test "windows that grow, shrink and jump agree with a plain count, however the tally is divided" (
  seed: Int,
  name_count: NameCount,
  moves: Moves,
  bits: Bits,
) {
  found = spans_of(moves)
  names = plain.skewed_names(seed, (found.last()?.end else 0) + 2, name_count)
  var recount = plain.Recount<Text>()
  _ = slide(
    names,
    name => name,
    :listed(found),
    (n: Size, window: Window<Text, 0>) => {
      held = names[found[n].start..found[n].end]
      expect recount.disagreement(window, held) is none
    },
    bits,
  )
}

test "windows whose items are added just before each move agree with a plain count" (
  seed: Int,
  name_count: NameCount,
  moves: Moves,
) {
  names = plain.skewed_names(seed, 20 * moves.size, name_count)
  var window = Window<Text, 0>.empty(), recount = plain.Recount<Text>()
  for span in spans_of(moves) {
    for name in names[max(span.start, window.end)..span.end] { window.append(name) }
    window.move_to(span)
    expect recount.disagreement(window, names[span.start..span.end]) is none
  }
}

// Each run has the same busy keys, or else keys that come round again after a while.
type Run = busy(BusyLength) | quiet(QuietLength)
type BusyLength = Int where 1 <= it <= 100
type QuietLength = Int where 0 <= it <= 20
type Runs = List<Run> where it.size <= 10
type BusyCount = Int where 1 <= it <= 3
type Stride = Int where 1 <= it <= 150

test "windows whose search for the top keys jumps over busy keys agree with a plain count" (
  runs: Runs,
  busy_count: BusyCount,
  step: Stride,
  bits: Bits,
) {
  // The tie is large enough for a search that jumps.
  var keys = List<Int>()
  for run in runs + [:busy(100), :quiet(3), :busy(100), :quiet(20), :quiet(20), :quiet(20)] {
    match run {
      :busy(length) => for n in 0..length { keys.push(-1 - n % busy_count) }
      :quiet(length) => for _ in 0..3 * length { keys.push(keys.size % 350) }
    }
  }

  var found = List<Span>(), recount = plain.Recount<Int>()
  for start in 0..keys.size by 20 + step {
    found.push(Span { start, end: min(start + 400, keys.size) })
  }

  _ = slide(
    keys,
    key => key,
    :listed(found),
    (n: Size, window: Window<Int, 0>) => {
      held = keys[found[n].start..found[n].end]
      expect recount.disagreement(window, held) is none
    },
    bits,
  )
}
