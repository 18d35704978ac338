// Terms and lemmas for claims about the items that some window holds. Only those items are
// numbered, so a position in the caller's list isn't the same as its position in the list of ids.

import ./spans { Span }

pub spec fn is_covered(runs: [Span], at: Int) -> Bool {
  any run in runs { run.start <= at < run.end }
}

// How many of the positions before `at` are covered.
pub spec fn covered_before(runs: [Span], at: Int) -> Int {
  claim 0 <= result <= max(at, 0)

  if at <= 0 { 0 } else { covered_before(runs, at - 1) + Int(is_covered(runs, at - 1)) }
}

// The values before `end` whose positions are covered.
pub spec fn covered_values<V: Exact>(values: [V], runs: [Span], end: Int) -> [V] {
  require 0 <= end <= values.size
  claim result.size == covered_before(runs, end)

  if end == 0 { return [] }
  covered_values(values, runs, end - 1)
    + if is_covered(runs, end - 1) { [values[end - 1]] } else { [] }
}

// Whether the runs are in order, don't overlap, and are within a list of this size.
pub spec fn are_apart(runs: [Span], size: Int) -> Bool {
  every n, run in runs {
    run.start <= run.end <= size and every earlier in 0..n { runs[earlier].end <= run.start }
  }
}

pub proof fn coverage_grows(runs: [Span], from: Int, to: Int) {
  require 0 <= from <= to
  decreases to - from
  claim covered_before(runs, from) <= covered_before(runs, to)
  claim if every at in from..to { is_covered(runs, at) } {
    covered_before(runs, to) == covered_before(runs, from) + to - from
  }

  claim if every at in from..to { not is_covered(runs, at) } {
    covered_before(runs, to) == covered_before(runs, from)
  }

  if from < to { coverage_grows(runs, from, to - 1) }
}

// A stretch that's wholly covered is among the covered values in one piece.
pub proof fn stretch_is_kept<V: Exact>(values: [V], runs: [Span], from: Int, to: Int) {
  spec all = covered_values(values, runs, values.size)
  spec first = covered_before(runs, from)

  require 0 <= from <= to <= values.size and every at in from..to { is_covered(runs, at) }

  claim covered_before(runs, to) == first + to - from <= all.size
  claim identical(all[first..first + to - from], values[from..to])

  // Each value lands after those that are covered before it, and here those have no gaps.
  coverage_grows(runs, from, to)
  prove every at in from..to { identical(all[first + at - from], values[at]) } by {
    value_is_kept(values, runs, at, values.size)
  }
}

proof fn value_is_kept<V: Exact>(values: [V], runs: [Span], at: Int, end: Int) {
  require 0 <= at < end <= values.size and is_covered(runs, at)
  decreases end
  claim covered_before(runs, at) < covered_before(runs, end)
  claim identical(covered_values(values, runs, end)[covered_before(runs, at)], values[at])

  if at < end - 1 { value_is_kept(values, runs, at, end - 1) }
}

pub proof fn sizes_add_up(runs: [Span], size: Int) {
  require size >= 0 and are_apart(runs, size)
  claim runs.sum(run => run.end - run.start) == covered_before(runs, size)

  prove every n in 0..=runs.size {
    runs[..n].sum(run => run.end - run.start) == covered_before(runs, end_before(runs, n))
  } by {
    if n > 0 {
      coverage_grows(runs, end_before(runs, n - 1), runs[n - 1].start)
      coverage_grows(runs, runs[n - 1].start, runs[n - 1].end)
    }
  }

  coverage_grows(runs, end_before(runs, runs.size), size)
}

pub spec fn end_before(runs: [Span], n: Int) -> Int {
  if 0 < n <= runs.size { runs[n - 1].end } else { 0 }
}
