// A feed that's given a log a batch at a time, and reports each window of items when its last item
// arrives.

import ./refusals { FeedProblem }
import ./spans { Problem, Span }
import ./stream { KeyList, Stream }
import ./window { Window, is_answer }

pub type ItemFeed<K: Key + Copy + Owned, threading> {
  size: Int,
  step: Int,

  // How many windows have been reported.
  reported: ProofOnly<Int> = proof_only(0),

  // How many more items it takes to complete the next window.
  missing: Int,
  stream: Stream<K, threading>,
}
  claim @size > 0 and @step > 0 and 0 <= @reported <= @stream.count
  // Every complete window has been reported, and only the next one's items are waiting.
  claim @missing > 0 and @stream.count + @missing == @reported * @step + @size
  claim @stream.last_span() == run_span(@size, @step, @reported - 1)
  claim @reported == 0 or (@reported - 1) * @step + @size <= @stream.count
  claim @stream.waiting_count()
    == max(0, @stream.count - max(@stream.last_span().end, @reported * @step))

// Opens a feed for windows of `size` items. The first begins at the first item, and each later one
// `step` items further on.
pub fn ItemFeed.new(size: Int, step: Int) -> ItemFeed<K, threading> fails Problem {
  claim fails == (size <= 0 or step <= 0)
  claim if fails problem {
    problem == if size <= 0 { :size_not_positive } else { :step_not_positive }
  }

  claim if succeeds {
    result.size == size
      and result.step == step
      and result.reported == 0
      and result.accepted().keys.size == 0
      and not result.has_stopped()
  }

  if size <= 0 { fail :size_not_positive }
  if step <= 0 { fail :step_not_positive }
  ItemFeed { size, step, missing: size, stream: Stream.empty() }
}

// Accepts the next items, and returns what `report` makes of each window that they complete.
//
// `key` is called once for each item. If `report` fails, the call's earlier answers are lost, and
// the feed stops there for good.
pub fn ItemFeed.add<K, threading, T, R: Owned, E>(
  edit self,
  items: [T],
  key: fn(T) -> K,
  report: fn(Window<K, threading>) -> R fails E,
) -> List<R> fails FeedProblem | E {
  claim fails == @has_stopped() and @size == old @size and @step == old @step
  claim if (old self).has_stopped() { fails and identical(self, old self) }
  claim if succeeds {
    @accepted().keys == (old self).accepted().keys + items.map(key)
      and @reported == old @reported + result.size
  }

  if @stream.has_report_failed { fail FeedProblem.report_failed }
  @add_labeled(items, key, (_, window) => report(window))
}

// The body of `add`, with the claim about its answers. `is_answer` needs a report that takes a
// label, and if the closure that adds one were written in a claim, some callers' proofs would fail.
inline fn ItemFeed.add_labeled<K, threading, T, R: Owned, E>(
  edit self,
  items: [T],
  key: fn(T) -> K,
  report: fn((), Window<K, threading>) -> R fails E,
) -> List<R> fails E {
  spec all = (old self).accepted().keys + items.map(key)
  spec first = old @reported
  proved require not @has_stopped()
  claim fails == @has_stopped() and @size == old @size and @step == old @step
  claim if succeeds { @accepted().keys == all and @reported == first + result.size }
  claim if succeeds { are_run_answers(result, first, @size, @step, all, report) }

  var answers = List<R>()
  for at, item in items {
    invariant not @stream.has_report_failed and @reported == first + answers.size
    invariant @stream.count == old @stream.count + at
    invariant @stream.settled.keys == all[..@stream.count]
    invariant are_run_answers(answers, first, @size, @step, all, report)

    @stream.settle(key(item), is_in_next: @missing <= @size)
    @missing -= 1
    if @missing == 0 {
      @missing = @step
      @reported = proof_only(@reported + 1)
      answers.push(@stream.report_newest(@size, (), report))
    }
  }

  answers
}

// The claims above are written in terms of these definitions, which are never compiled.

// The key of each item that has been accepted. This feed settles them all as they come.
pub spec fn ItemFeed.accepted(self) -> KeyList<K> { @stream.settled }

// A feed's private fields, for the laws in proved.stet.
pub spec data ItemState { size: Int, step: Int, reported: Int }

pub spec fn ItemFeed.state(self) -> ItemState {
  ItemState { size: @size, step: @step, reported: @reported }
}

pub spec fn ItemFeed.has_stopped(self) -> Bool { @stream.has_report_failed }

// Whether these are the answers for the runs of items from number `first` on, in order.
spec fn are_run_answers<K: Key + Copy, threading, R: Owned, E>(
  answers: [R],
  first: Int,
  size: Int,
  step: Int,
  keys: [K],
  report: fn((), Window<K, threading>) -> R fails E,
) -> Bool {
  every n, answer in answers {
    is_answer(
      answer,
      (),
      keys,
      run_span(size, step, first + n),
      run_span(size, step, first + n - 1),
      report,
    )
  }
}

// Where the nth run of items is. The one before the first is empty.
spec fn run_span(size: Int, step: Int, n: Int) -> Span {
  if n < 0 or not (0 <= n * step <= n * step + size <= Size.largest()) {
    return Span { start: 0, end: 0 }
  }

  Span { start: n * step, end: n * step + size }
}
