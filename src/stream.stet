// What every kind of feed has: its settled items, and a window that follows them.
//
// An item is *settled* once its place is final, because no other can come before it. A window is
// reported before any later item is settled, so it's always the newest items here.

import ./spans { Span }
import ./window { Window, answer_of, is_answer, is_view, view_of }

pub type Stream<K: Key + Copy + Owned, threading> {
  // How many items have been settled, and the key of each.
  pub readonly count: Size = 0,
  pub readonly settled: ProofOnly<KeyList<K>> = proof_only(KeyList { keys: [] }),
  pub readonly has_report_failed: Bool = false,

  // The last window that was reported. Its list also has the items that will enter the next one.
  window: Window<K, threading>,
}
  claim @settled.keys.size == @count and @window.end + @window.waiting().size <= @count
  claim @window.held() == @settled.keys[@window.start..@window.end]
  claim @window.waiting() == @settled.keys[@count - @window.waiting().size..]
  claim @has_report_failed or @window.is_tidy()

internal fn Stream.empty() -> Stream<K, threading> {
  claim result.count == 0 and not result.has_report_failed
  claim result.last_span() == Span { start: 0, end: 0 } and result.waiting_count() == 0

  Stream { window: Window.empty() }
}

// Adds the next item. Its key is only kept if the next window holds it, since otherwise none does.
internal inline fn Stream.settle(edit self, take key: K, is_in_next: Bool) {
  proved require is_in_next or @waiting_count() == 0
  claim @settled.keys == old @settled.keys + [old key]
    and @has_report_failed == old @has_report_failed
  claim @last_span() == (old self).last_span()
  claim @waiting_count() == (old self).waiting_count() + Int(is_in_next)

  @settled = proof_only(KeyList { keys: @settled.keys + [key] })
  if is_in_next { @window.append(key) }
  @count += 1
}

// Returns what `report` makes of the label and the window of the newest `size` items.
internal inline fn Stream.report_newest<K, threading, L, R: Owned, E>(
  edit self,
  size: Size,
  label: L,
  report: fn(L, Window<K, threading>) -> R fails E,
) -> R fails E {
  proved require not @has_report_failed and @last_span().start <= @count - size
  proved require @waiting_count() == min(size, @count - @last_span().end)
  claim @settled.keys == old @settled.keys and @has_report_failed == fails
  claim @last_span().start == @count - size and @last_span().end == @count and @waiting_count() == 0
  claim if succeeds {
    is_answer(result, label, @settled.keys, @last_span(), (old self).last_span(), report)
  }

  spec before = @last_span()
  @window.move_to(Span { start: @count - size, end: @count })
  prove @window.held() == @settled.keys[@count - size..]
  prove @window.held_before() == @settled.keys[before.start..before.end]
  prove is_view(view_of(@window), @settled.keys, Span { start: @count - size, end: @count }, before)
  answer = answer_of(label, @window, report) catch failure {
    @has_report_failed = true
    fail failure
  }

  @window.forget_past()
  answer
}

// The claims above are written in terms of these definitions, which are never compiled.

// Keys in a spec type have no limit on their size, so a proof needn't show that they fit.
pub spec data KeyList<K: Exact> { keys: List<K> }

// The last window that was reported, or an empty one before the first.
pub spec fn Stream.last_span(self) -> Span { Span { start: @window.start, end: @window.end } }

// How many of the newest items are kept for the next window, and weren't in the last.
pub spec fn Stream.waiting_count(self) -> Int { @window.waiting().size }
