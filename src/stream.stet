// What every kind of feed has: the items that it has accepted, and a window that follows them.
//
// A window is complete before any later item is accepted, so it's always the newest items.

import ./spans { Span }
import ./window { Window }

pub type Stream<K: Key + Copy + Owned, threaded> {
  // How many items have been accepted.
  pub readonly count: Size = 0,
  pub readonly has_report_failed: Bool = false,

  // The last window that was reported. Its list also has the items that will enter the next one.
  window: Window<K, threaded>,
}

internal fn Stream.empty() -> Stream<K, threaded> { Stream { window: Window.empty() } }

// Accepts an item. Its key is only kept if the next window holds it, since otherwise none does.
internal inline fn Stream.accept(edit self, take key: K, is_in_next: Bool) {
  if is_in_next { @window.append(key) }
  @count += 1
}

// Returns what `report` makes of the window of the newest `size` items.
internal inline fn Stream.report_newest<K, threaded, R: Owned, E>(
  edit self,
  size: Size,
  report: fn(Window<K, threaded>) -> R fails E,
) -> R fails E {
  @window.move_to(Span { start: @count - size, end: @count })
  answer = report(@window) catch failure {
    @has_report_failed = true
    fail failure
  }

  @window.forget_past()
  answer
}
