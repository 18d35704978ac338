// A host's handle is a valid key, though it has to stay on its own thread. This stops compiling if
// `variety` ever uses keys in a parallel loop.

import variety

foreign type Handle

fn leaders(handles: [Handle]) -> List<List<Handle>> {
  variety.by_items(handles, handle => handle, size: 2, step: 1, window => window.leaders())
}

fn live_leaders(handles: [Handle]) -> List<List<Handle>> {
  var feed = variety.ItemFeed<Handle>.new(size: 2, step: 1)
  feed.add(handles, handle => handle, window => window.leaders())
}

fn timed_leaders(handles: [Handle]) -> List<List<Handle>> {
  var feed = variety.TimeFeed<Handle>.endless(Moment.epoch(), size: 1s, step: 1s)
  feed.add(handles, handle => handle, _ => Moment.epoch(), (_, window) => window.leaders())
}

fn main() {
  if not (live_leaders([]) + timed_leaders([])).is_empty() {
    panic("an empty batch has no windows")
  }

  if not leaders([]).is_empty() { panic("an empty list has no windows") }
}
