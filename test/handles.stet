// A host's handle is a valid key, though it has to stay on its own thread. This stops compiling if
// `variety` ever uses keys in a parallel loop.

import variety

foreign type Handle

fn leaders(handles: [Handle]) -> List<List<Handle>> {
  variety.by_items(handles, handle => handle, size: 2, step: 1, window => window.leaders())
}

fn main() {
  if not leaders([]).is_empty() { panic("an empty list has no windows") }
}
