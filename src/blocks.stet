// A growing collection that's cheap to copy. It's kept in blocks, of which only the last is open to
// changes. Copies share the others.

pub type Blocks<T: Owned> { closed: List<Frozen<T>> = [], pub open: T }

pub fn Blocks.new<T: Owned>(take open: T) -> Blocks<T> { Blocks { open } }

// Closes the open block, and opens this one after it.
pub fn Blocks.begin<T: Owned>(edit self, take next: T) {
  @closed.push(Frozen.of(replace(edit @open, next)))
}

// Visits the blocks from the oldest.
pub fn Blocks.for_each<T: Owned>(self, visit: fn(T)) {
  for block in @closed { visit(block.value) }
  visit(@open)
}
