// Numbers texts from 0, in the order that they're added.
//
// Each submission copies the search's numbering, and an edit looks up every word of every title in
// it. So it's a few maps that copies share, each at most half as large as the one before.

const open_size = 64

pub type Numbering {
  pub readonly size: Size = 0,
  shared: List<Frozen<Map<Text, Int>>> = [],
  open: Map<Text, Int> = Map(),
}

pub fn Numbering.new() -> Numbering { Numbering {} }

pub fn Numbering.get(self, text: Str) -> Int? {
  for numbers in @shared {
    if numbers.value.get(text) is some(number) { return number }
  }

  @open.get(text)
}

// Returns the number of a text that's new.
pub fn Numbering.add(edit self, text: Str) -> Int {
  @open[text] = @size
  @size += 1
  if @open.size == open_size { @share_open() }
  @size - 1
}

fn Numbering.share_open(edit self) {
  var merged = replace(edit @open, Map())
  while @shared.last() is some(last) and last.value.size == merged.size {
    for text, number in last.value { merged[text] = number }
    _ = @shared.pop()
  }

  @shared.push(Frozen.of(merged))
}

test "each text keeps its number, and a copy doesn't see those added later" {
  count = each(0, 1, open_size - 1, open_size, 2 * open_size, 7 * open_size + 1)
  var numbering = Numbering()
  for n in 0..count { expect numbering.add("w{n}") == n }

  var later = copy numbering
  for n in count..8 * open_size { expect later.add("w{n}") == n }
  expect later.shared.size == 1 and numbering.size == count
  for n in 0..8 * open_size {
    expect later.get("w{n}") == some(n)
    expect numbering.get("w{n}") == if n < count { some(n) } else { none }
  }
}
