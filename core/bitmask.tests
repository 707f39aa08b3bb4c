fn is_chosen(seed: Int, density: Int, at: Size) -> Bool {
  Int((u64.wrap(seed +% at) *% 0x9e37_79b9_7f4a_7c15) >> 58) < density
}

// A density of 64 or more chooses whole runs.
test "chosen items come to the front in order" (size: u8, gap: u8, density: u8, seed: Int) {
  original = List.filled_by(2 * size, at => at)
  expected = original.filter(at => at >= gap and is_chosen(seed, density, at))
  var items = copy original, kept: Size = 0
  for run in 0..items.size by run_size {
    kept = keep(edit items, kept, run, of_run(run, items.size, at => expected.has(items[at])))
  }

  expect items[..kept] == expected and items.sorted() == original
}

test "the first place that passes is found" (from: u8, end: u8, density: u8, seed: Int) {
  found = first_where(from, end, at => is_chosen(seed, density % 8, at))
  passing = List.filled_by(end, at => at >= from and is_chosen(seed, density % 8, at))
  expect found == (passing.find(true) else end)
}
