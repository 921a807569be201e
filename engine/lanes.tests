test "the lanes in use that pass the test are picked, in order" (seed: u8, unused: u8) {
  count = page_size - each(0, Int(unused), page_size)
  period = 1 + seed % 9
  var picks = Picks {}
  picks.pick(count, mark(count, lane => (lane ^ seed) % period == 0))
  expect picks.all() == List.filled_by(count, k => u8(k)).filter(k => (k ^ seed) % period == 0)
}
