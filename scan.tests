test "a scan finds the positions that a plain loop finds" (bytes: List<u8>, limit: u8) {
  items = bytes.repeat(9)
  expected = List.filled_by(items.size, i => u32(i)).filter(i => items[i] <= limit)
  expect positions(items, item => item <= limit) == expected
}
