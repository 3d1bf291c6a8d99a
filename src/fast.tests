// Beside LF and CR, these are the bytes that a careless test of a whole word mistakes for them.
const tricky_bytes: [u8] = ['\n', '\r', 0x0b, 0x0c, 0x8a, 0x8d, 0x00, 0xff]

test "an ending is found at every place in and between blocks" {
  ending = each("\n", "\r\n", "\r", "\r\r\n")
  lone_cr = each(false, true)
  for before in 0..=2 * block_size + 2 {
    for after in [0, 1, block_size] {
      text = "x".repeat(before) + ending + "x".repeat(after)
      expect line_starts(text, lone_cr) == plain.line_starts(text, lone_cr)
    }
  }
}

test "bytes that look like endings don't fool it" (picks: List<u8>, lone_cr: Bool) {
  // Repeating the bytes makes even a short list reach the loop over blocks.
  text = picks.map(pick => tricky_bytes[pick % 8]).repeat(17)
  expect line_starts(text, lone_cr) == plain.line_starts(text, lone_cr)
}
