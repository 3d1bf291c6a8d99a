// Beside LF and CR, these are the bytes that a careless test of a whole word mistakes for them.
const tricky_bytes: [u8] = ['\n', '\r', 0x0b, 0x0c, 0x8a, 0x8d, 0x00, 0xff]

test "an ending is found at every place in and between blocks" {
  ending = each("\n", "\r\n", "\r", "\r\r\n")
  lone_cr = each(false, true)
  for before in 0..=2 * block_size + 2 {
    for after in [0, 1, block_size] {
      text = "x".repeat(before) + ending + "x".repeat(after)
      expect line_starts(text, lone_cr) == plain.line_starts(text, lone_cr)
    }
  }
}

test "bytes that look like endings don't fool it" (picks: List<u8>, lone_cr: Bool) {
  // Repeating the bytes makes even a short list reach the loop over blocks.
  text = picks.map(pick => tricky_bytes[pick % 8]).repeat(17)
  expect line_starts(text, lone_cr) == plain.line_starts(text, lone_cr)
}

test "a block may have any number of endings, even as the room for offsets runs out" {
  lone_cr = each(false, true)
  for count in 0..=block_size {
    text = ("\n".repeat(count) + "x".repeat(block_size - count)).repeat(20)
    expect line_starts(text, lone_cr) == plain.line_starts(text, lone_cr)
  }
}

test "every byte value is told from an ending" {
  lone_cr = each(false, true)
  text = List.filled_by(4 * 256, i => if i % 4 == 0 {
    '\n'
  } else if i % 4 == 2 {
    '\r'
  } else {
    u8(i / 4)
  })

  expect line_starts(text, lone_cr) == plain.line_starts(text, lone_cr)
}

test "two windows that share a byte give the whole text's offsets" (
  picks: List<u8>,
  cut: u16,
  lone_cr: Bool,
) {
  text = concat(["x", picks.map(pick => tricky_bytes[pick % 8]).repeat(17), "x"])
  shared_byte = 1 + cut % (text.size - 1)
  var offsets = List<u8>()
  add_line_starts(edit offsets, text[..shared_byte + 1], 0, lone_cr)
  add_line_starts(edit offsets, text[shared_byte..], shared_byte, lone_cr)
  expect decode_offsets(offsets) == plain.line_starts(text, lone_cr)
}
