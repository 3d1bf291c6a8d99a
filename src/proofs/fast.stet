part of fast

proof fn byte_is_flagged(text: [u8], at: Int, flags: [u8], k: Int, wanted: Ascii) {
  require 0 <= at <= text.size - 64, flags.size == 64, 0 <= k < 64
  require flags.load_le64(8 * (k / 8)) == flag_other_bytes(text.load_le64(at + 8 * (k / 8)), wanted)
  claim (flags[k] < 0x80) == (text[at + k] == wanted)
}

proof fn clearing_a_bit_counts_down(mask: u64) {
  claim (mask.count_ones() == 0) == (mask == 0)
  claim if mask != 0 {
    masks.clear_first_set_bit(mask).count_ones() == mask.count_ones() - 1
  }
}

// `first + k` for each bit k that's set in `mask`, in order.
spec fn marked(first: Int, mask: u64) -> List<Int> {
  decreases mask
  claim result.size == mask.count_ones() by { clearing_a_bit_counts_down(mask) }

  if mask == 0 { return [] }
  [first + masks.first_set_bit(mask)] + marked(first, masks.clear_first_set_bit(mask))
}

// The offsets at which a line starts after one of the window's bytes in `from..to`.
spec fn starts_after(window: [u8], start: Int, from: Int, to: Int, lone_cr: Bool) -> List<Int> {
  decreases to - from

  if to <= from { return [] }
  earlier = starts_after(window, start, from, to - 1, lone_cr)
  if is_line_start(window, to, lone_cr) { earlier + [start + to] } else { earlier }
}

proof fn starts_after_join(window: [u8], start: Int, from: Int, cut: Int, to: Int, lone_cr: Bool) {
  require from <= cut <= to
  claim starts_after(window, start, from, cut, lone_cr)
      + starts_after(window, start, cut, to, lone_cr)
    == starts_after(window, start, from, to, lone_cr)
}

proof fn no_starts_after(window: [u8], start: Int, from: Int, to: Int, lone_cr: Bool) {
  require every at in from..to { not is_line_start(window, at + 1, lone_cr) }
  claim starts_after(window, start, from, to, lone_cr) == []
}

// A mask that has a block's endings from bit `skipped` on marks the lines that start after them.
proof fn mask_marks_starts(
  window: [u8],
  start: Int,
  block: Int,
  skipped: Int,
  mask: u64,
  lone_cr: Bool,
) {
  require 0 <= skipped <= 64
  require every k in 0..64 {
    has_bit(mask, k) == (k >= skipped and is_line_start(window, block + k + 1, lone_cr))
  }

  decreases 64 - skipped
  claim marked(start + block + 1, mask)
    == starts_after(window, start, block + skipped, block + 64, lone_cr)

  bit = masks.first_set_bit(mask)
  no_starts_after(window, start, block + skipped, block + bit, lone_cr)
  if mask != 0 {
    mask_marks_starts(window, start, block, bit + 1, masks.clear_first_set_bit(mask), lone_cr)
    starts_after_join(window, start, block + skipped, block + bit + 1, block + 64, lone_cr)
  }
}

proof fn window_has_same_starts(text: [u8], window: [u8], start: Int, to: Int, lone_cr: Bool) {
  require appears_at(text, window, start), 0 <= to < window.size
  claim starts_after(window, start, 0, to, lone_cr)
    == starts_between(text, start + 1, start + to + 1, lone_cr)
}
