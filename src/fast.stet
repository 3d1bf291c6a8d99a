// Where lines start, found eight bytes at a time. The answers are those of plain.stet.

import masks
import ./plain

const block_size = 64
const ones: u64 = 0x0101_0101_0101_0101
const low_seven_bits: u64 = 0x7f7f_7f7f_7f7f_7f7f

// Multiplying by this moves the top bit of each byte into the word's top byte, in order.
const gather_top_bits: u64 = 0x0002_0408_1020_4081

// Returns a mask in which bit k is set if byte k of `word` is `wanted`.
inline fn matches_in_word(word: u64, wanted: u8) -> u64 {
  difference = word ^ (ones *% u64(wanted))

  // The shorter `(difference - ones) & ~difference` would also mark some bytes beside a match.
  // Here no carry leaves its byte, so just the bytes that are zero get their top bit set.
  zeros = ~(((difference & low_seven_bits) +% low_seven_bits) | difference | low_seven_bits)
  (zeros *% gather_top_bits) >> 56
}

// Returns a mask in which bit k is set if `text[at + k]` is `wanted`. Joining eight words' masks
// saves a branch for each word, which the processor would guess wrong about once in every line.
inline fn matches_in_block(text: [u8], at: Size, wanted: u8) -> u64 {
  require at + block_size <= text.size

  var found: u64 = 0
  for k in 0..8 {
    found |= matches_in_word(text.load_le64(at + 8 * k), wanted) <<% (8 * k)
  }

  found
}

pub simd fn line_starts(text: [u8], lone_cr: Bool) -> List<Int> {
  tested claim same as plain.line_starts

  if text.is_empty() { return [] }

  var starts: List<Int> = [0], block: Size = 0

  // A byte is judged with the one after it, so a block never takes in the text's last byte.
  while block + block_size < text.size {
    var candidates = matches_in_block(text, block, '\n')
    if lone_cr { candidates |= matches_in_block(text, block, '\r') }

    while candidates != 0 {
      at = block + masks.first_set_bit(candidates)
      if plain.ends_line(text[at], text[at + 1], lone_cr) { starts.push(at + 1) }
      candidates = masks.clear_first_set_bit(candidates)
    }

    block += block_size
  }

  for at in block..text.size - 1 {
    if plain.ends_line(text[at], text[at + 1], lone_cr) { starts.push(at + 1) }
  }

  starts
}
