// Where lines start, found eight bytes at a time. The answers are those of plain.stet.

import masks
import ./plain

const block_size = 64
const ones: u64 = 0x0101_0101_0101_0101
const low_seven_bits: u64 = 0x7f7f_7f7f_7f7f_7f7f

// Tests eight bytes at once. Each byte of the result has its top bit set, unless that byte of
// `word` is `wanted`.
inline fn flag_other_bytes(word: u64, wanted: u8) -> u64 {
  claim every k in 0..8 { (byte_of(result, k) < 0x80) == (byte_of(word, k) == wanted) } by bits

  difference = word ^ (ones *% u64(wanted))

  // The shorter `(difference - ones) & ~difference` would also mark some bytes beside a match.
  // Here no carry leaves its byte.
  ((difference & low_seven_bits) +% low_seven_bits) | difference
}

// Returns a mask in which bit k is set if `text[at + k]` is `wanted`. The block's eight words are
// tested side by side in vector registers, as long as each step has a loop of its own.
inline fn matches_in_block(text: [u8], at: Size, wanted: u8) -> u64 {
  require at + block_size <= text.size
  tested claim every k in 0..64 { has_bit(result, k) == (text[at + k] == wanted) }

  var words = [u64(0); 8], flags = [u8(0); block_size]
  for k in 0..8 { words[k] = text.load_le64(at + 8 * k) }
  for k in 0..8 { words[k] = flag_other_bytes(words[k], wanted) }
  for k in 0..8 { flags.store_le64(8 * k, words[k]) }
  masks.bitmask_x64(k => flags[k] < 0x80)
}

spec fn may_end_line(byte: u8, lone_cr: Bool) -> Bool { byte == '\n' or (lone_cr and byte == '\r') }

pub simd fn line_starts(text: [u8], lone_cr: Bool) -> List<Int> {
  tested claim same as plain.line_starts

  if text.is_empty() { return [] }

  var starts: List<Int> = [0], block: Size = 0

  // A byte is judged with the one after it, so a block never takes in the text's last byte.
  while block + block_size < text.size {
    invariant starts == plain.line_starts.after(block).starts

    var candidates = matches_in_block(text, block, '\n')
    if lone_cr { candidates |= matches_in_block(text, block, '\r') }

    spec var reached = block
    while candidates != 0 {
      invariant block <= reached <= block + block_size
      invariant starts == plain.line_starts.after(reached).starts
      invariant every k in 0..64 {
        has_bit(candidates, k) == (block + k >= reached and may_end_line(text[block + k], lone_cr))
      }

      at = block + masks.first_set_bit(candidates)

      // The plain scan finds nothing in the bytes that this one skips.
      prove every i in reached..at + 1 { plain.line_starts.after(i).starts == starts }

      if plain.ends_line(text[at], text[at + 1], lone_cr) { starts.push(at + 1) }
      candidates = masks.clear_first_set_bit(candidates)
      spec reached = at + 1
    }

    // Nor does it find anything after the block's last candidate.
    prove every i in reached..block + block_size + 1 { plain.line_starts.after(i).starts == starts }

    block += block_size
  }

  for at in block..text.size - 1 {
    invariant starts == plain.line_starts.after(at).starts

    if plain.ends_line(text[at], text[at + 1], lone_cr) { starts.push(at + 1) }
  }

  starts
}
