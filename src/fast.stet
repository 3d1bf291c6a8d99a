// Where lines start, found eight bytes at a time. The answers are those of plain.stet.

import masks
import ./plain

const block_size = 64
const ones: u64 = 0x0101_0101_0101_0101
const low_seven_bits: u64 = 0x7f7f_7f7f_7f7f_7f7f

// Multiplying by this moves the top bit of each byte into the word's top byte, in order.
const gather_top_bits: u64 = 0x0002_0408_1020_4081

// Returns a mask in which bit k is set if byte k of `word` is `wanted`.
inline fn matches_in_word(word: u64, wanted: u8) -> u64 {
  claim result < 256
  claim every k in 0..8 { has_bit(result, k) == (byte_of(word, k) == wanted) } by bits

  difference = word ^ (ones *% u64(wanted))

  // The shorter `(difference - ones) & ~difference` would also mark some bytes beside a match.
  // Here no carry leaves its byte, so just the bytes that are zero get their top bit set.
  zeros = ~(((difference & low_seven_bits) +% low_seven_bits) | difference | low_seven_bits)
  (zeros *% gather_top_bits) >> 56
}

// Returns a mask in which bit k is set if `text[at + k]` is `wanted`. Joining eight words' masks
// saves a branch for each word, which the processor would guess wrong about once in every line.
inline fn matches_in_block(text: [u8], at: Size, wanted: u8) -> u64 {
  require at + block_size <= text.size
  claim every k in 0..64 { has_bit(result, k) == (text[at + k] == wanted) }

  var found: u64 = 0
  for word in 0..8 {
    invariant every k in 0..64 {
      has_bit(found, k) == (k < 8 * word and text[at + k] == wanted)
    }

    matches = matches_in_word(text.load_le64(at + 8 * word), wanted)
    proof loaded_word_has_bytes(text, at + 8 * word)
    proof joining_keeps_bits(found, matches, word)
    found |= matches <<% (8 * word)
  }

  found
}

proof fn joining_keeps_bits(found: u64, matches: u64, word: Int) {
  require matches < 256, 0 <= word < 8
  claim every k in 0..64 {
    has_bit(found | (matches <<% (8 * word)), k)
      == (has_bit(found, k) or (8 * word <= k < 8 * word + 8 and has_bit(matches, k - 8 * word)))
  } by bits
}

spec fn may_end_line(byte: u8, lone_cr: Bool) -> Bool { byte == '\n' or (lone_cr and byte == '\r') }

pub simd fn line_starts(text: [u8], lone_cr: Bool) -> List<Int> {
  claim same as plain.line_starts

  if text.is_empty() { return [] }

  var starts: List<Int> = [0], block: Size = 0

  // A byte is judged with the one after it, so a block never takes in the text's last byte.
  while block + block_size < text.size {
    invariant starts == plain.line_starts.after(block).starts

    var candidates = matches_in_block(text, block, '\n')
    if lone_cr { candidates |= matches_in_block(text, block, '\r') }

    spec var reached = block
    while candidates != 0 {
      invariant block <= reached <= block + block_size
      invariant starts == plain.line_starts.after(reached).starts
      invariant every k in 0..64 {
        has_bit(candidates, k) == (block + k >= reached and may_end_line(text[block + k], lone_cr))
      }

      at = block + masks.first_set_bit(candidates)

      // The plain scan finds nothing in the bytes that this one skips.
      prove every i in reached..at + 1 { plain.line_starts.after(i).starts == starts }

      if plain.ends_line(text[at], text[at + 1], lone_cr) { starts.push(at + 1) }
      candidates = masks.clear_first_set_bit(candidates)
      spec reached = at + 1
    }

    // Nor does it find anything after the block's last candidate.
    prove every i in reached..block + block_size + 1 { plain.line_starts.after(i).starts == starts }

    block += block_size
  }

  for at in block..text.size - 1 {
    invariant starts == plain.line_starts.after(at).starts

    if plain.ends_line(text[at], text[at + 1], lone_cr) { starts.push(at + 1) }
  }

  starts
}
