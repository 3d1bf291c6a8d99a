// Where lines start, found eight bytes at a time. The answers are those of plain.stet.

import masks
import ./fields { encodes, numbers_in }
import ./plain { is_line_start, starts_between }

part proofs/fast

// The scan writes each offset as the index has it, in this many little-endian bytes.
pub const offset_size = 8

const block_size = 64
const prefetch_distance = 8 * block_size

// The scan makes room for this many bytes of offsets at a time. One block may need an eighth of it.
const room_step = 8 * block_size * offset_size

const ones: u64 = 0x0101_0101_0101_0101
const low_seven_bits: u64 = 0x7f7f_7f7f_7f7f_7f7f

type Ascii = u8 where it < 0x80

// Tests eight bytes at once. Each byte of the result has its top bit set, unless that byte of
// `word` is `wanted`.
inline fn flag_other_bytes(word: u64, wanted: Ascii) -> u64 {
  claim every k in 0..8 { (byte_of(result, k) < 0x80) == (byte_of(word, k) == wanted) } by bits

  difference = (word & low_seven_bits) ^ (ones *% u64(wanted))

  // The shorter `(difference - ones) & ~difference` would also mark some bytes beside a match.
  // Here no carry leaves its byte.
  (difference +% low_seven_bits) | word
}

// Returns a mask in which bit k is set if `text[at + k]` is `wanted`. The block's eight words are
// tested side by side in vector registers, as long as each step has a loop of its own.
inline fn matches_in_block(text: [u8], at: Size, wanted: Ascii) -> u64 {
  require at + block_size <= text.size
  claim every k in 0..64 { has_bit(result, k) == (text[at + k] == wanted) }

  var words = [u64(0); 8], flags = [u8(0); block_size]
  for k in 0..8 { words[k] = text.load_le64(at + 8 * k) }
  for k in 0..8 { words[k] = flag_other_bytes(words[k], wanted) }
  for k in 0..8 {
    invariant every j in 0..k { flags.load_le64(8 * j) == words[j] }

    flags.store_le64(8 * k, words[k])
  }

  prove every k in 0..64 { (flags[k] < 0x80) == (text[at + k] == wanted) } by {
    byte_is_flagged(text, at, flags, k, wanted)
  }

  masks.bitmask_x64(k => flags[k] < 0x80)
}

// Returns a mask in which bit k is set if `text[at + k]` is the last byte of a line ending.
inline fn endings_in_block(text: [u8], at: Size, lone_cr: Bool) -> u64 {
  require at + block_size < text.size
  claim every k in 0..64 {
    has_bit(result, k) == is_line_start(text, at + k + 1, lone_cr)
  }

  line_feeds = matches_in_block(text, at, '\n')
  if not lone_cr { return line_feeds }

  before_line_feeds = (line_feeds >> 1) | (u64(text[at + block_size] == '\n') << 63)
  line_feeds | (matches_in_block(text, at, '\r') & ~before_line_feeds)
}

// Writes `first + k` for each bit k that's set in `mask`, and returns how many that is. What comes
// after those in `room` is junk.
inline fn store_offsets(edit room: [u8], first: Int, mask: u64) -> Size {
  require room.size == block_size * offset_size, 0 <= first <= 1 << 62
  claim result == mask.count_ones()
  claim every i in 0..result { room.load_le64(8 * i) == marked(first, mask)[i] }

  // Few blocks have more than two endings. It's quicker to write two offsets every time than to
  // branch on how many there are, which the processor would guess wrong about once in every line.
  var rest = masks.clear_first_set_bit(mask)
  room.store_le64(0, u64(first + masks.first_set_bit(mask)))
  room.store_le64(offset_size, u64(first + masks.first_set_bit(rest)))

  count = mask.count_ones()
  prove if count >= 1 {
    marked(first, mask) == [first + masks.first_set_bit(mask)] + marked(first, rest)
  }

  prove if count >= 2 { marked(first, rest)[0] == first + masks.first_set_bit(rest) }
  prove room.load_le64(0) == first + masks.first_set_bit(mask)
  prove room.load_le64(8) == first + masks.first_set_bit(rest)
  for i in 2..count {
    invariant if count >= 2 { marked(first, rest) == marked(first, mask)[i - 1..] }
    invariant every j in 0..min(i, count) { room.load_le64(8 * j) == marked(first, mask)[j] }

    rest = masks.clear_first_set_bit(rest)
    prove marked(first, rest) == marked(first, mask)[i..]
    prove marked(first, mask)[i] == first + masks.first_set_bit(rest)
    spec before = room
    room.store_le64(i * offset_size, u64(first + masks.first_set_bit(rest)))
    prove room.load_le64(8 * i) == first + masks.first_set_bit(rest)
    prove every j in 0..i { room.load_le64(8 * j) == before.load_le64(8 * j) }
  }

  count
}

// Writes where lines start after the bytes of the window's block at `block`, following the `used`
// bytes of `offsets`. Returns how many are then used.
inline fn store_block(
  edit offsets: [u8],
  used: Size,
  window: [u8],
  window_start: Size,
  block: Size,
  lone_cr: Bool,
) -> Size {
  require block + block_size < window.size, used + block_size * offset_size <= offsets.size
  proved require used % offset_size == 0
  claim result <= offsets.size and result % offset_size == 0
  claim numbers_in(offsets[..result])
    == numbers_in((old offsets)[..used])
      + starts_after(window, window_start, block, block + block_size, lone_cr)

  endings = endings_in_block(window, block, lone_cr)
  edit room = offsets[used..used + block_size * offset_size]
  end = used + offset_size * store_offsets(edit room, window_start + block + 1, endings)
  proof mask_marks_starts(window, window_start, block, 0, endings, lone_cr)
  end
}

pub inline fn put_offset(edit offsets: List<u8>, offset: Int) {
  require offset >= 0
  proved require offsets.size % offset_size == 0
  claim encodes(offsets, numbers_in(old offsets) + [offset])

  offsets.put_le64(u64(offset))
}

// Appends to `offsets` where lines start in `window`, which is the part of a log that begins at
// `window_start`. Whether one starts at the window's first byte depends on the byte before, so that
// one is left out, unless it's the log's first.
pub simd fn add_line_starts(
  edit offsets: List<u8>,
  window: [u8],
  window_start: Size,
  lone_cr: Bool,
) {
  proved require offsets.size % offset_size == 0
  claim offsets.size % offset_size == 0
  claim every text: List<u8> {
    if appears_at(text, window, window_start) {
      from = if window_start == 0 { 0 } else { window_start + 1 }
      numbers_in(offsets)
        == numbers_in(old offsets) + starts_between(text, from, window_start + window.size, lone_cr)
    }
  }

  if window_start == 0 and not window.is_empty() { put_offset(edit offsets, 0) }
  spec earlier = numbers_in(offsets)

  // A byte is judged with the one after it, so a block never takes in the window's last byte.
  blocks_end = window.size - block_size
  var block: Size = 0
  while block < blocks_end {
    invariant block == 0 or block < window.size

    var used: Size = offsets.size
    offsets.grow_by(room_step, 0)
    last_room = offsets.size - block_size * offset_size
    while block < blocks_end and used <= last_room {
      // The used part has the line starts of the blocks so far, and the rest is junk.
      invariant encodes(
        offsets[..used],
        earlier + starts_after(window, window_start, 0, block, lone_cr),
      )

      window.prefetch(block + prefetch_distance)
      used = store_block(edit offsets, used, window, window_start, block, lone_cr)
      proof starts_after_join(window, window_start, 0, block, block + block_size, lone_cr)
      block += block_size
    }

    offsets.truncate(used)
  }

  for at in block..window.size - 1 {
    invariant encodes(offsets, earlier + starts_after(window, window_start, 0, at, lone_cr))

    if plain.ends_line(window[at], window[at + 1], lone_cr) {
      put_offset(edit offsets, window_start + at + 1)
    }
  }

  prove every text: List<u8> {
    if appears_at(text, window, window_start) and not window.is_empty() {
      from = if window_start == 0 { 0 } else { window_start + 1 }
      numbers_in(offsets)
        == numbers_in(old offsets) + starts_between(text, from, window_start + window.size, lone_cr)
    }
  } by {
    window_has_same_starts(text, window, window_start, window.size - 1, lone_cr)
    plain.starts_join(text, 0, 1, window.size, lone_cr)
  }
}

// The scan of a whole text, in the form that can be compared with the bytewise one.
pub fn line_starts(text: [u8], lone_cr: Bool) -> List<Int> {
  claim same as plain.line_starts

  var offsets = List<u8>()
  add_line_starts(edit offsets, text, 0, lone_cr)
  decode_offsets(offsets)
}

pub fn decode_offsets(offsets: [u8]) -> List<Int> {
  claim result == numbers_in(offsets)

  offsets.load_le64s(offset => Int(offset))
}
