// What an index's bytes stand for. The claims about writing and reading one are in these terms.

// The numbers that a viewer reads from `bytes`. Each takes eight bytes, and is little-endian.
pub spec fn numbers_in(bytes: [u8]) -> List<Int> {
  opaque

  claim result.size == bytes.size / 8
  claim every i in 0..result.size { result[i] == bytes.load_le64(8 * i) }

  range_list(0, bytes.size / 8).map(i => Int(bytes.load_le64(8 * i)))
}

// Whether `bytes` has these numbers, and nothing else.
pub spec fn encodes(bytes: [u8], numbers: [Int]) -> Bool {
  bytes.size == 8 * numbers.size and numbers_in(bytes) == numbers
}
