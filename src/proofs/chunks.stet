part of chunks

proof fn finds_join(
  text: [u8],
  origin: Int,
  size: Int,
  from: Int,
  cut: Int,
  to: Int,
  lone_cr: Bool,
) {
  require origin <= from <= cut <= to, origin <= size
  claim found_between(text, origin, size, from, cut, lone_cr)
      + found_between(text, origin, size, cut, to, lone_cr)
    == found_between(text, origin, size, from, to, lone_cr)

  plain.starts_join(
    text,
    first_judged(origin, size, from),
    first_judged(origin, size, cut),
    first_judged(origin, size, to),
    lone_cr,
  )
}

proof fn shares_join(
  text: [u8],
  origin: Int,
  size: Int,
  chunk_size: ChunkSize,
  count: Int,
  lone_cr: Bool,
) {
  spec end = origin + count * span_size(chunk_size)

  require count >= 0, origin <= size

  claim range_list(0, count).flat_map(span => share(text, origin, size, chunk_size, span, lone_cr))
    == found_between(text, origin, size, origin, end, lone_cr)

  if count > 0 {
    shares_join(text, origin, size, chunk_size, count - 1, lone_cr)
    finds_join(text, origin, size, origin, end - span_size(chunk_size), end, lone_cr)
  }
}
