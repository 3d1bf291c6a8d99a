part of chunks

proof fn finds_join(text: [u8], size: Int, from: Int, cut: Int, to: Int, lone_cr: Bool) {
  require 0 <= from <= cut <= to, size >= 0
  claim found_between(text, size, from, cut, lone_cr) + found_between(text, size, cut, to, lone_cr)
    == found_between(text, size, from, to, lone_cr)

  plain.starts_join(
    text,
    first_judged(size, from),
    first_judged(size, cut),
    first_judged(size, to),
    lone_cr,
  )
}

proof fn shares_join(text: [u8], size: Int, chunk_size: ChunkSize, count: Int, lone_cr: Bool) {
  require count >= 0, size >= 0
  claim range_list(0, count).flat_map(span => share(text, size, chunk_size, span, lone_cr))
    == found_between(text, size, 0, count * span_size(chunk_size), lone_cr)

  if count > 0 {
    shares_join(text, size, chunk_size, count - 1, lone_cr)
    finds_join(
      text,
      size,
      0,
      (count - 1) * span_size(chunk_size),
      count * span_size(chunk_size),
      lone_cr,
    )
  }
}
