part of layout

// The line starts are in order, and there's no other between two of them.
proof fn starts_are_consecutive(text: [u8], size: Int, lone_cr: Bool) {
  spec starts = starts_between(text, 0, size, lone_cr)
  claim every i in 0..starts.size {
    0 <= starts[i] < size and is_line_start(text, starts[i], lone_cr)
  }

  claim every j in 0..starts.size {
    every i in 0..j { starts[i] < starts[j] }
  }

  claim every at in 0..size {
    if is_line_start(text, at, lone_cr) { starts.has(at) }
  }

  claim if 0 < size <= text.size { starts.size > 0 and starts[0] == 0 }

  if size > 0 { starts_are_consecutive(text, size - 1, lone_cr) }
}

pub proof fn ends_increase(saved: [u8], text: [u8], first: Int, last: Int) {
  about end_of_lines(saved, text, first), end_of_lines(saved, text, last)

  require is_nearly_index_of(saved, text), 0 <= first < last <= line_count_of(saved)

  claim 0
    <= end_of_lines(saved, text, first)
    < end_of_lines(saved, text, last)
    <= indexed_size(saved)

  starts_are_consecutive(text, indexed_size(saved), counts_lone_cr(saved))
}

pub proof fn first_line_starts_at_zero(saved: [u8], text: [u8]) {
  about is_nearly_index_of(saved, text)

  require is_nearly_index_of(saved, text)

  claim end_of_lines(saved, text, 0) == 0
}

// Between an offset's two neighbors, a line starts at that offset and nowhere else.
pub proof fn only_start_between(saved: [u8], text: [u8], lines: Int, at: Int) {
  about end_of_lines(saved, text, lines), is_line_start(text, at, counts_lone_cr(saved))

  require is_nearly_index_of(saved, text), 0 < lines < line_count_of(saved)

  claim (at == end_of_lines(saved, text, lines))
    == (end_of_lines(saved, text, lines - 1) < at < end_of_lines(saved, text, lines + 1)
      and is_line_start(text, at, counts_lone_cr(saved)))

  starts_are_consecutive(text, indexed_size(saved), counts_lone_cr(saved))
}

// What the header says doesn't depend on the bytes after it.
pub proof fn header_stands_alone(saved: [u8], size: Int, header: Header) {
  require size == offsets_at(saved), size <= saved.size

  claim has_old_layout(saved[..size]) == has_old_layout(saved)
  claim summary_at(saved[..size]) == summary_at(saved)
  claim has_header(saved[..size], header) == has_header(saved, header)
}
