part of chunks

proof fn starts_join(text: [u8], from: Int, cut: Int, to: Int, lone_cr: Bool) {
  require from <= cut <= to
  claim starts_between(text, from, cut, lone_cr) + starts_between(text, cut, to, lone_cr)
    == starts_between(text, from, to, lone_cr)
}

proof fn window_has_same_starts(text: [u8], window: [u8], at: Int, to: Int, lone_cr: Bool) {
  require appears_at(text, window, at), 1 <= to <= window.size
  claim starts_between(window, 1, to, lone_cr).map(start => at + start)
    == starts_between(text, at + 1, at + to, lone_cr)
}
