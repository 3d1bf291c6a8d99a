// What can be wrong with the file that's given as INDEX.

// Why an index can't be used. Indexing the log again cures each of these, so printing advises that,
// and an update does it.
pub table Unusable      | message: Str {
  damaged               | "it's damaged"
  stale                 | "it doesn't match the log"
  built_without_lone_cr | "it was built without --lone-cr"
}

// The file isn't an index at all. No run gets past this, since it may be a file that the user
// needs.
pub table WrongFile | message: Str {
  is_the_log        | "the index can't be the log itself"
  would_overwrite   | "it exists and isn't a line index, so it was left alone"
  not_an_index      | "it isn't a line index"
}
