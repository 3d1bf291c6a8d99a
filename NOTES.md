# Notes

## Open questions
- **May a log grow after it's indexed?** SPEC.md doesn't say. A log that's in use would never have
  a fresh index, so one that has only been added to is still served, as it was when it was indexed.
  Any other change that's noticed is refused.

## Rules that must always hold
1. The offsets are the ones that I'd get by examining the file one byte at a time, whatever the
   chunk size.
2. The offsets are strictly increasing, and each is zero or directly after a line ending.
3. CR LF is one ending, even across two chunks. A CR on its own ends a line only if I ask for that.
4. No line is left out: a last line without an ending is indexed, and an empty file has no lines.
5. When I ask for a range, I get exactly those lines' bytes, or an error.
6. Indexing never harms my log, and never leaves half an index.
