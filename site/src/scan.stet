// The small steps that the searches for names, links, merge tags and markup share.

// `opening` is ASCII in lower case, and the letters may be in either case.
pub fn begins(letters: [Char], opening: Str) -> Bool {
  claim result
    == (opening.size <= letters.size
      and every at in 0..opening.size { letters[at].lower_ascii() == Char(opening.bytes[at]) })

  if letters.size < opening.size { return false }
  for at, byte in opening.bytes {
    if letters[at].lower_ascii() != Char(byte) { return false }
  }

  true
}

// Flags the gaps between the letters from `start` to `end`.
pub fn flag_within(edit flags: [Bool], start: Int, end: Int) {
  claim every gap in 0..flags.size { flags[gap] == ((old flags)[gap] or start < gap < end) }

  for gap in start + 1..end { flags[gap] = true }
}
