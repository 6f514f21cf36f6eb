// Finds the stretches of copy that no break may go into. Each answer has a flag for each gap.

// The gaps within protected names, wherever those occur and however they overlap.
pub fn name_gaps(letters: [Char], names: [Text]) -> List<Bool> {
  claim result.size == letters.size
  claim every gap in 0..letters.size { result[gap] == is_in_a_name(letters, names, gap) }

  var flags = List.filled(letters.size, false)
  for name in names { flag_name(edit flags, letters, name.char_list()) }

  flags
}

pub spec fn is_in_a_name(letters: [Char], names: [Text], gap: Int) -> Bool {
  any name in names { is_in_name(letters, name.char_list(), gap) }
}

spec fn is_in_name(letters: [Char], name: [Char], gap: Int) -> Bool {
  any start in 0..letters.size { covers(letters, name, start, gap) }
}

spec fn covers(letters: [Char], name: [Char], start: Int, gap: Int) -> Bool {
  0 <= start < gap < start + name.size <= letters.size and letters[start..start + name.size] == name
}

fn flag_name(edit flags: [Bool], letters: [Char], name: [Char]) {
  require flags.size == letters.size
  claim every gap in 0..letters.size {
    flags[gap] == ((old flags)[gap] or is_in_name(letters, name, gap))
  }

  for start in 0..letters.size {
    invariant every gap in 0..letters.size {
      flags[gap]
        == ((old flags)[gap] or any earlier in 0..start { covers(letters, name, earlier, gap) })
    }

    if letters[start..].starts_with(name) { flag_within(edit flags, start, start + name.size) }
  }
}

fn flag_within(edit flags: [Bool], start: Int, end: Int) {
  claim every gap in 0..flags.size { flags[gap] == ((old flags)[gap] or start < gap < end) }

  for gap in start + 1..end { flags[gap] = true }
}

// The gaps within links, email addresses and merge tags, which an invisible letter would break.
pub fn verbatim_gaps(letters: [Char]) -> List<Bool> {
  claim result.size == letters.size

  var flags = List.filled(letters.size, false), start = 0
  while start < letters.size {
    rest = letters[start..]
    is_word_start = start == 0 or not is_address_letter(letters[start - 1])
    address = if is_word_start { address_length(rest) } else { none }
    length = link_length(rest) else (tag_length(rest) else (address else 1))
    flag_within(edit flags, start, start + length)
    start += length
  }

  flags
}

// A link's path may be in Thai, so only a space shows where it ends.
fn link_length(letters: [Char]) -> Int? {
  if not ["http://", "https://", "www."].any(opening => begins(letters, opening)) { return none }
  letters.find_where(letter => letter.is_space()) else letters.size
}

// The longer of two openings that begin alike comes first.
const tag_brackets: List<(Text, Text)> = [(`{{`, `}}`), (`{`, `}`), ("*|", "|*"), ("%%", "%%")]

// A merge tag has to close on the line where it opens.
fn tag_length(letters: [Char]) -> Int? {
  (opening, closing) = try tag_brackets.first_where(pair => begins(letters, pair.0))
  for at in opening.size..letters.size {
    if letters[at] == '\n' { break }
    if begins(letters[at..], closing) { return at + closing.size }
  }

  none
}

fn address_length(letters: [Char]) -> Int? {
  length = letters.find_where(letter => not is_address_letter(letter)) else letters.size
  at_sign = try letters[..length].find('@')
  if at_sign > 0 and letters[at_sign..length].has('.') { length } else { none }
}

fn is_address_letter(letter: Char) -> Bool {
  letter is 'a'..='z' | 'A'..='Z' | '0'..='9' | '@' | '.' | '_' | '-' | '+'
}

// `opening` is ASCII in lower case, and the letters may be in either case.
fn begins(letters: [Char], opening: Str) -> Bool {
  if letters.size < opening.size { return false }
  for at, byte in opening.bytes {
    if letters[at].lower_ascii() != Char(byte) { return false }
  }

  true
}
