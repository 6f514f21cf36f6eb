// Finds the stretches of copy that no break may go into. Each answer has a flag for each gap.
import ./thai

const no_break_space = '\u{A0}'

// The gaps within protected names, wherever those occur and however they overlap. But a name
// inside a merge tag belongs to the tag, and doesn't count.
pub fn name_gaps(letters: [Char], names: [Text], in_tag: [Bool]) -> List<Bool> {
  require in_tag.size == letters.size
  claim result.size == letters.size
  claim every gap in 0..letters.size { result[gap] == is_in_a_name(letters, names, in_tag, gap) }

  var flags = List.filled(letters.size, false)
  for name in names { flag_name(edit flags, letters, name.char_list(), in_tag) }

  flags
}

pub spec fn is_in_a_name(letters: [Char], names: [Text], in_tag: [Bool], gap: Int) -> Bool {
  any name in names { is_in_name(letters, name.char_list(), in_tag, gap) }
}

pub spec fn is_in_name(letters: [Char], name: [Char], in_tag: [Bool], gap: Int) -> Bool {
  any start in 0..letters.size { covers(letters, name, in_tag, start, gap) }
}

spec fn covers(letters: [Char], name: [Char], in_tag: [Bool], start: Int, gap: Int) -> Bool {
  start < gap < start + name.size
    and occurs_at(letters, name, start)
    and any outside in start + 1..start + name.size { in_tag.get(outside) == false }
}

spec fn occurs_at(letters: [Char], name: [Char], start: Int) -> Bool {
  0 <= start
    and start + name.size <= letters.size
    and every at, letter in name { are_alike(letters[start + at], letter) }
}

// A no-break space counts as a space, on either side.
spec fn are_alike(first: Char, second: Char) -> Bool {
  first == second or (u32(first) is 0x20 | 0xA0 and u32(second) is 0x20 | 0xA0)
}

// From any gap of a name, the name leads on to a gap that's in no tag.
pub proof fn names_leave_tags(letters: [Char], names: [Text], in_tag: [Bool], gap: Int) {
  require is_in_a_name(letters, names, in_tag, gap)
  claim any outside in 1..letters.size {
    in_tag.get(outside) == false and every between in min(gap, outside)..=max(gap, outside) {
      is_in_a_name(letters, names, in_tag, between)
    }
  }
}

fn flag_name(edit flags: [Bool], letters: [Char], name: [Char], in_tag: [Bool]) {
  require flags.size == letters.size == in_tag.size
  claim every gap in 0..letters.size {
    flags[gap] == ((old flags)[gap] or is_in_name(letters, name, in_tag, gap))
  }

  for start in 0..letters.size {
    // The gaps of each earlier occurrence have been flagged, and no others.
    invariant every gap in 0..letters.size {
      flags[gap]
        == ((old flags)[gap]
          or any earlier in 0..start { covers(letters, name, in_tag, earlier, gap) })
    }

    end = start + name.size
    counts = has_name_at(letters, name, start) and not are_flagged(in_tag, start, end)
    prove every gap in 0..letters.size {
      covers(letters, name, in_tag, start, gap) == (counts and start < gap < end)
    }

    if counts { flag_within(edit flags, start, end) }
  }
}

// Whether a name is inside a merge tag anywhere. One of a single letter has no gap to hold, and
// doesn't count.
pub fn occurs_in_tag(letters: [Char], name: [Char], in_tag: [Bool]) -> Bool {
  require in_tag.size == letters.size
  claim result
    == (name.size > 1 and any start in 0..letters.size {
      occurs_at(letters, name, start) and every gap in start + 1..start + name.size { in_tag[gap] }
    })

  if name.size < 2 { return false }
  for start in 0..=letters.size - name.size {
    if are_flagged(in_tag, start, start + name.size) and has_name_at(letters, name, start) {
      return true
    }
  }

  false
}

fn has_name_at(letters: [Char], name: [Char], start: Size) -> Bool {
  claim result == occurs_at(letters, name, start)

  if start + name.size > letters.size { return false }
  for at, letter in name {
    if as_matched(letters[start + at]) != as_matched(letter) { return false }
  }

  true
}

// When names are matched, a no-break space counts as a space.
pub fn as_matched(letter: Char) -> Char {
  if letter == no_break_space { ' ' } else { letter }
}

pub fn with_plain_spaces(text: Str) -> Text { text.replace("{no_break_space}", " ") }

fn are_flagged(flags: [Bool], start: Int, end: Int) -> Bool {
  for gap in start + 1..end {
    if not flags[gap] { return false }
  }

  true
}

pub fn flag_within(edit flags: [Bool], start: Int, end: Int) {
  claim every gap in 0..flags.size { flags[gap] == ((old flags)[gap] or start < gap < end) }

  for gap in start + 1..end { flags[gap] = true }
}

// The gaps within links, email addresses and merge tags, which an invisible letter would break.
pub fn verbatim_gaps(letters: [Char]) -> List<Bool> {
  claim result.size == letters.size

  claim every gap, is_in_tag in tag_gaps(letters) {
    if is_in_tag { result[gap] }
  }

  // Ordinary copy isn't taken for one, or it would go without its marks.
  claim every gap in 0..letters.size {
    if result[gap] { may_be_verbatim(letters, gap) }
  }

  var flags = tag_gaps(letters), start = 0
  while start < letters.size {
    rest = letters[start..]
    is_word_start = start == 0 or not is_address_letter(letters[start - 1])
    address = if is_word_start { address_length(rest) } else { none }
    length = link_length(rest, is_word_start) else (tag_length(rest) else (address else 1))
    flag_within(edit flags, start, start + length)
    start += length
  }

  flags
}

spec fn may_be_verbatim(letters: [Char], gap: Int) -> Bool {
  any start in 0..gap {
    start < letters.size and may_reach(letters[start..], gap - start)
  }
}

// Whether a link, a tag or an address that begins with these letters could take in `letters[at]`.
spec fn may_reach(letters: [Char], at: Int) -> Bool {
  0 <= at < letters.size
    and not letters[..=at].has('\n')
    and (not thai.is_thai(letters[at])
      or begins_like_tag(letters)
      or (opens_link(letters) and every end in 0..=at { not is_bare_link(letters, end) }))
}

// A single [ or % doesn't count, since offers are full of both.
spec fn begins_like_tag(letters: [Char]) -> Bool {
  letters is ['\{', ..] | ['*', '|', ..] | ['%', '%', ..] | ['[', '[', ..]
}

spec fn opens_link(letters: [Char]) -> Bool {
  begins(letters, "http://")
    or begins(letters, "https://")
    or begins(letters, "www.")
    or any dot in 1..letters.size {
      begins_part(letters, dot)
        and every at in 0..dot { letters[at] is '!'..='~' and letters[at] != '@' }
    }
}

// Whether a dot is at `at`, and then a Latin letter, as there is in a host.
spec fn begins_part(letters: [Char], at: Int) -> Bool {
  0 <= at < letters.size - 1 and letters[at] == '.' and letters[at + 1] is 'a'..='z' | 'A'..='Z'
}

// Whether a link such as www.shop.co.th has come to `end` with no path, and Thai follows it.
spec fn is_bare_link(letters: [Char], end: Int) -> Bool {
  scheme = if begins(letters, "https://") { 8 } else if begins(letters, "http://") { 7 } else { 0 }
  if not (scheme < end < letters.size and thai.is_thai(letters[end])) { return false }
  is_in_host = any dot in end..letters.size {
    begins_part(letters, dot) and every at in end..dot { thai.is_thai(letters[at]) }
  }

  if is_in_host { return false }
  host = if begins(letters[scheme..], "www.") { scheme + 4 } else { scheme }
  letters[end - 1] is 'a'..='z' | 'A'..='Z'
    and (any at in host..end { letters[at] == '.' })
    and every at in host..end { letters[at] is 'a'..='z' | 'A'..='Z' | '0'..='9' | '.' | '-' }
}

// A link with no path ends with its host. But a path may be in Thai, and so may a host that isn't
// finished in Latin letters, and then only a space shows where the link ends.
fn link_length(letters: [Char], is_word_start: Bool) -> Int? {
  claim if result is some(length) {
    every at in 0..length { may_reach(letters, at) }
  }

  opening = opening_length(letters) else 0
  if opening == 0 and not (is_word_start and begins_with_host(letters)) { return none }

  rest = letters[opening..]
  host = rest[..(rest.find_where(letter => not is_host_letter(letter)) else rest.size)]
  is_finished = opening == 0 or (host.has('.') and host.last() is not some('.' | '-'))
  if is_finished and not goes_on(rest[host.size..]) { return opening + host.size }

  length_to_space(letters)
}

// Whether what follows a host is a path, a tag, or more of the host in Thai, like ไทย.com.
fn goes_on(after: [Char]) -> Bool {
  if after is ['/' | '?' | '#', ..] or tag_length(after) is not none { return true }
  thai_length = after.find_where(letter => not thai.is_thai(letter)) else after.size
  thai_length > 0 and after[thai_length..] is ['.', 'a'..='z' | 'A'..='Z', ..]
}

// With no http or www, only its ending tells a host from the likes of Dr.Pong or sq.ft.
const host_endings: List<Text> = [
  "app", "asia", "be", "biz", "co", "com", "ee", "gl", "info", "io", "link", "ly", "me", "net",
  "org", "page", "shop", "store", "th",
]

fn begins_with_host(letters: [Char]) -> Bool {
  var length = letters.find_where(letter => not is_address_letter(letter)) else letters.size
  while length > 0 and letters[length - 1] == '.' { length -= 1 }

  host = letters[..length]
  dot = host.find_last_where(letter => letter == '.') else return false
  ending = host[dot + 1..]
  dot > 0
    and not host.has('@')
    and host_endings.any(known => known.size == ending.size and begins(ending, known))
}

// How much of a link comes before its host, such as the 12 letters of "https://www.".
fn opening_length(letters: [Char]) -> Int? {
  scheme = if begins(letters, "https://") { 8 } else if begins(letters, "http://") { 7 } else { 0 }
  if begins(letters[scheme..], "www.") { return scheme + 4 }
  if scheme > 0 { scheme } else { none }
}

// A space within a merge tag doesn't count, since it's gone once the tag has been filled in.
fn length_to_space(letters: [Char]) -> Int {
  claim 0 <= result <= letters.size and not letters[..result].has('\n')

  var length = 0
  while length < letters.size and not letters[length].is_space() {
    length += tag_length(letters[length..]) else 1
  }

  length
}

fn is_host_letter(letter: Char) -> Bool { is_address_letter(letter) or letter == ':' }

// An exact tag is one that's copied just as it was typed. Any other {…} is a merge tag too, but
// it's escaped in HTML, since ordinary copy may have braces.
const exact_brackets: List<(Text, Text)> = [
  (`{{`, `}}`),
  (`{%`, `%}`),
  ("*|", "|*"),
  ("%%", "%%"),
  ("[[", "]]"),
]

// The gaps within merge tags of any kind.
pub fn tag_gaps(letters: [Char]) -> List<Bool> {
  claim result.size == letters.size
  claim every gap, is_exact in exact_gaps(letters) {
    if is_exact { result[gap] }
  }

  // Ordinary copy isn't taken for one, or its names would go unprotected.
  claim every gap in 0..letters.size {
    if result[gap] {
      any start in 0..gap {
        begins_like_tag(letters[start..]) and not letters[start..=gap].has('\n')
      }
    }
  }

  var flags = exact_gaps(letters), start = 0
  while start < letters.size {
    length = tag_length(letters[start..]) else 1
    flag_within(edit flags, start, start + length)
    start += length
  }

  flags
}

// The gaps within exact tags. They're found first, so that a link or a stray { can't hide one.
pub fn exact_gaps(letters: [Char]) -> List<Bool> {
  claim result.size == letters.size

  // These are all of the tags, apart from any that would begin within an earlier one.
  claim every gap in 0..letters.size {
    result[gap]
      == any start in 0..gap { not result[start] and exact_tag_covers(letters, start, gap) }
  }

  var flags = List.filled(letters.size, false), start = 0
  while start < letters.size {
    invariant every gap in start..letters.size { not flags[gap] }
    invariant every gap in 0..letters.size {
      flags[gap] == any earlier in 0..min(gap, start) {
        not flags[earlier] and exact_tag_covers(letters, earlier, gap)
      }
    }

    length = exact_length(letters[start..]) else 1
    flag_within(edit flags, start, start + length)
    start += length
  }

  flags
}

spec fn exact_tag_covers(letters: [Char], start: Int, gap: Int) -> Bool {
  0 <= start < gap < letters.size
    and any length in gap - start + 1..=letters.size { is_exact_tag(letters[start..], length) }
}

// Whether the first `length` letters are a tag of the five kinds, which ends as soon as it can.
spec fn is_exact_tag(letters: [Char], length: Int) -> Bool {
  is_bracketed(letters, length)
    and not letters[..length].has('\n')
    and every shorter in 0..length { not is_bracketed(letters, shorter) }
}

spec fn is_bracketed(letters: [Char], length: Int) -> Bool {
  if not (4 <= length <= letters.size) { return false }
  match (letters[0], letters[1], letters[length - 2], letters[length - 1]) {
    ('\{', '\{', '}', '}') | ('\{', '%', '%', '}') | ('*', '|', '|', '*') => true
    ('%', '%', '%', '%') | ('[', '[', ']', ']') => true
    else => false
  }
}

fn tag_length(letters: [Char]) -> Int? {
  claim if result is some(length) {
    0 < length <= letters.size and begins_like_tag(letters) and not letters[..length].has('\n')
  }

  exact_length(letters) else enclosed_length(letters, `{`, `}`)
}

fn exact_length(letters: [Char]) -> Int? {
  claim every length: Int { (result == length) == is_exact_tag(letters, length) }

  (opening, closing) = try exact_brackets.first_where(pair => begins(letters, pair.0))
  enclosed_length(letters, opening, closing)
}

// A merge tag has to close on the line where it opens.
fn enclosed_length(letters: [Char], opening: Str, closing: Str) -> Int? {
  if not begins(letters, opening) { return none }
  for at in opening.size..letters.size {
    if letters[at] == '\n' { break }
    if begins(letters[at..], closing) { return at + closing.size }
  }

  none
}

fn address_length(letters: [Char]) -> Int? {
  length = letters.find_where(letter => not is_address_letter(letter)) else letters.size
  at_sign = try letters[..length].find('@')
  if at_sign > 0 and letters[at_sign..length].has('.') { length } else { none }
}

fn is_address_letter(letter: Char) -> Bool {
  letter is 'a'..='z' | 'A'..='Z' | '0'..='9' | '@' | '.' | '_' | '-' | '+'
}

// `opening` is ASCII in lower case, and the letters may be in either case.
pub fn begins(letters: [Char], opening: Str) -> Bool {
  claim result
    == (opening.size <= letters.size
      and every at in 0..opening.size { letters[at].lower_ascii() == Char(opening.bytes[at]) })

  if letters.size < opening.size { return false }
  for at, byte in opening.bytes {
    if letters[at].lower_ascii() != Char(byte) { return false }
  }

  true
}
