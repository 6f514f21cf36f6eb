// Finds the links and the email addresses that are written out in the copy.
import ./merge_tags
import ./scan { begins, flag_within }
import ./thai

// The gaps within links, email addresses and merge tags, which an invisible letter would break.
pub fn verbatim_gaps(letters: [Char]) -> List<Bool> {
  claim result.size == letters.size

  claim every gap, is_in_merge_tag in merge_tags.text_gaps(letters) {
    if is_in_merge_tag { result[gap] }
  }

  // Ordinary copy isn't taken for one, or it would go without its marks.
  claim every gap in 0..letters.size {
    if result[gap] { may_be_verbatim(letters, gap) }
  }

  var flags = merge_tags.text_gaps(letters), start = 0
  while start < letters.size {
    rest = letters[start..]
    is_word_start = start == 0 or not is_address_letter(letters[start - 1])
    address = if is_word_start { address_length(rest) } else { none }
    length =
      link_length(rest, is_word_start) else (merge_tags.length_in_text(rest) else (address else 1))
    flag_within(edit flags, start, start + length)
    start += length
  }

  flags
}

spec fn may_be_verbatim(letters: [Char], gap: Int) -> Bool {
  any start in 0..gap {
    start < letters.size and may_reach(letters[start..], gap - start)
  }
}

// Whether a link, a merge tag or an address that begins with these could take in `letters[at]`.
spec fn may_reach(letters: [Char], at: Int) -> Bool {
  0 <= at < letters.size
    and not letters[..=at].has('\n')
    and (not thai.is_thai(letters[at])
      or merge_tags.may_open(letters)
      or (opens_link(letters) and every end in 0..=at { not is_bare_link(letters, end) }))
}

spec fn opens_link(letters: [Char]) -> Bool {
  begins(letters, "http://")
    or begins(letters, "https://")
    or begins(letters, "www.")
    or any dot in 1..letters.size {
      begins_part(letters, dot)
        and every at in 0..dot { letters[at] is '!'..='~' and letters[at] != '@' }
    }
}

// Whether a dot is at `at`, and then a Latin letter, as there is in a host.
spec fn begins_part(letters: [Char], at: Int) -> Bool {
  0 <= at < letters.size - 1 and letters[at] == '.' and letters[at + 1] is 'a'..='z' | 'A'..='Z'
}

// Whether a link such as www.shop.co.th has come to `end` with no path, and Thai follows it.
spec fn is_bare_link(letters: [Char], end: Int) -> Bool {
  scheme = if begins(letters, "https://") { 8 } else if begins(letters, "http://") { 7 } else { 0 }
  if not (scheme < end < letters.size and thai.is_thai(letters[end])) { return false }
  is_in_host = any dot in end..letters.size {
    begins_part(letters, dot) and every at in end..dot { thai.is_thai(letters[at]) }
  }

  if is_in_host { return false }
  host = if begins(letters[scheme..], "www.") { scheme + 4 } else { scheme }
  letters[end - 1] is 'a'..='z' | 'A'..='Z'
    and (any at in host..end { letters[at] == '.' })
    and every at in host..end { letters[at] is 'a'..='z' | 'A'..='Z' | '0'..='9' | '.' | '-' }
}

// A link with no path ends with its host. But a path may be in Thai, and so may a host that isn't
// finished in Latin letters, and then only a space shows where the link ends.
fn link_length(letters: [Char], is_word_start: Bool) -> Int? {
  claim if result is some(length) {
    every at in 0..length { may_reach(letters, at) }
  }

  opening = opening_length(letters) else 0
  if opening == 0 and not (is_word_start and begins_with_host(letters)) { return none }

  rest = letters[opening..]
  host = rest[..(rest.find_where(letter => not is_host_letter(letter)) else rest.size)]
  is_finished = opening == 0 or (host.has('.') and host.last() is not some('.' | '-'))
  if is_finished and not goes_on(rest[host.size..]) { return opening + host.size }

  length_to_space(letters)
}

// Whether what follows a host is a path, a merge tag, or more of the host in Thai, like ไทย.com.
fn goes_on(after: [Char]) -> Bool {
  if after is ['/' | '?' | '#', ..] or merge_tags.length_in_text(after) is not none { return true }
  thai_length = after.find_where(letter => not thai.is_thai(letter)) else after.size
  thai_length > 0 and after[thai_length..] is ['.', 'a'..='z' | 'A'..='Z', ..]
}

// With no http or www, only its ending tells a host from the likes of Dr.Pong or sq.ft.
const host_endings: List<Text> = [
  "app", "asia", "be", "biz", "co", "com", "ee", "gl", "info", "io", "link", "ly", "me", "net",
  "org", "page", "shop", "store", "th",
]

fn begins_with_host(letters: [Char]) -> Bool {
  var length = letters.find_where(letter => not is_address_letter(letter)) else letters.size
  while length > 0 and letters[length - 1] == '.' { length -= 1 }

  host = letters[..length]
  dot = host.find_last_where(letter => letter == '.') else return false
  ending = host[dot + 1..]
  dot > 0
    and not host.has('@')
    and host_endings.any(known => known.size == ending.size and begins(ending, known))
}

// How much of a link comes before its host, such as the 12 letters of "https://www.".
fn opening_length(letters: [Char]) -> Int? {
  scheme = if begins(letters, "https://") { 8 } else if begins(letters, "http://") { 7 } else { 0 }
  if begins(letters[scheme..], "www.") { return scheme + 4 }
  if scheme > 0 { scheme } else { none }
}

// A space within a merge tag doesn't count, since it's gone once the tag has been filled in.
fn length_to_space(letters: [Char]) -> Int {
  claim 0 <= result <= letters.size and not letters[..result].has('\n')

  var length = 0
  while length < letters.size and not letters[length].is_space() {
    length += merge_tags.length_in_text(letters[length..]) else 1
  }

  length
}

fn is_host_letter(letter: Char) -> Bool { is_address_letter(letter) or letter == ':' }

fn address_length(letters: [Char]) -> Int? {
  length = letters.find_where(letter => not is_address_letter(letter)) else letters.size
  at_sign = try letters[..length].find('@')
  if at_sign > 0 and letters[at_sign..length].has('.') { length } else { none }
}

fn is_address_letter(letter: Char) -> Bool {
  letter is 'a'..='z' | 'A'..='Z' | '0'..='9' | '@' | '.' | '_' | '-' | '+'
}
