// Reads an entity in a template as the one letter that it counts as.
import html
import unicode

// This stands for an entity that counts as a symbol, but isn't one.
const some_symbol = '◊'

const beyond_unicode = 0x110000

pub data Entity { letter: Char, length: Int }

// The entity that these letters begin with.
pub fn read(letters: [Char]) -> Entity? {
  claim if result is some(found) { 0 < found.length <= letters.size }

  match letters {
    ['&', '#', 'x' | 'X', ..] => numeric(letters, 3, 16)
    ['&', '#', ..] => numeric(letters, 2, 10)
    ['&', 'a'..='z' | 'A'..='Z', ..] => named(letters)
    else => none
  }
}

// A mail program reads one of these even if its semicolon is missing.
fn numeric(letters: [Char], start: Int, radix: Int) -> Entity? {
  var end = start, code = 0
  while end < letters.size and letters[end].to_digit(radix) is some(digit) {
    code = min(code * radix + digit, beyond_unicode)
    end += 1
  }

  if end == start { return none }
  Entity { letter: letter_for(code), length: if letters.get(end) == ';' { end + 1 } else { end } }
}

// HTML takes the codes from 128 to 159 for the dashes and quotes of Windows.
fn letter_for(code: Int) -> Char {
  html.unescape("&#{code};").char_list().first() else some_symbol
}

fn named(letters: [Char]) -> Entity? {
  rest = letters[1..]
  size = try rest.find_where(letter => letter is not 'a'..='z' | 'A'..='Z' | '0'..='9')
  if rest[size] != ';' { return none }
  Entity { letter: letter_named(Text.from_chars(rest[..size])), length: size + 2 }
}

table letter_named(name: Str) -> Char {
  "amp"                        => '&'
  "lt"                         => '<'
  "gt"                         => '>'
  "quot"                       => '"'
  "apos"                       => '\''
  "nbsp" or "NonBreakingSpace" => '\u{A0}'
  other                        => symbol_named(other)
}

// One in ASCII could be taken for part of a link or a merge tag.
fn symbol_named(name: Str) -> Char {
  [letter] = (html.entity(name) else "").char_list() else return some_symbol
  if letter > '~' and unicode.is_punctuation_or_symbol(letter) { letter } else { some_symbol }
}
