// Finds merge tags such as {{name}}, in Text and in a template. "Tag" always means one of those
// here.
import ./scan { begins, flag_within }

// A template has every kind. Text has only some, and each of those has to close on its line.
table Kind  | opening: Str | closing: Str | is_in_text: Bool | spans_lines_in_template: Bool {
  field     | `{{`         | `}}`         | true             | true
  statement | `{%`         | `%}`         | true             | true
  script    | "%%["        | "]%%"        | false            | true
  php       | "<?php"      | "?>"         | false            | true
  php_echo  | "<?="        | "?>"         | false            | true
  asp       | "<%"         | "%>"         | false            | true
  percents  | "%%"         | "%%"         | true             | false
  stars     | "*|"         | "|*"         | true             | false
  brackets  | "[["         | "]]"         | true             | false
}

// In Text.

// An exact tag is one of these kinds, and is copied just as it was typed. Any other {…} is escaped
// in HTML, since ordinary copy may have braces.
const exact_kinds = Kind.all.filter(kind => kind.is_in_text)

// The gaps within tags of any kind. Any {…} is a tag, though it isn't an exact one.
pub fn text_gaps(letters: [Char]) -> List<Bool> {
  claim result.size == letters.size
  claim every gap, is_exact in exact_gaps(letters) {
    if is_exact { result[gap] }
  }

  // Ordinary copy isn't taken for one, or its names would go unprotected.
  claim every gap in 0..letters.size {
    if result[gap] {
      any start in 0..gap {
        may_open(letters[start..]) and not letters[start..=gap].has('\n')
      }
    }
  }

  var flags = exact_gaps(letters), start = 0
  while start < letters.size {
    length = length_in_text(letters[start..]) else 1
    flag_within(edit flags, start, start + length)
    start += length
  }

  flags
}

// The gaps within exact tags. They're found first, so that a link or a stray { can't hide one.
pub fn exact_gaps(letters: [Char]) -> List<Bool> {
  claim result.size == letters.size

  // These are all of the tags, apart from any that would begin within an earlier one.
  claim every gap in 0..letters.size {
    result[gap]
      == any start in 0..gap { not result[start] and exact_tag_covers(letters, start, gap) }
  }

  var flags = List.filled(letters.size, false), start = 0
  while start < letters.size {
    invariant every gap in start..letters.size { not flags[gap] }
    invariant every gap in 0..letters.size {
      flags[gap] == any earlier in 0..min(gap, start) {
        not flags[earlier] and exact_tag_covers(letters, earlier, gap)
      }
    }

    length = exact_length(letters[start..]) else 1
    flag_within(edit flags, start, start + length)
    start += length
  }

  flags
}

spec fn exact_tag_covers(letters: [Char], start: Int, gap: Int) -> Bool {
  0 <= start < gap < letters.size
    and any length in gap - start + 1..=letters.size { is_exact_tag(letters[start..], length) }
}

// Whether the first `length` letters are a tag of the five kinds, which ends as soon as it can.
spec fn is_exact_tag(letters: [Char], length: Int) -> Bool {
  is_bracketed(letters, length)
    and not letters[..length].has('\n')
    and every shorter in 0..length { not is_bracketed(letters, shorter) }
}

spec fn is_bracketed(letters: [Char], length: Int) -> Bool {
  if not (4 <= length <= letters.size) { return false }
  match (letters[0], letters[1], letters[length - 2], letters[length - 1]) {
    ('\{', '\{', '}', '}') | ('\{', '%', '%', '}') | ('*', '|', '|', '*') => true
    ('%', '%', '%', '%') | ('[', '[', ']', ']') => true
    else => false
  }
}

// How many letters the tag has that these begin with.
pub fn length_in_text(letters: [Char]) -> Int? {
  claim if result is some(length) {
    0 < length <= letters.size and may_open(letters) and not letters[..length].has('\n')
  }

  exact_length(letters) else enclosed_length(letters, `{`, `}`)
}

fn exact_length(letters: [Char]) -> Int? {
  claim every length: Int { (result == length) == is_exact_tag(letters, length) }

  kind = try exact_kinds.first_where(it => begins(letters, it.opening))
  enclosed_length(letters, kind.opening, kind.closing)
}

// A tag has to close on the line where it opens.
fn enclosed_length(letters: [Char], opening: Str, closing: Str) -> Int? {
  if not begins(letters, opening) { return none }
  for at in opening.size..letters.size {
    if letters[at] == '\n' { break }
    if begins(letters[at..], closing) { return at + closing.size }
  }

  none
}

// Whether these letters begin as a tag does. A single [ or % doesn't count, since offers are full
// of both.
pub spec fn may_open(letters: [Char]) -> Bool {
  letters is ['\{', ..] | ['*', '|', ..] | ['%', '%', ..] | ['[', '[', ..]
}

// In a template, where the tags are found before any markup has been read.

// Which gaps are within a tag, from the one before the first letter to the one after the last.
pub fn template_gaps(letters: [Char]) -> List<Bool> {
  claim result.size == letters.size + 1 and not result[0] and not result[letters.size]

  var flags = List.filled(letters.size + 1, false), start = 0

  // How far each kind is known not to close, so that many openings don't each search the rest.
  var searched = List.filled(Kind.all.size, 0)
  while start < letters.size {
    if letters[start] is not '\{' | '%' | '*' | '[' | '<' {
      start += 1
    } else if end_in_template(letters, start, edit searched) is some(end) {
      flag_within(edit flags, start, end)
      start = end
    } else {
      flag_within(edit flags, start, start + (braces_length(letters[start..]) else 0))
      start += 1
    }
  }

  flags
}

// A tag is of the first kind in the table that closes.
fn end_in_template(letters: [Char], start: Int, edit searched: [Int]) -> Int? {
  claim if result is some(end) { start < end <= letters.size }

  for index, kind in Kind.all {
    if start < searched[index] or not begins(letters[start..], kind.opening) { continue }
    for at in start + kind.opening.size..letters.size {
      if letters[at] == '\n' and not kind.spans_lines_in_template { break }
      if begins(letters[at..], kind.closing) { return at + kind.closing.size }
      searched[index] = at
    }
  }

  none
}

// Any other {…} is a tag too, as in <td {if $a > 1}…>. But copy may have a stray brace, and that
// mustn't hide the markup between it and the next }.
fn braces_length(letters: [Char]) -> Int? {
  if letters is not ['\{', ..] { return none }
  rest = letters[1..]
  end = try rest.find_where(letter => letter is '\{' | '}' | '\n')
  inside = rest[..end]
  has_markup = inside.find('<') is some(at) and inside[at..].has('>')
  has_lone_quote = inside.count(letter => letter == '"') % 2 == 1
  if rest[end] != '}' or has_markup or has_lone_quote { none } else { end + 2 }
}

// The letters with each tag blanked out as {___}, so that nothing in one is read as anything else.
pub fn masked(letters: [Char], in_tag: [Bool]) -> List<Char> {
  require in_tag.size == letters.size + 1

  List.filled_by(letters.size, at => mask(letters[at], in_tag[at], in_tag[at + 1]))
}

pub table mask(letter: Char, is_tag_before: Bool, is_tag_after: Bool) -> Char {
  _ | false | false => letter
  _ | false | true  => '\{'
  _ | true  | true  => '_'
  _ | true  | false => '}'
}

// In either.

// The line on which the first {{…}} opens that has another {{ after its opening braces, as it does
// if its own closing was mistyped. `in_tag` flags the gaps within tags.
pub fn runaway_line(letters: [Char], in_tag: [Bool]) -> Int? {
  var start = 0
  for end in 1..=letters.size {
    if in_tag.get(end) == true { continue }
    if is_runaway(letters[start..end]) {
      return letters[..start].count(letter => letter == '\n') + 1
    }

    start = end
  }

  none
}

fn is_runaway(tag: [Char]) -> Bool {
  if tag is not ['\{', '\{', ..] { return false }
  inside = tag[(tag.find_where(letter => letter != '\{') else tag.size)..]
  Text.from_chars(inside).contains(`{{`)
}
