// Finds the merge tags of an HTML template. They come first, so no markup has been read yet.
import ./shelter

// A tag is of the first of these kinds that closes.
table Kind  | opening: Str | closing: Str | spans_lines: Bool {
  field     | `{{`         | `}}`         | true
  statement | `{%`         | `%}`         | true
  script    | "%%["        | "]%%"        | true
  php       | "<?php"      | "?>"         | true
  php_echo  | "<?="        | "?>"         | true
  asp       | "<%"         | "%>"         | true
  percents  | "%%"         | "%%"         | false
  stars     | "*|"         | "|*"         | false
  brackets  | "[["         | "]]"         | false
}

// Which gaps are within a tag, from the one before the first letter to the one after the last.
pub fn gaps(letters: [Char]) -> List<Bool> {
  claim result.size == letters.size + 1 and not result[0] and not result[letters.size]

  var flags = List.filled(letters.size + 1, false), start = 0

  // How far each kind is known not to close, so that many openings don't each search the rest.
  var searched = List.filled(Kind.all.size, 0)
  while start < letters.size {
    if letters[start] is not '\{' | '%' | '*' | '[' | '<' {
      start += 1
    } else if exact_end(letters, start, edit searched) is some(end) {
      shelter.flag_within(edit flags, start, end)
      start = end
    } else {
      shelter.flag_within(edit flags, start, start + (braces_length(letters[start..]) else 0))
      start += 1
    }
  }

  flags
}

fn exact_end(letters: [Char], start: Int, edit searched: [Int]) -> Int? {
  claim if result is some(end) { start < end <= letters.size }

  for index, kind in Kind.all {
    if start < searched[index] or not shelter.begins(letters[start..], kind.opening) { continue }
    for at in start + kind.opening.size..letters.size {
      if letters[at] == '\n' and not kind.spans_lines { break }
      if shelter.begins(letters[at..], kind.closing) { return at + kind.closing.size }
      searched[index] = at
    }
  }

  none
}

// Any other {…} is a tag too, as in <td {if $a > 1}…>. But copy may have a stray brace, and that
// mustn't hide the markup between it and the next }.
fn braces_length(letters: [Char]) -> Int? {
  if letters is not ['\{', ..] { return none }
  rest = letters[1..]
  end = try rest.find_where(letter => letter is '\{' | '}' | '\n')
  inside = rest[..end]
  has_markup = inside.find('<') is some(at) and inside[at..].has('>')
  has_lone_quote = inside.count(letter => letter == '"') % 2 == 1
  if rest[end] != '}' or has_markup or has_lone_quote { none } else { end + 2 }
}

// The line on which the first {{…}} opens that has another {{ after its opening braces, as it does
// if its own closing was mistyped. `in_tag` flags the gaps within tags, which may be those of Text.
pub fn runaway_line(letters: [Char], in_tag: [Bool]) -> Int? {
  var start = 0
  for end in 1..=letters.size {
    if in_tag.get(end) == true { continue }
    if is_runaway(letters[start..end]) {
      return letters[..start].count(letter => letter == '\n') + 1
    }

    start = end
  }

  none
}

fn is_runaway(tag: [Char]) -> Bool {
  if tag is not ['\{', '\{', ..] { return false }
  inside = tag[(tag.find_where(letter => letter != '\{') else tag.size)..]
  Text.from_chars(inside).contains(`{{`)
}

// The letters with each tag blanked out as {___}, so that nothing in one is read as anything else.
pub fn masked(letters: [Char], in_tag: [Bool]) -> List<Char> {
  require in_tag.size == letters.size + 1

  List.filled_by(letters.size, at => mask(letters[at], in_tag[at], in_tag[at + 1]))
}

pub table mask(letter: Char, is_tag_before: Bool, is_tag_after: Bool) -> Char {
  _ | false | false => letter
  _ | false | true  => '\{'
  _ | true  | true  => '_'
  _ | true  | false => '}'
}
