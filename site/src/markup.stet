// Cuts a template into its markup and its letters. Its merge tags have been masked by now.
import ./entity
import ./scan

pub type Kind =
  | letter(Char)  // It's typed as itself, or as an entity. A run of white space is one part.
  | comment
  | inline_start
  | inline_end
  | block  // Any other markup, which ends the text. A style or the like is one with its contents.

// The letters from `start` to `end`. One that isn't closed runs to the end of the template.
pub data Part { kind: Kind, start: Size, end: Size, is_closed: Bool }

pub fn Part.is_markup(self) -> Bool { @kind is not :letter(_) }

const inline_names: List<Text> = [
  "a", "b", "strong", "i", "em", "u", "s", "span", "font", "small", "sup", "sub", "del", "ins",
  "strike", "mark",
]

// What's inside these isn't visible text.
pub const raw_names: List<Text> = ["style", "script", "title", "textarea"]

pub fn is_white(letter: Char) -> Bool { letter is ' ' | '\t' | '\n' | '\r' | '\u{C}' }

pub fn parts(letters: [Char]) -> List<Part> {
  claim are_end_to_end(result, letters.size)

  // Markup begins just where it should, and goes on to a > or else to the end.
  claim every part in result { part.is_markup() == opens_markup(letters, part.start) }
  claim every part in result {
    if part.is_markup() { letters[part.end - 1] == '>' or part.end == letters.size }
  }

  var found = List<Part>(), start = 0
  while start < letters.size {
    (kind, closed_at) = part_at(letters, start)
    end = closed_at else letters.size
    found.push(Part { kind, start, end, is_closed: closed_at is not none })
    start = end
  }

  found
}

pub spec fn are_end_to_end(all: [Part], size: Int) -> Bool {
  (if all.size == 0 { 0 } else { all[all.size - 1].end }) == size and every index, part in all {
    part.start == (if index == 0 { 0 } else { all[index - 1].end })
      and part.start < part.end <= size
  }
}

spec fn opens_markup(letters: [Char], at: Int) -> Bool {
  letters.get(at) == '<' and letters.get(at + 1) is some('a'..='z' | 'A'..='Z' | '/' | '!' | '?')
}

// What begins at `start`, and where it ends.
fn part_at(letters: [Char], start: Size) -> (Kind, Int?) {
  claim (result.0 is not :letter(_)) == opens_markup(letters, start)
  claim if result.1 is some(end) {
    start < end <= letters.size and (result.0 is :letter(_) or letters[end - 1] == '>')
  }

  rest = letters[start..]
  if rest[0] == '<' {
    if rest is ['<', '!', '-', '-', ..] { return (:comment, comment_end(letters, start)) }

    // PHP that closes has been masked. Any other is code to the end, whatever > it has in it.
    if scan.begins(rest, "<?php") or scan.begins(rest, "<?=") { return (:block, none) }
    if rest is ['<', 'a'..='z' | 'A'..='Z' | '/' | '!' | '?', ..] {
      return html_tag_at(letters, start)
    }
  }

  if is_white(rest[0]) {
    length = rest.find_where(letter => not is_white(letter)) else rest.size
    return (:letter(' '), start + length)
  }

  if entity.read(rest) is some(found) { return (:letter(found.letter), start + found.length) }
  (:letter(rest[0]), start + 1)
}

// As in a browser, <!--> is a whole comment, and --!> closes one too.
fn comment_end(letters: [Char], start: Size) -> Int? {
  for at in start + 2..letters.size {
    if letters[at] != '-' { continue }
    if letters[at..] is ['-', '-', '>', ..] { return at + 3 }
    if at >= start + 4 and letters[at..] is ['-', '-', '!', '>', ..] { return at + 4 }
  }

  none
}

fn html_tag_at(letters: [Char], start: Size) -> (Kind, Int?) {
  end = html_tag_end(letters, start) else return (:block, none)
  is_end_tag = letters[start + 1] == '/'
  name = name_at(letters, if is_end_tag { start + 2 } else { start + 1 })
  if inline_names.has(name) {
    return (if is_end_tag { :inline_end } else { :inline_start }, end)
  }

  (:block, if raw_names.has(name) and not is_end_tag { raw_end(letters, end, name) } else { end })
}

// A tag's name, in lower case. A merge tag may follow it with no space.
pub fn name_at(letters: [Char], start: Int) -> Text {
  rest = letters[start..]
  Text.from_chars(rest[..(rest.find_where(ends_name) else rest.size)]).lower_ascii()
}

fn ends_name(letter: Char) -> Bool { is_white(letter) or letter is '/' | '>' | '\{' }

fn raw_end(letters: [Char], start: Size, name: Str) -> Int? {
  closing = "</{name}"
  for at in start..letters.size - closing.size {
    if letters[at] != '<' or not scan.begins(letters[at..], closing) { continue }
    if ends_name(letters[at + closing.size]) { return html_tag_end(letters, at) }
  }

  none
}

fn html_tag_end(letters: [Char], start: Size) -> Int? {
  var place = Place.between
  for at in start..letters.size {
    if letters[at] == '>' and place is not :in_double | :in_single { return at + 1 }
    place = place_after(place, if is_white(letters[at]) { ' ' } else { letters[at] })
  }

  none
}

// Where a letter is among a tag's attributes. A quote only counts where a value could begin.
type Place = between | before_value | after_merge_tag | unquoted | in_double | in_single

// A merge tag after = may be the value, or a condition that chooses a quoted one.
table place_after(place: Place, letter: Char) -> Place {
  :in_double                        | '"'                       => :between
  :in_double                        | _                         => :in_double
  :in_single                        | '\''                      => :between
  :in_single                        | _                         => :in_single
  :before_value or :after_merge_tag | '"'                       => :in_double
  :before_value or :after_merge_tag | '\''                      => :in_single
  :before_value or :between         | '\{'                      => :after_merge_tag
  :after_merge_tag                  | '\{' or '_' or '}' or ' ' => :after_merge_tag
  :between or :after_merge_tag      | '='                       => :before_value
  :between or :after_merge_tag      | _                         => :between
  :before_value                     | ' '                       => :before_value
  :unquoted                         | ' '                       => :between
  :before_value or :unquoted        | _                         => :unquoted
}
