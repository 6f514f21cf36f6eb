// An HTML template, and the text that its reader sees.
import ./dictionary { Dictionary }
import ./division { Cell, Survey }
import ./draft { Choice, Draft }
import ./markup { Part }
import ./merge_tags
import ./plain
import ./shelter

// A letter that the reader sees, which was typed as the parts from `first` to `last`. A run of
// white space is one space, or one line break if it has a tag that ends the text.
pub data Glyph { letter: Char, first: Size, last: Size }

pub type Template {
  pub readonly letters: List<Char>,
  pub readonly in_tag: List<Bool>,
  pub readonly parts: List<Part>,
  pub readonly glyphs: List<Glyph>,
}

pub fn Template.new(text: Str) -> Template {
  letters = text.char_list()
  in_tag = merge_tags.gaps(letters)
  parts = markup.parts(merge_tags.masked(letters, in_tag))
  glyphs = glyphs_of(parts.map(part => seen_as(part, letters)))
  Template { letters, in_tag, parts, glyphs }
}

// A merge tag is shown as it was typed, and not as its mask.
fn seen_as(part: Part, letters: [Char]) -> Char? {
  match part.kind {
    :letter(found) => {
      letter = if part.end == part.start + 1 { letters[part.start] } else { found }
      if markup.is_white(letter) { ' ' } else { letter }
    }
    :block => '\n'
    :comment | :inline_start | :inline_end => none
  }
}

// A name as it would be in the visible text.
pub fn with_single_spaces(name: Str) -> Text { name.words().map(word => Text(word)).join(" ") }

// `seen` says how each part is seen.
fn glyphs_of(seen: [Char?]) -> List<Glyph> {
  var glyphs = List<Glyph>()
  for index in 0..seen.size {
    letter = seen[index] else continue
    if letter is ' ' | '\n' and glyphs.last()?.letter is some(' ' | '\n') {
      edit run = glyphs[glyphs.size - 1]
      run.last = index
      if letter == '\n' { run.letter = letter }
    } else {
      glyphs.push(Glyph { letter, first: index, last: index })
    }
  }

  glyphs
}

pub fn Template.visible_text(self) -> Text { Text.from_chars(@glyphs.map(glyph => glyph.letter)) }

// Where a glyph begins and ends among the letters that were typed.
pub fn Template.start_of(self, at: Int) -> Size { @parts[@glyphs[at].first].start }
pub fn Template.end_of(self, at: Int) -> Size { @parts[@glyphs[at].last].end }

// Where the glyphs that were typed from `start` to `end` begin and end.
pub fn Template.glyphs_within(self, start: Int, end: Int) -> (Size, Size) {
  first = @glyphs.partition_point(glyph => @parts[glyph.last].end <= start)
  (first, @glyphs.partition_point(glyph => @parts[glyph.first].start < end))
}

// What the reader sees of the letters from `start` to `end`.
pub fn Template.visible_within(self, start: Int, end: Int) -> Text {
  if start == end { return "" }
  (first, past) = @glyphs_within(start, end)
  Text.from_chars(@glyphs[first..past].map(glyph => glyph.letter))
}

// A flag for each letter that was typed, which says that it's a mark, or in a mark's entity,
// outside any markup.
pub fn Template.old_marks(self) -> List<Bool> {
  var flags = List<Bool>()
  for part in @parts {
    flags.grow_by(
      part.end - part.start,
      seen_as(part, @letters) is some(letter) and plain.is_mark(letter),
    )
  }

  flags
}

// The part before which a gap's mark goes. That's the first after the earlier letter that isn't an
// end tag.
pub fn Template.mark_place(self, gap: Size) -> Size {
  var place = if gap == 0 { 0 } else { @glyphs[gap - 1].last + 1 }
  while @parts[place].kind == :inline_end { place += 1 }

  place
}

// The line on which markup opens that never closes.
pub fn Template.unclosed_line(self) -> Int? {
  part = try @parts.last()
  if part.is_closed { none } else { @letters[..part.start].count(letter => letter == '\n') + 1 }
}

// A cell for each glyph. `choices` is keyed by the gaps of the visible text.
pub fn Template.divide(
  self,
  choices: Map<Int, Choice>,
  names: [Text],
  dictionary: Dictionary,
) -> List<Cell> {
  division.divide_surveyed(Draft { text: @visible_text(), choices }, @survey(), names, dictionary)
}

fn Template.survey(self) -> Survey {
  count = @glyphs.size
  letters = List.filled_by(count, at => @searched_as(at))

  // Braces around inline markup weren't taken for a tag before that had been read.
  in_braces = shelter.tag_gaps(letters)
  in_tag = List.filled_by(count, at => in_braces[at] or @in_tag[@start_of(at)])
  in_link = @link_gaps(letters)
  Survey {
    in_verbatim: List.filled_by(count, at => in_tag[at] or in_link[at]),
    in_tag,
    in_exact_tag: List.filled(count, false),
    has_markup: List.filled_by(count, at => @parts_around(at).any(part => part.is_markup())),
  }
}

// A glyph as the search for links and braces has it. A merge tag is masked, and a line break that
// was typed still stops another from closing.
fn Template.searched_as(self, at: Int) -> Char {
  (start, end) = (@start_of(at), @end_of(at))
  letter = if @letters[start..end].has('\n') { '\n' } else { @glyphs[at].letter }
  merge_tags.mask(letter, @in_tag[start], @in_tag[end])
}

// A link ends at any tag, so each stretch between two tags is searched by itself.
fn Template.link_gaps(self, letters: [Char]) -> List<Bool> {
  var flags = List<Bool>()
  for end in 1..=letters.size {
    is_end = end == letters.size
      or @parts_around(end).any(part => part.kind is :inline_start | :inline_end)
    if is_end {
      flags.append(shelter.verbatim_gaps(letters[flags.size..end]))
    }
  }

  flags
}

// The parts of the two glyphs beside a gap, and those between them.
fn Template.parts_around(self, gap: Int) -> [Part] {
  @parts[@glyphs[max(gap - 1, 0)].first..=@glyphs[gap].last]
}
