// An HTML template, and the text that its reader sees.
import ./dictionary { Dictionary }
import ./division { Cell, Survey }
import ./draft { Choice, Draft }
import ./links
import ./markup { Part }
import ./merge_tags
import ./name_search
import ./plain
import ./thai

// A letter that the reader sees, which was typed as the parts from `first` to `last`. A run of
// white space is one space, or one line break if it has an HTML tag that ends the text.
pub data Glyph { letter: Char, first: Size, last: Size }

pub type Template {
  pub readonly letters: List<Char>,
  pub readonly in_merge_tag: List<Bool>,
  pub readonly parts: List<Part>,
  pub readonly glyphs: List<Glyph>,
}
  claim markup.are_end_to_end(@parts, @letters.size) and are_glyphs_of(@glyphs, @parts)
  claim @in_merge_tag.size == @letters.size + 1
    and not @in_merge_tag[0]
    and not @in_merge_tag[@letters.size]

  // No markup begins or ends within a merge tag.
  claim every part in @parts {
    if part.is_markup() {
      not @in_merge_tag[part.start] and not @in_merge_tag[part.end]
    }
  }

// The glyphs are in order, and only markup lies between them.
spec fn are_glyphs_of(glyphs: [Glyph], parts: [Part]) -> Bool {
  (every glyph in glyphs {
    glyph.first <= glyph.last < parts.size and parts[glyph.first].kind != :inline_end
  })
    and (every later in 0..glyphs.size {
      every earlier in 0..later { glyphs[earlier].last < glyphs[later].first }
    })
    and every gap in 0..=glyphs.size {
      every index in part_after(glyphs, gap)..(glyphs.get(gap)?.first else parts.size) {
        parts[index].is_markup()
      }
    }
}

// The part that follows a gap's earlier letter.
pub spec fn part_after(glyphs: [Glyph], gap: Int) -> Int {
  if 0 < gap <= glyphs.size { glyphs[gap - 1].last + 1 } else { 0 }
}

pub fn Template.new(text: Str) -> Template {
  claim result.letters == text.char_list()
    and result.in_merge_tag == merge_tags.template_gaps(text.char_list())

  letters = text.char_list()
  in_merge_tag = merge_tags.template_gaps(letters)
  parts = markup.parts(merge_tags.masked(letters, in_merge_tag))
  glyphs = glyphs_of(parts, letters)
  Template { letters, in_merge_tag, parts, glyphs }
}

// A merge tag is shown as it was typed, and not as its mask.
fn seen_as(part: Part, letters: [Char]) -> Char? {
  match part.kind {
    :letter(found) => {
      letter = if part.end == part.start + 1 { letters[part.start] } else { found }
      if markup.is_white(letter) { ' ' } else { letter }
    }
    :block => '\n'
    :comment | :inline_start | :inline_end => none
  }
}

fn glyphs_of(parts: [Part], letters: [Char]) -> List<Glyph> {
  claim are_glyphs_of(result, parts)

  var glyphs = List<Glyph>()
  for index, part in parts {
    letter = seen_as(part, letters) else continue
    if letter is ' ' | '\n' and glyphs.last()?.letter is some(' ' | '\n') {
      edit run = glyphs[glyphs.size - 1]
      run.last = index
      if letter == '\n' { run.letter = letter }
    } else {
      glyphs.push(Glyph { letter, first: index, last: index })
    }
  }

  glyphs
}

pub fn Template.visible_text(self) -> Text { Text.from_chars(@glyphs.map(glyph => glyph.letter)) }

// Where a glyph begins and ends among the letters that were typed.
pub fn Template.start_of(self, at: Int) -> Size { @parts[@glyphs[at].first].start }
pub fn Template.end_of(self, at: Int) -> Size { @parts[@glyphs[at].last].end }

// Where the glyphs that were typed from `start` to `end` begin and end.
pub fn Template.glyphs_within(self, start: Int, end: Int) -> (Size, Size) {
  first = @glyphs.partition_point(glyph => @parts[glyph.last].end <= start)
  (first, @glyphs.partition_point(glyph => @parts[glyph.first].start < end))
}

// What the reader sees of the letters from `start` to `end`.
pub fn Template.visible_within(self, start: Int, end: Int) -> Text {
  if start == end { return "" }
  (first, past) = @glyphs_within(start, end)
  Text.from_chars(@glyphs[first..past].map(glyph => glyph.letter))
}

// A flag for each letter that was typed, which says that it's a mark, or in a mark's entity,
// outside any markup.
pub fn Template.old_marks(self) -> List<Bool> {
  var flags = List<Bool>()
  for part in @parts {
    flags.grow_by(
      part.end - part.start,
      seen_as(part, @letters) is some(letter) and plain.is_mark(letter),
    )
  }

  flags
}

// The part before which a gap's mark goes. That's the first after the earlier letter that isn't an
// end tag.
pub fn Template.mark_place(self, gap: Size) -> Size {
  require gap < @glyphs.size
  claim part_after(@glyphs, gap) <= result <= @glyphs[gap].first
    and @parts[result].kind != :inline_end
  claim every index in part_after(@glyphs, gap)..result { @parts[index].kind == :inline_end }

  var place = if gap == 0 { 0 } else { @glyphs[gap - 1].last + 1 }
  while @parts[place].kind == :inline_end { place += 1 }

  place
}

// The line on which markup opens that never closes.
pub fn Template.unclosed_line(self) -> Int? {
  part = try @parts.last()
  if part.is_closed { none } else { @letters[..part.start].count(letter => letter == '\n') + 1 }
}

// A cell for each glyph. `choices` is keyed by the gaps of the visible text.
pub fn Template.divide(
  self,
  choices: Map<Int, Choice>,
  names: [Text],
  dictionary: Dictionary,
) -> List<Cell> {
  spec letters = @glyphs.map(glyph => glyph.letter)
  claim result.map(cell => cell.letter) == letters and is_divided_as(self, result)

  // No break parts a vowel or a tone mark from its consonant, or falls within a name, whatever
  // markup lies between the letters and however they're typed.
  claim every at, cell in result {
    if cell.gap is :split(_) {
      thai.is_harmless(letters, at)
        and not name_search.is_in_a_name(letters, names, result.map(it => it.is_in_merge_tag), at)
    }
  }

  division.divide_surveyed(Draft { text: @visible_text(), choices }, @survey(), names, dictionary)
}

// Whether these cells know where a template's merge tags and markup are.
pub spec fn is_divided_as(template: Template, cells: [Cell]) -> Bool {
  cells.size == template.glyphs.size and every at, cell in cells {
    (if template.in_merge_tag[template.start_of(at)] {
      cell.gap is :in_verbatim | :in_verbatim_name
    }) and cell.has_markup == not is_bare(template, at)
  }
}

// Whether there's no markup in a gap, or in the glyph on either side.
spec fn is_bare(template: Template, gap: Int) -> Bool {
  0 <= gap < template.glyphs.size
    and every index in template.glyphs[max(gap - 1, 0)].first..=template.glyphs[gap].last {
      not template.parts[index].is_markup()
    }
}

fn Template.survey(self) -> Survey {
  claim result.in_merge_tag.size == @glyphs.size
  claim every at in 0..@glyphs.size { result.has_markup[at] == not is_bare(self, at) }
  claim every at in 0..@glyphs.size {
    if @in_merge_tag[@start_of(at)] { result.in_verbatim[at] }
  }

  count = @glyphs.size
  letters = List.filled_by(count, at => @searched_as(at))

  // Braces around inline markup weren't taken for a merge tag before that had been read.
  in_braces = merge_tags.text_gaps(letters)
  in_merge_tag = List.filled_by(count, at => in_braces[at] or @in_merge_tag[@start_of(at)])
  in_link = @link_gaps(letters)
  Survey {
    in_verbatim: List.filled_by(count, at => in_merge_tag[at] or in_link[at]),
    in_merge_tag,
    in_exact_merge_tag: List.filled(count, false),
    has_markup: List.filled_by(count, at => @parts_around(at).any(part => part.is_markup())),
  }
}

// A glyph as the search for links and braces has it. A merge tag is masked, and a line break that
// was typed still stops another from closing.
fn Template.searched_as(self, at: Int) -> Char {
  (start, end) = (@start_of(at), @end_of(at))
  letter = if @letters[start..end].has('\n') { '\n' } else { @glyphs[at].letter }
  merge_tags.mask(letter, @in_merge_tag[start], @in_merge_tag[end])
}

// A link ends at any HTML tag, so each stretch between two is searched by itself.
fn Template.link_gaps(self, letters: [Char]) -> List<Bool> {
  var flags = List<Bool>()
  for end in 1..=letters.size {
    is_end = end == letters.size
      or @parts_around(end).any(part => part.kind is :inline_start | :inline_end)
    if is_end { flags.append(links.verbatim_gaps(letters[flags.size..end])) }
  }

  flags
}

// The parts of the two glyphs beside a gap, and those between them.
fn Template.parts_around(self, gap: Int) -> [Part] {
  @parts[@glyphs[max(gap - 1, 0)].first..=@glyphs[gap].last]
}
