// Sets divided copy out as the paragraphs, words and ticks that the preview draws.
import unicode
import ./division { Basis, Cell }
import ./plain
import ./thai

// A bare name is one that gets no span, so the preview lets it wrap as the email would.
pub type Role = ordinary | unknown | name | bare_name | verbatim

// A gap that can be clicked. `mark` is the invisible letter that the prepared copy has there.
pub data Tick { gap: Int, is_break: Bool, basis: Basis, mark: Text, label: Text }

// Some letters that look alike, with their marks, and the tick that stands before them. A pair's
// space is a piece by itself, unless a name's span holds it.
pub data Piece { tick: Tick?, role: Role, is_pair_space: Bool, text: Text }

// A word or a name, or else the spaces and other text between two of those.
pub data Word { tick: Tick?, pieces: List<Piece>, original: Text, must_stay_whole: Bool }

pub data Options { locks_words: Bool = true, shows_every_gap: Bool = false }

// Its ticks count their gaps from `start`, so an edit in one paragraph leaves the words of the
// others as they were, and they needn't be drawn again.
pub data Paragraph { start: Int, words: List<Word> }

// Each paragraph ends with its line break, if it has one.
pub fn paragraphs(cells: [Cell], options: Options) -> List<Paragraph> {
  var found = List<Paragraph>(), start = 0
  for at, cell in cells {
    if cell.letter != '\n' and at + 1 < cells.size { continue }
    found.push(Paragraph { start, words: words(cells[start..=at], options) })
    start = at + 1
  }

  found
}

// Whether it has only spaces of any kind and invisible letters, as a template's spacers do.
pub fn Paragraph.is_blank(self) -> Bool {
  @words.all(
    word => word.original.chars.all(
      letter => letter.is_space() or unicode.is_default_ignorable(letter)
    )
  )
}

pub fn words(cells: [Cell], options: Options) -> List<Word> {
  pair_spaces = division.pair_spaces(cells)
  var found = List<Word>()
  for at, role in roles_of(cells) {
    mark = if at == 0 { "" } else { mark_text(cells, at, options) }
    var tick = if at == 0 { none } else { tick_at(cells, at, mark, options) }
    mark_in_piece = if tick is none { mark } else { "" }
    if at == 0 or begins_word(cells, at, role, found[found.size - 1]) {
      found.push(Word { tick: tick.take(), pieces: [], original: "", must_stay_whole: false })
    }

    is_pair_space = pair_spaces[at] and role != :name
    found[found.size - 1].add(cells[at].letter, role, is_pair_space, tick, mark_in_piece)
  }

  found
}

// The gap of each tick, in order, counted from the start of the whole copy.
pub fn gaps_in(all: [Paragraph]) -> List<Int> {
  var gaps = List<Int>()
  for paragraph in all {
    for word in paragraph.words {
      if word.tick is some(tick) { gaps.push(paragraph.start + tick.gap) }
      for piece in word.pieces {
        if piece.tick is some(tick) { gaps.push(paragraph.start + tick.gap) }
      }
    }
  }

  gaps
}

// The links that have Thai in them. It may be copy that runs on from the link, but it gets no marks
// and its words aren't measured.
pub fn links_with_thai(cells: [Cell]) -> List<Text> {
  roles = roles_of(cells)
  var found = List<Text>(), start = 0
  for end in 1..=cells.size {
    if cells.get(end)?.gap == :in_verbatim { continue }
    stretch = cells[start..end]
    is_link = roles[start] == :verbatim and not stretch[1].is_in_merge_tag
    if is_link and stretch.any(cell => thai.is_thai(cell.letter)) {
      found.push(division.text_of(stretch))
    }

    start = end
  }

  found
}

fn Word.add(edit self, letter: Char, role: Role, is_pair_space: Bool, take tick: Tick?, mark: Str) {
  is_alike =
    @pieces.last() is some(last) and last.role == role and last.is_pair_space == is_pair_space
  if tick is not none or not is_alike {
    @pieces.push(Piece { tick, role, is_pair_space, text: "" })
  }

  @pieces[@pieces.size - 1].text.add("{mark}{letter}")
  @original.push_char(letter)
  if should_stay_whole(letter, role) { @must_stay_whole = true }
}

fn should_stay_whole(letter: Char, role: Role) -> Bool {
  role is :name | :bare_name or (role != :verbatim and thai.is_thai(letter))
}

fn begins_word(cells: [Cell], at: Int, role: Role, current: Word) -> Bool {
  not division.is_within_word(cells, at)
    and (current.must_stay_whole or should_stay_whole(cells[at].letter, role))
}

fn roles_of(cells: [Cell]) -> List<Role> {
  held = division.held_gaps(cells)
  parted = division.parted_gaps(cells)
  List.filled_by(cells.size, at => {
    if held[at] or held[at + 1] {
      return if parted[at] or parted[at + 1] { Role.bare_name } else { Role.name }
    }

    if cells[at].gap == :in_verbatim or cells.get(at + 1)?.gap == :in_verbatim { return :verbatim }
    if cells[at].is_unknown { :unknown } else { :ordinary }
  })
}

fn mark_text(cells: [Cell], at: Size, options: Options) -> Text {
  if plain.mark_at(cells, at, options.locks_words) is some(mark) { "{mark.letter()}" } else { "" }
}

fn tick_at(cells: [Cell], gap: Int, mark: Str, options: Options) -> Tick? {
  basis = try cells[gap].gap.basis()
  is_break = cells[gap].gap is :split(_)
  if basis == :sure and not is_break and not options.shows_every_gap { return none }

  (left, right) = (side(cells, gap, -1), side(cells, gap, 1))
  label = if is_break { "Join {left} and {right}" } else { "Split {left} from {right}" }
  Tick { gap, is_break, basis, mark, label }
}

// A label quotes no more than this on each side, however long the word is.
const longest_quote = 24

// The part of a word that lies on one side of a gap. `step` is -1 for the left and 1 for the right.
fn side(cells: [Cell], gap: Int, step: Int) -> Text {
  var edge = gap + step
  while (edge - gap).abs() < longest_quote and division.is_within_word(cells, edge) { edge += step }

  division.text_of(cells[min(gap, edge)..max(gap, edge)])
}
