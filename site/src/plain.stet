// Writes divided copy as plain text, with invisible marks between its letters.
import unicode
import ./division { Cell, Gap }
import ./shelter
import ./thai

pub const zero_width_space = '\u{200B}'
pub const word_joiner = '\u{2060}'
const emoji_joiner = '\u{200D}'

// A break point lets a line end. But a program with a Thai dictionary of its own will also break
// wherever that says, so it takes a joiner to stop it.
pub type Mark = break_point | joiner

pub fn Mark.letter(self) -> Char {
  if self == :break_point { zero_width_space } else { word_joiner }
}

pub fn is_mark(letter: Char) -> Bool { letter == zero_width_space or letter == word_joiner }

// The mark that goes before `cells[at]`. Without `locks_words`, a sure word gets no joiners.
pub fn mark_at(cells: [Cell], at: Size, locks_words: Bool) -> Mark? {
  require at < cells.size
  claim (result == :break_point) == (cells[at].gap is :split(_))

  match cells[at].gap {
    :split(_) => :break_point
    :join(basis) if locks_words or basis != :sure => :joiner
    :in_syllable if (locks_words or cells[at].is_unknown) and syllable_could_break(cells, at) =>
      :joiner
    :in_name if name_could_break(cells, at) => :joiner
    else => none
  }
}

// Once joiners have parted เปลี่ย from its น, a browser no longer knows it, and may break it too.
fn syllable_could_break(cells: [Cell], at: Size) -> Bool {
  at > 0 and thai.could_part(cells[at - 1].letter, cells[at].letter)
}

// A name may be in any script, so it gets a joiner wherever a line might break. But one within an
// emoji or before an accent would pull that apart.
fn name_could_break(cells: [Cell], at: Size) -> Bool {
  if at == 0 { return false }
  (last, next) = (cells[at - 1].letter, cells[at].letter)
  match (thai.kind_of(last), thai.kind_of(next)) {
    (:leading_vowel, _) | (_, :following_vowel | :mark | :suffix) => false
    (:alphanumeric, :alphanumeric) => false
    _ if last == '\n' or next == '\n' => false
    else => next != ' ' and last != emoji_joiner and unicode.grapheme_count("{last}{next}") == 2
  }
}

// The names that go without a joiner that they need, because it would be within a link or a tag.
pub fn names_in_links(cells: [Cell], names: [Text]) -> List<Text> {
  exposed = List.filled_by(cells.size, at => {
    cells[at].gap == :in_verbatim_name and name_could_break(cells, at)
  })

  if not exposed.has(true) { return [] }
  letters = cells.map(cell => cell.letter)
  names.filter(name => has_gap_among(letters, name, exposed))
}

fn has_gap_among(letters: [Char], name: Text, gaps: [Bool]) -> Bool {
  for gap, is_within in shelter.name_gaps(letters, [name]) {
    if is_within and gaps[gap] { return true }
  }

  false
}

pub fn write(cells: [Cell], locks_words: Bool) -> Text {
  spec original = cells.map(cell => cell.letter)
  spec written = result.char_list()
  claim written == prepared(cells, cells.size, locks_words)

  // Deleting the marks gives back the original, less any marks that it had already.
  claim without_marks(written) == without_marks(original)

  var letters = List<Char>()
  for at in 0..cells.size {
    invariant letters == prepared(cells, at, locks_words)
    invariant without_marks(letters) == without_marks(original[..at])

    if mark_at(cells, at, locks_words) is some(mark) { letters.push(mark.letter()) }
    letters.push(cells[at].letter)
  }

  Text.from_chars(letters)
}

// The first `count` letters of the original, in order, with at most one mark before each.
pub spec fn prepared(cells: [Cell], count: Int, locks_words: Bool) -> [Char] {
  decreases count

  if count <= 0 or count > cells.size { return [] }
  earlier = prepared(cells, count - 1, locks_words)
  letter = cells[count - 1].letter
  match mark_at(cells, count - 1, locks_words) {
    some(mark) => earlier + [mark.letter(), letter]
    none => earlier + [letter]
  }
}

pub fn inserted_marks(cells: [Cell], locks_words: Bool) -> List<Mark> {
  List.filled_by(cells.size, at => mark_at(cells, at, locks_words)).filter_map(mark => mark)
}

pub fn without_marks(letters: [Char]) -> List<Char> {
  letters.filter(letter => not is_mark(letter))
}
