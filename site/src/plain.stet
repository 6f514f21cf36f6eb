// Writes divided copy as plain text, with invisible marks between its letters.
import unicode
import ./dictionary { Dictionary }
import ./division { Cell, Gap, Survey }
import ./draft { Draft }
import ./pairs
import ./thai

pub const zero_width_space = '\u{200B}'
pub const word_joiner = '\u{2060}'
const emoji_joiner = '\u{200D}'

// A break point lets a line end. But a program with a Thai dictionary of its own will also break
// wherever that says, so it takes a joiner to stop it.
pub type Mark = break_point | joiner

pub fn Mark.letter(self) -> Char {
  claim u32(result) == (if self == :break_point { 0x200B } else { 0x2060 })

  if self == :break_point { zero_width_space } else { word_joiner }
}

pub fn is_mark(letter: Char) -> Bool {
  claim result == (u32(letter) is 0x200B | 0x2060)

  letter == zero_width_space or letter == word_joiner
}

// The mark that goes before `cells[at]`. Without `locks_words`, a sure word gets no joiners.
pub fn mark_at(cells: [Cell], at: Size, locks_words: Bool) -> Mark? {
  require at < cells.size
  claim (result == :break_point) == (cells[at].gap is :split(_))

  // A name gets its joiners whether or not the lock is on, and so does a join that isn't sure.
  claim if cells[at].gap == :in_name { (result == :joiner) == needs_joiner(cells, at) }
  claim if cells[at].gap is :join(basis) { (result == :joiner) == (locks_words or basis != :sure) }

  // So does a number and its unit.
  claim if cells[at].gap == :in_pair { result == :joiner }

  // The lock also covers a syllable's own consonants.
  claim if locks_words and cells[at].gap == :in_syllable and at > 0 {
    (result == :joiner) == thai.could_part(cells[at - 1].letter, cells[at].letter)
  }

  // A link, an address or a merge tag gets no mark of either kind.
  claim if cells[at].gap is :in_verbatim | :in_verbatim_name | :outside { result is none }

  match cells[at].gap {
    :split(_) => :break_point
    :join(basis) if locks_words or basis != :sure => :joiner
    :in_syllable if (locks_words or cells[at].is_unknown) and syllable_could_break(cells, at) =>
      :joiner
    :in_name if name_could_break(cells, at) => :joiner
    :in_pair => :joiner
    else => none
  }
}

// Once joiners have parted เปลี่ย from its น, a browser no longer knows it, and may break it too.
fn syllable_could_break(cells: [Cell], at: Size) -> Bool {
  at > 0 and thai.could_part(cells[at - 1].letter, cells[at].letter)
}

// A name may be in any script, so it gets a joiner wherever a line might break. But one within an
// emoji or before an accent would pull that apart.
pub fn name_could_break(cells: [Cell], at: Size) -> Bool {
  require at < cells.size
  claim result == needs_joiner(cells, at)

  if at == 0 { return false }
  (last, next) = (cells[at - 1].letter, cells[at].letter)
  if thai.could_part(last, next) { return true }
  match (thai.kind_of(last), thai.kind_of(next)) {
    (:leading_vowel, _) | (_, :following_vowel | :mark | :suffix) => false
    (:alphanumeric, :alphanumeric) => false
    _ if last == '\n' or next == '\n' => false
    else => next != ' ' and last != emoji_joiner and are_drawn_apart(last, next)
  }
}

fn are_drawn_apart(last: Char, next: Char) -> Bool { unicode.grapheme_count("{last}{next}") == 2 }

// Each gap of a name needs a joiner, unless no line would break there or a joiner couldn't help.
pub spec fn needs_joiner(cells: [Cell], at: Int) -> Bool {
  if not (0 < at < cells.size) { return false }
  (last, next) = (cells[at - 1].letter, cells[at].letter)
  if thai.needs_letter_after(last) or thai.needs_letter_before(next) or next is 'ๆ' | 'ฯ' {
    return false
  }

  if thai.kind_of(last) != :other and thai.kind_of(next) != :other {
    return thai.is_thai(last) or thai.is_thai(next)
  }

  last is not '\n' | '\u{200D}' and next is not '\n' | ' ' and are_drawn_apart(last, next)
}

// From the draft to the marks, for Text or a template: a number and its unit have a joiner between
// them, unless they're within a link or a merge tag, or were split by hand.
pub proof fn pairs_are_joined(
  draft: Draft,
  survey: Survey,
  names: [Text],
  dictionary: Dictionary,
  locks_words: Bool,
) {
  require survey.in_merge_tag.size == draft.text.char_list().size

  spec cells = division.divide_surveyed(draft, survey, names, dictionary)
  claim every at in 0..cells.size {
    if pairs.is_pair_gap(draft.text.char_list(), at)
        and not survey.in_verbatim[at]
        and draft.choices.get(at) != :split {
      mark_at(cells, at, locks_words) == :joiner
    }
  }
}

pub fn write(cells: [Cell], locks_words: Bool) -> Text {
  spec original = cells.map(cell => cell.letter)
  spec written = result.char_list()
  claim written == prepared(cells, cells.size, locks_words)

  // Deleting the marks gives back the original, less any marks that it had already.
  claim without_marks(written) == without_marks(original)

  var letters = List<Char>()
  for at in 0..cells.size {
    invariant letters == prepared(cells, at, locks_words)
    invariant without_marks(letters) == without_marks(original[..at])

    if mark_at(cells, at, locks_words) is some(mark) { letters.push(mark.letter()) }
    letters.push(cells[at].letter)
  }

  Text.from_chars(letters)
}

// The first `count` letters of the original, in order, with at most one mark before each.
pub spec fn prepared(cells: [Cell], count: Int, locks_words: Bool) -> [Char] {
  decreases count

  if count <= 0 or count > cells.size { return [] }
  earlier = prepared(cells, count - 1, locks_words)
  letter = cells[count - 1].letter
  match mark_at(cells, count - 1, locks_words) {
    some(mark) => earlier + [mark.letter(), letter]
    none => earlier + [letter]
  }
}

pub fn inserted_marks(cells: [Cell], locks_words: Bool) -> List<Mark> {
  List.filled_by(cells.size, at => mark_at(cells, at, locks_words)).filter_map(mark => mark)
}

pub fn without_marks(letters: [Char]) -> List<Char> {
  letters.filter(letter => not is_mark(letter))
}
