// Decides each gap of a text. Spelling, links and names come first, then the boundaries that were
// set by hand, then numbers with their units, and the dictionary has what's left.
import ./dictionary { Dictionary }
import ./draft { Choice, Draft }
import ./guess { Given, Guess }
import ./links
import ./merge_tags
import ./name_search
import ./pairs
import ./thai

pub type Basis = sure | doubtful | by_hand

pub type Gap =
  | outside  // It's beside a space or punctuation, or has no Thai on either side.
  | in_syllable
  | in_verbatim  // It's within a link, an address or a merge tag.
  | in_name
  | in_verbatim_name  // It's within both, so only a span around the whole link can hold it.
  | in_pair           // It's between a number and its unit.
  | join(Basis)
  | split(Basis)

// This is none for a gap that can't be split or joined.
pub fn Gap.basis(self) -> Basis? {
  if self is :join(basis) | :split(basis) { basis } else { none }
}

pub fn Gap.is_in_name(self) -> Bool { self is :in_name | :in_verbatim_name }

fn Gap.is_in_verbatim(self) -> Bool { self is :in_verbatim | :in_verbatim_name }

// A letter, and the gap before it. The gap may be within a merge tag, and `is_exact` says that the
// tag has to be copied as it was typed. Only a template has gaps with markup in them.
pub data Cell {
  letter: Char,
  gap: Gap,
  is_unknown: Bool,
  is_in_merge_tag: Bool,
  is_exact: Bool,
  has_markup: Bool,
} where not is_exact or gap is :in_verbatim | :in_verbatim_name

// What has been found at each gap. A template's visible letters alone don't show it.
pub data Survey {
  in_merge_tag: List<Bool>,
  in_exact_merge_tag: List<Bool>,
  in_verbatim: List<Bool>,
  has_markup: List<Bool>,
} where in_merge_tag.size == in_exact_merge_tag.size == in_verbatim.size == has_markup.size

// Divides copy that has no markup.
pub fn divide(draft: Draft, names: [Text], dictionary: Dictionary) -> List<Cell> {
  spec letters = draft.text.char_list()
  claim result == divide_surveyed(draft, survey_of(letters), names, dictionary)
  claim result.map(cell => cell.is_in_merge_tag) == merge_tags.text_gaps(letters)
  claim result.map(cell => cell.is_exact) == merge_tags.exact_gaps(letters)
  claim every at, cell in result {
    (cell.gap is :in_verbatim | :in_verbatim_name) == links.verbatim_gaps(letters)[at]
  }

  divide_surveyed(draft, survey_of(draft.text.char_list()), names, dictionary)
}

fn survey_of(letters: [Char]) -> Survey {
  Survey {
    in_merge_tag: merge_tags.text_gaps(letters),
    in_exact_merge_tag: merge_tags.exact_gaps(letters),
    in_verbatim: links.verbatim_gaps(letters),
    has_markup: List.filled(letters.size, false),
  }
}

pub fn divide_surveyed(
  draft: Draft,
  survey: Survey,
  names: [Text],
  dictionary: Dictionary,
) -> List<Cell> {
  require survey.in_merge_tag.size == draft.text.char_list().size
  spec letters = draft.text.char_list()
  spec in_merge_tag = survey.in_merge_tag
  claim result.map(cell => cell.letter) == letters
  claim result.map(cell => cell.is_in_merge_tag) == in_merge_tag
  claim result.map(cell => cell.is_exact) == survey.in_exact_merge_tag
  claim result.map(cell => cell.has_markup) == survey.has_markup

  // No break parts a vowel or a tone mark from its consonant, or falls within a name.
  claim every at, cell in result {
    if cell.gap is :split(_) {
      thai.is_harmless(letters, at)
        and not name_search.is_in_a_name(letters, names, in_merge_tag, at)
    }
  }

  // The gaps within names are marked as such, and so are those within links, and no others are.
  claim every at, cell in result {
    (cell.gap is :in_name | :in_verbatim_name)
        == name_search.is_in_a_name(letters, names, in_merge_tag, at)
      and (cell.gap is :in_verbatim | :in_verbatim_name) == survey.in_verbatim[at]
  }

  // Any other gap between Thai letters that can't break is marked as within a syllable, which is
  // what the lock and the spans go by.
  claim every at, cell in result {
    if cell.gap is :in_syllable | :outside {
      (cell.gap == :in_syllable)
        == (at > 0 and thai.is_thai(letters[at - 1]) and thai.is_thai(letters[at]))
    }
  }

  // Nothing else overrules a boundary that was set by hand, whatever the dictionary holds. Each
  // other gap that's open is left to the dictionary, unless it's between a number and its unit.
  claim every at, cell in result {
    is_open = thai.can_break(letters, at)
      and not name_search.is_in_a_name(letters, names, in_merge_tag, at)
      and not survey.in_verbatim[at]
    match (is_open, draft.choices.get(at)) {
      (true, some(:split)) => cell.gap == :split(:by_hand)
      (true, some(:join)) => cell.gap == :join(:by_hand)
      (true, none) if pairs.is_pair_gap(letters, at) => cell.gap == :in_pair
      (true, none) => cell.gap is :split(:sure | :doubtful) | :join(:sure | :doubtful)
      (false, _) => cell.gap is not :split(_) | :join(_)
    }
  }

  // Only a number and its unit are joined as a pair.
  claim every at, cell in result {
    if cell.gap == :in_pair { pairs.is_pair_gap(letters, at) }
  }

  // Nothing but a link, a name or a boundary set by hand takes a pair's gap for itself.
  claim every at, cell in result {
    if pairs.is_pair_gap(letters, at) and not survey.in_verbatim[at] {
      cell.gap is :in_pair | :in_name | :join(:by_hand)
        or (cell.gap == :split(:by_hand) and draft.choices.get(at) == :split)
    }
  }

  // No break point is put beside a space, where it would undo the span that holds a pair.
  claim every at, cell in result {
    if cell.gap is :split(_) { letters[at - 1] != ' ' and letters[at] != ' ' }
  }

  // Those gaps follow a split with the fewest unknown pieces, as closely as `are_best` says.
  claim any guesses: List<Guess> {
    guess.are_best(letters, result.map(cell => given_at(cell)), dictionary, guesses)
      and every at, cell in result { shows(cell.gap, guesses[at]) }
  }

  text = draft.text.char_list()
  in_name = name_search.name_gaps(text, names, survey.in_merge_tag)
  settled = List.filled_by(text.size, at => {
    (spelling, is_pair) = (spelling_at(text, at), pairs.is_pair_gap(text, at))
    settle(survey.in_verbatim[at], in_name[at], spelling, draft.choices.get(at), is_pair)
  })

  given = settled.map(as_given)
  guesses = guess.guess_all(text, given, dictionary)
  cells = List.filled_by(text.size, at => Cell {
    letter: text[at],
    gap: settled[at] else guessed(guesses[at]),
    is_unknown: guesses[at].is_unknown,
    is_in_merge_tag: survey.in_merge_tag[at],
    is_exact: survey.in_exact_merge_tag[at],
    has_markup: survey.has_markup[at],
  })

  prove cells.map(cell => given_at(cell)) == given
  cells
}

spec fn given_at(cell: Cell) -> Given {
  match cell.gap {
    :split(:by_hand) => :split
    :split(_) | :join(_) | :in_pair => :free
    :outside | :in_syllable => :unbreakable
    :in_name | :in_verbatim | :in_verbatim_name => :sheltered
  }
}

spec fn shows(gap: Gap, made: Guess) -> Bool {
  match gap {
    :split(:sure) => made.is_break and not made.is_doubtful
    :split(:doubtful) => made.is_break and made.is_doubtful
    :join(:sure) => not made.is_break and not made.is_doubtful
    :join(:doubtful) => not made.is_break and made.is_doubtful
    else => true
  }
}

type Spelling = allows | forbids | has_no_say

fn spelling_at(letters: [Char], gap: Size) -> Spelling {
  if thai.can_break(letters, gap) { return :allows }
  is_amid_thai = gap > 0 and thai.is_thai(letters[gap - 1]) and thai.is_thai(letters[gap])
  if is_amid_thai { :forbids } else { :has_no_say }
}

// This is none if the gap is left to the dictionary.
table settle(
  is_verbatim: Bool,
  is_name: Bool,
  spelling: Spelling,
  choice: Choice?,
  is_pair: Bool,
) -> Gap? {
  true  | true  | _           | _          | _     => :in_verbatim_name
  true  | false | _           | _          | _     => :in_verbatim
  false | true  | _           | _          | _     => :in_name
  false | false | :allows     | some(made) | _     => set_by_hand(made)
  false | false | _           | _          | true  => :in_pair
  false | false | :has_no_say | _          | false => :outside
  false | false | :forbids    | _          | false => :in_syllable
  false | false | :allows     | none       | false => none
}

table set_by_hand(choice: Choice) -> Gap {
  :split => :split(:by_hand)
  :join  => :join(:by_hand)
}

// A join only takes a break away. If the dictionary heard of it, a new break could spring up
// beside the one that was just clicked.
table as_given(gap: Gap?) -> Given {
  none or some(:join(_)) or some(:in_pair) => :free
  some(:outside) or some(:in_syllable)     => :unbreakable
  some(:in_verbatim) or some(:in_name) or some(:in_verbatim_name) => :sheltered
  some(:split(_))                          => :split
}

fn guessed(from_dictionary: Guess) -> Gap {
  basis: Basis = if from_dictionary.is_doubtful { :doubtful } else { :sure }
  if from_dictionary.is_break { :split(basis) } else { :join(basis) }
}

// Which gaps a name's span holds, from the one before the first letter to the one after the last.
// It takes in the rest of any syllable or link that the name is in, since an HTML tag could spoil
// how a consonant and its vowel are drawn, or stop a link from working.
pub fn held_gaps(cells: [Cell]) -> List<Bool> {
  claim result.size == cells.size + 1
  claim every gap in 0..result.size { result[gap] == is_held(cells, gap) }

  spread(cells, cells.map(cell => cell.gap.is_in_name()))
}

// The gaps of each name, link or syllable that has markup in it.
pub fn parted_gaps(cells: [Cell]) -> List<Bool> {
  claim result.size == cells.size + 1
  claim every gap in 0..result.size { result[gap] == is_parted(cells, gap) }

  spread(cells, cells.map(cell => cell.has_markup))
}

// The held gaps that do get a span, which mustn't enclose markup.
pub fn spanned_gaps(cells: [Cell]) -> List<Bool> {
  claim result.size == cells.size + 1
  claim every gap in 0..result.size {
    result[gap] == (is_held(cells, gap) and not is_parted(cells, gap))
  }

  // No span has markup in it, or stops within a syllable, a link or a merge tag.
  claim every gap, cell in cells { not (result[gap] and cell.has_markup) }
  claim every gap in 1..cells.size {
    if is_tied(cells, gap) and (result[gap - 1] or result[gap + 1]) { result[gap] }
  }

  (held, parted) = (held_gaps(cells), parted_gaps(cells))
  List.filled_by(held.size, gap => held[gap] and not parted[gap])
}

// Flags each run of tied gaps that has a seed in it.
fn spread(cells: [Cell], seeds: [Bool]) -> List<Bool> {
  require seeds.size == cells.size

  var flags: List<Bool> = [false], start = 0
  for end in 1..=cells.size {
    invariant start < end and flags.size == start + 1 and not is_tied(cells, start)
    invariant every gap in start + 1..end { is_tied(cells, gap) }

    if is_tied(cells, end) { continue }
    flags.grow_by(end - start - 1, seeds[start + 1..end].has(true))
    flags.push(false)
    start = end
  }

  flags
}

// Whether `cells[at]` is in the same name, link or syllable as the letter before it.
fn is_tied(cells: [Cell], at: Int) -> Bool {
  at > 0 and cells.get(at)?.gap is some(:in_name | :in_verbatim | :in_verbatim_name | :in_syllable)
}

// Whether this gap is in a name, or is tied to one that is.
pub spec fn is_held(cells: [Cell], gap: Int) -> Bool {
  // Each gap of a name is held, and no break point is.
  claim if 0 < gap < cells.size and cells[gap].gap is :in_name | :in_verbatim_name { result }
  claim if result {
    0 < gap < cells.size and cells[gap].gap is not :split(_) | :join(_) | :outside
  }

  any named in 1..cells.size { holds(cells, named, gap) }
}

// Whether the gap at `named` is in a name, and `gap` is tied to it.
spec fn holds(cells: [Cell], named: Int, gap: Int) -> Bool {
  0 < named < cells.size
    and cells[named].gap is :in_name | :in_verbatim_name
    and every between in min(gap, named)..=max(gap, named) { is_tied(cells, between) }
}

// Whether this gap is tied to one that has markup in it.
spec fn is_parted(cells: [Cell], gap: Int) -> Bool {
  any marked in 1..cells.size {
    cells[marked].has_markup
      and every between in min(gap, marked)..=max(gap, marked) { is_tied(cells, between) }
  }
}

// So no span begins or ends within a syllable, a link, an address or a merge tag.
pub proof fn spans_cut_nothing(cells: [Cell], gap: Int) {
  require 0 < gap < cells.size and cells[gap].gap is :in_syllable | :in_verbatim
  claim if is_held(cells, gap - 1) or is_held(cells, gap + 1) { is_held(cells, gap) }
}

// A merge tag may drop what follows it, and a span's end with that. So what's within one is never
// the reason for a span: each is there for some gap of a name that's outside them all.
pub proof fn merge_tags_cause_no_span(
  draft: Draft,
  names: [Text],
  dictionary: Dictionary,
  gap: Int,
) {
  spec cells = divide(draft, names, dictionary)
  claim if is_held(cells, gap) {
    any named in 1..cells.size {
      holds(cells, named, gap) and not cells[named].is_in_merge_tag
    }
  }

  letters = draft.text.char_list()
  prove every named in 1..cells.size {
    if holds(cells, named, gap) {
      any outside in 1..cells.size {
        holds(cells, outside, gap) and not cells[outside].is_in_merge_tag
      }
    }
  } by {
    name_search.names_leave_merge_tags(letters, names, merge_tags.text_gaps(letters), named)
  }
}

// A flag for each letter, which says that it's the space within a pair. One that's inside a merge
// tag belongs to the tag, and doesn't count.
pub fn pair_spaces(cells: [Cell]) -> List<Bool> {
  claim result.size == cells.size
  claim every at in 0..cells.size { result[at] == is_pair_space(cells, at) }

  letters = cells.map(cell => cell.letter)
  List.filled_by(cells.size, at => {
    pairs.is_pair_space(letters, at)
      and not cells[at].gap.is_in_verbatim()
      and not cells[at + 1].gap.is_in_verbatim()
  })
}

pub spec fn is_pair_space(cells: [Cell], at: Int) -> Bool {
  0 < at < cells.size - 1
    and pairs.is_pair_space(cells.map(cell => cell.letter), at)
    and every gap in at..=at + 1 { cells[gap].gap is not :in_verbatim | :in_verbatim_name }
}

// Whether the letters on both sides of a gap are in one word, be it Thai or Latin.
pub fn is_within_word(cells: [Cell], gap: Int) -> Bool {
  if gap <= 0 or gap >= cells.size { return false }
  match cells[gap].gap {
    :split(_) | :in_pair => false
    :outside => cells[gap - 1..gap + 1].all(cell => thai.kind_of(cell.letter) == :alphanumeric)
    else => true
  }
}

pub fn text_of(cells: [Cell]) -> Text { Text.from_chars(cells.map(cell => cell.letter)) }
