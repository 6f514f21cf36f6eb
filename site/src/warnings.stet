// Finds the names and the pairs that the result can't hold on one line, for the page to warn of.
import ./dictionary { Dictionary }
import ./division { Cell }
import ./draft { Draft }
import ./merge_tags
import ./name_search
import ./plain

// Each but the pairs' has the name that it's about.
pub type Warning =
  | space_in_name(Text)
  | space_in_pair
  | name_in_link(Text)
  | name_in_merge_tag(Text)
  | name_across_markup(Text)

// What only a span could hold, which plain text doesn't have.
pub fn for_plain_text(cells: [Cell], names: [Text]) -> List<Warning> {
  var found = names_with_spaces(cells, names).map(name => Warning.space_in_name(name))
  if division.pair_spaces(cells).has(true) { found.push(:space_in_pair) }
  found + names_in_links(cells, names).map(name => Warning.name_in_link(name))
}

// What can't have a span even in HTML.
pub fn for_any_format(cells: [Cell], names: [Text]) -> List<Warning> {
  names_in_merge_tags(cells, names).map(name => Warning.name_in_merge_tag(name))
    + names_across_markup(cells, names).map(name => Warning.name_across_markup(name))
}

// The names that may break at a space, which no invisible letter can stop.
fn names_with_spaces(cells: [Cell], names: [Text]) -> List<Text> {
  spaced = names.filter(name => name_search.has_space(name))
  names_over(cells, spaced, cells.map(cell => cell.letter == ' '))
}

// The names that go without a joiner that they need, because it would be within a link, or within a
// merge tag that the name reaches into.
fn names_in_links(cells: [Cell], names: [Text]) -> List<Text> {
  spec in_merge_tag = cells.map(cell => cell.is_in_merge_tag)
  claim every name in names {
    result.has(name) == any at in 0..cells.size {
      cells[at].gap == :in_verbatim_name
        and plain.needs_joiner(cells, at)
        and name_search.is_in_name(
          cells.map(cell => cell.letter),
          name.char_list(),
          in_merge_tag,
          at,
        )
    }
  }

  exposed = List.filled_by(cells.size, at => {
    cells[at].gap == :in_verbatim_name and plain.name_could_break(cells, at)
  })

  names_over(cells, names, exposed)
}

// The names that are inside a merge tag somewhere, where nothing can hold them together.
fn names_in_merge_tags(cells: [Cell], names: [Text]) -> List<Text> {
  (letters, in_merge_tag) = unpacked(cells)
  names.filter(name => name_search.occurs_in_merge_tag(letters, name.char_list(), in_merge_tag))
}

// The names that go without a span somewhere, because it would enclose markup.
fn names_across_markup(cells: [Cell], names: [Text]) -> List<Text> {
  if not cells.any(cell => cell.has_markup) { return [] }
  bare = division.spanned_gaps(cells)[..cells.size].map(is_spanned => not is_spanned)
  names_over(cells, names, bare)
}

// The names that have one of the flagged gaps in them.
fn names_over(cells: [Cell], names: [Text], gaps: [Bool]) -> List<Text> {
  require gaps.size == cells.size

  if not gaps.has(true) { return [] }
  (letters, in_merge_tag) = unpacked(cells)
  names.filter(name => has_gap_among(letters, name, in_merge_tag, gaps))
}

// The cells as `name_search` takes them.
fn unpacked(cells: [Cell]) -> (List<Char>, List<Bool>) {
  (cells.map(cell => cell.letter), cells.map(cell => cell.is_in_merge_tag))
}

fn has_gap_among(letters: [Char], name: Text, in_merge_tag: [Bool], gaps: [Bool]) -> Bool {
  require gaps.size == letters.size == in_merge_tag.size
  claim result == any gap in 0..gaps.size {
    gaps[gap] and name_search.is_in_name(letters, name.char_list(), in_merge_tag, gap)
  }

  for gap, is_within in name_search.name_gaps(letters, [name], in_merge_tag) {
    if is_within and gaps[gap] { return true }
  }

  false
}

// From the draft to the marks: a name gets each joiner that it needs, or else the page warns of it.
pub proof fn names_are_held(
  draft: Draft,
  names: [Text],
  dictionary: Dictionary,
  locks_words: Bool,
) {
  spec cells = division.divide(draft, names, dictionary)
  spec letters = draft.text.char_list()
  claim every name in names {
    every at in 0..cells.size {
      if name_search.is_in_name(letters, name.char_list(), merge_tags.text_gaps(letters), at)
          and plain.needs_joiner(cells, at) {
        plain.mark_at(cells, at, locks_words) == :joiner or names_in_links(cells, names).has(name)
      }
    }
  }
}
