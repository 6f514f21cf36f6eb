// Writes a template back as it was typed, with marks and spans at the seams between its parts.
import ./division { Cell }
import ./html
import ./plain { Mark }
import ./template { Template }

// What's added between two parts. A span runs across each seam that's held.
data Seam { mark: Mark? = none, is_held: Bool = false }

pub fn write(template: Template, cells: [Cell], locks_words: Bool) -> Text {
  require cells.size == template.glyphs.size

  all = seams(template, cells, locks_words)
  var written = ""
  for index, part in template.parts {
    (before, after) = (all[index], all[index + 1])
    if before.mark is some(mark) { written.add(html.spelling(:mark(mark))) }
    if after.is_held and not before.is_held { written.add(html.spelling(:name_start)) }
    written.add(Text.from_chars(template.letters[part.start..part.end]))
    if before.is_held and not after.is_held { written.add(html.spelling(:name_end)) }
  }

  written
}

// From the seam before the first part to the one after the last.
fn seams(template: Template, cells: [Cell], locks_words: Bool) -> List<Seam> {
  spanned = division.spanned_gaps(cells)
  var all = List.filled(template.parts.size + 1, Seam {})
  for at, glyph in template.glyphs {
    all[template.mark_place(at)].mark = plain.mark_at(cells, at, locks_words)
    all[glyph.first].is_held = spanned[at]
    for seam in glyph.first + 1..=glyph.last { all[seam].is_held = spanned[at] or spanned[at + 1] }
  }

  all
}

// The names that go without a span somewhere, because it would enclose markup.
pub fn names_across_markup(cells: [Cell], names: [Text]) -> List<Text> {
  if not cells.any(cell => cell.has_markup) { return [] }
  (letters, in_tag) = (cells.map(cell => cell.letter), cells.map(cell => cell.is_in_tag))
  bare = division.spanned_gaps(cells)[..cells.size].map(is_spanned => not is_spanned)
  names.filter(name => plain.has_gap_among(letters, name, in_tag, bare))
}
