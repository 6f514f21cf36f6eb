// Writes a template back as it was typed, with marks and spans at the seams between its parts.
import ./boxes { Place }
import ./division { Cell }
import ./html
import ./plain { Mark }
import ./span_tags
import ./template { Template, is_divided_as }

// What's added between two parts. A span runs across each seam that's held.
data Seam { mark: Mark? = none, is_held: Bool = false }

// What a part gets to hold a pair: a span around its white space, or an empty one before its end
// tag.
type PairSpan = around | empty_before

// All that's added to one part, in the order that it's written. Only a span's end comes after it.
data Additions {
  mark: Mark?,
  is_mark_aside: Bool,
  has_empty_span: Bool,
  opens_span: Bool,
  closes_span: Bool,
}

pub fn write(template: Template, cells: [Cell], locks_words: Bool) -> Text {
  require cells.size == template.glyphs.size
  spec places = boxes.places(template)
  spec all = seams(template, cells, locks_words)
  spec for_pairs = pair_spans(template, cells, places)
  claim result.bytes == woven(template, all, for_pairs, places, template.parts.size)

  var written = ""
  for index, added in additions(template, cells, locks_words) {
    invariant written.bytes == woven(template, all, for_pairs, places, index)

    part = template.parts[index]
    if added.mark is some(mark) { written.add(mark_text(mark, added.is_mark_aside)) }
    if added.has_empty_span { written.add(span_tags.empty) }
    if added.opens_span { written.add(span_tags.hold_start) }
    written.add(as_typed(template.letters[part.start..part.end]))
    if added.closes_span { written.add(span_tags.end) }
  }

  written
}

// Those of each part. A name's span may run across several, and then holds any pair among them.
fn additions(template: Template, cells: [Cell], locks_words: Bool) -> List<Additions> {
  require cells.size == template.glyphs.size

  places = boxes.places(template)
  (all, for_pairs) = (seams(template, cells, locks_words), pair_spans(template, cells, places))
  List.filled_by(template.parts.size, index => {
    (before, after) = (all[index], all[index + 1])
    is_spanned = before.is_held or after.is_held or for_pairs[index] == :around
    Additions {
      mark: before.mark,
      is_mark_aside: places[index] == :before_item,
      has_empty_span: for_pairs[index] == :empty_before,
      opens_span: is_spanned and not before.is_held,
      closes_span: is_spanned and not after.is_held,
    }
  })
}

fn mark_text(mark: Mark, is_aside: Bool) -> Text {
  claim result.bytes == mark_bytes(mark, is_aside)

  entity = html.spelling(:mark(mark))
  if is_aside { span_tags.aside_start + entity + span_tags.end } else { entity }
}

fn as_typed(letters: [Char]) -> Text {
  claim result.bytes == html.utf8(letters)

  Text.from_chars(letters)
}

// From the seam before the first part to the one after the last. A tag, a comment or an entity is
// one part, so it has no seam for anything to be added at.
fn seams(template: Template, cells: [Cell], locks_words: Bool) -> List<Seam> {
  require cells.size == template.glyphs.size
  spec is_divided = is_divided_as(template, cells)
  spec spans = division.spanned_gaps(cells)
  claim result.size == template.parts.size + 1

  // Each gap has its mark, and there are no others.
  claim every at in 0..cells.size {
    result[template.mark_place(at)].mark == plain.mark_at(cells, at, locks_words)
  }

  claim every index, seam in result {
    seam.mark is none or any at in 0..cells.size { template.mark_place(at) == index }
  }

  // A seam is held if it's in a gap that has a span, or amid white space that's in one.
  claim every index, seam in result {
    seam.is_held == any at in 0..cells.size { holds(template, spans, at, index) }
  }

  // Each span is closed, and none encloses markup.
  claim not result[0].is_held and not result[template.parts.size].is_held
  claim every index, part in template.parts {
    if is_divided and part.is_markup() {
      not result[index].is_held and not result[index + 1].is_held
    }
  }

  // No mark is put within a merge tag, and no span begins or ends there.
  claim every index in 1..template.parts.size {
    if is_divided and template.in_merge_tag[template.parts[index].start] {
      result[index].mark is none
        and (result[index].is_held or not (result[index - 1].is_held or result[index + 1].is_held))
    }
  }

  spanned = division.spanned_gaps(cells)
  var all = List.filled(template.parts.size + 1, Seam {})
  for at, glyph in template.glyphs {
    invariant every index, seam in all {
      seam.is_held == any done in 0..at { holds(template, spans, done, index) }
    }

    all[template.mark_place(at)].mark = plain.mark_at(cells, at, locks_words)
    all[glyph.first].is_held = spanned[at]
    for seam in glyph.first + 1..=glyph.last { all[seam].is_held = spanned[at] or spanned[at + 1] }
  }

  all
}

// An answer for each part. A space may be typed as several, with markup among them.
fn pair_spans(template: Template, cells: [Cell], places: [Place]) -> List<PairSpan?> {
  require cells.size == template.glyphs.size and places.size == template.parts.size
  claim result.size == template.parts.size

  // Each part of a pair's white space has a span, and there are no others.
  claim every index, span in result {
    (span == :around)
      == (can_have_span(template, index) and any at in 0..cells.size {
        division.is_pair_space(cells, at)
          and template.glyphs[at].first <= index <= template.glyphs[at].last
      })
  }

  // An empty span only goes before an end tag, in the gap before a pair's space.
  claim every index, span in result {
    if span == :empty_before {
      template.parts[index].kind == :inline_end and any at in 1..cells.size {
        division.is_pair_space(cells, at)
          and template.glyphs[at - 1].last < index < template.glyphs[at].first
      }
    }
  }

  // None encloses markup, or begins or ends within a merge tag.
  claim every index, part in template.parts {
    (if result[index] is not none { not template.in_merge_tag[part.start] })
      and (if result[index] == :around {
        not part.is_markup() and not template.in_merge_tag[part.end]
      })
  }

  var spans: List<PairSpan?> = List.filled(template.parts.size, none)
  for at, is_pair_space in division.pair_spaces(cells) {
    if not is_pair_space { continue }
    space = template.glyphs[at]
    for index in template.glyphs[at - 1].last + 2..space.first {
      if template.parts[index].kind == :inline_end and places[index] == :outside {
        spans[index] = :empty_before
      }
    }

    for index in space.first..=space.last {
      if can_have_span(template, index) { spans[index] = :around }
    }
  }

  spans
}

fn can_have_span(template: Template, index: Int) -> Bool {
  part = template.parts[index]
  not part.is_markup()
    and not template.in_merge_tag[part.start]
    and not template.in_merge_tag[part.end]
}

// What the claims mean.

// The first `count` parts as they were typed, with whatever `all` and `for_pairs` add at their
// seams. A mark has a span of its own if it comes before an item of a box.
spec fn woven(
  template: Template,
  all: [Seam],
  for_pairs: [PairSpan?],
  places: [Place],
  count: Int,
) -> [u8] {
  decreases count

  part = template.parts.get(count - 1) else return []
  (before, after) = (all.get(count - 1) else Seam {}, all.get(count) else Seam {})
  var text = woven(template, all, for_pairs, places, count - 1)
  if before.mark is some(mark) {
    text = text + mark_bytes(mark, places.get(count - 1) == :before_item)
  }

  for_pair = for_pairs.get(count - 1) else none
  if for_pair == :empty_before {
    text = text + `<span style="white-space:nowrap;display:inline!important;`.bytes
    text = text + `margin:0;padding:0;border:0"></span>`.bytes
  }

  typed = html.utf8(template.letters[part.start..part.end])
  opening = `<span style="white-space:nowrap;display:contents!important">`.bytes
  match (before.is_held, after.is_held) {
    (false, true) => text + opening + typed
    (true, false) => text + typed + "</span>".bytes
    (false, false) if for_pair == :around => text + opening + typed + "</span>".bytes
    else => text + typed
  }
}

spec fn mark_bytes(mark: Mark, is_aside: Bool) -> [u8] {
  entity = if mark == :break_point { "&#8203;".bytes } else { "&#8288;".bytes }
  if not is_aside { return entity }
  `<span style="white-space:nowrap;position:absolute">`.bytes + entity + "</span>".bytes
}

spec fn holds(template: Template, spans: [Bool], at: Int, seam: Int) -> Bool {
  glyph = template.glyphs.get(at) else return false
  glyph.first <= seam <= glyph.last
    and (spans.get(at) == true or (seam > glyph.first and spans.get(at + 1) == true))
}

// With nothing added at the seams, what's written is the template, character for character.
pub proof fn only_seams_differ(template: Template) {
  claim woven(template, [], [], [], template.parts.size) == html.utf8(template.letters)

  parts_add_up(template, template.parts.size)
}

proof fn parts_add_up(template: Template, count: Size) {
  require count <= template.parts.size

  spec end = if count == 0 { 0 } else { template.parts[count - 1].end }
  claim woven(template, [], [], [], count) == html.utf8(template.letters[..end])

  if count > 0 { parts_add_up(template, count - 1) }
}
