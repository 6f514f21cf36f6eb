// Writes divided copy as HTML for an email.
import ./division { Cell }
import ./plain { Mark }
import ./span_tags

pub type Token = letter(Char) | exact(Char) | mark(Mark) | span_start | span_end

// Marks are written as entities, so that they can be seen in a template.
pub table spelling(token: Token) -> Text {
  :mark(:break_point) => "&#8203;"
  :mark(:joiner)      => "&#8288;"
  :span_start         => span_tags.hold_start
  :span_end           => span_tags.end
  :exact(letter)      => "{letter}"
  :letter('&')        => "&amp;"
  :letter('<')        => "&lt;"
  :letter('>')        => "&gt;"
  :letter('\n')       => "<br>\n"
  :letter(other)      => "{other}"
}

pub fn write(cells: [Cell], locks_words: Bool) -> Text {
  require cells.is_empty() or not cells[0].is_exact
  spec exact = exact_bytes(cells)

  // Each exact merge tag is there byte for byte, with nothing put into it. With the rest read as
  // HTML, it stands for exactly the plain text, marks and all.
  claim read_back(result.bytes, exact, false)
    == utf8(plain.prepared(cells, cells.size, locks_words))

  // Each stretch that has to be held is in one span that can't wrap, and nothing else is in any.
  claim read_back(result.bytes, exact, true) == with_spans(cells, cells.size, locks_words)

  all = tokens(cells, locks_words)
  var html = ""
  for token in all { html.add(spelling(token)) }

  // Without this step, the proof needs a long search.
  prove html.bytes == all.flat_map(token => spelling(token).bytes) and flags_of(all) == exact
  proof tokens_read_back(all, false)
  proof tokens_read_back(all, true)
  html
}

fn tokens(cells: [Cell], locks_words: Bool) -> List<Token> {
  require cells.is_empty() or not cells[0].is_exact
  claim flags_of(result) == exact_bytes(cells) and keeps_merge_tags_whole(result)
  claim shown(result, false) == utf8(plain.prepared(cells, cells.size, locks_words))
  claim shown(result, true) == with_spans(cells, cells.size, locks_words)

  (held, pair_spaces) = (division.held_gaps(cells), division.pair_spaces(cells))
  var found = List<Token>()
  for at, cell in cells {
    invariant flags_of(found) == exact_bytes(cells[..at]) and keeps_merge_tags_whole(found)
    invariant if cells.get(at)?.is_exact == true { found.last() is some(:letter(_) | :exact(_)) }
    invariant shown(found, false) == utf8(plain.prepared(cells, at, locks_words))
    invariant shown(found, true) == with_spans(cells, at, locks_words)

    if plain.mark_at(cells, at, locks_words) is some(mark) { found.push(:mark(mark)) }
    prove pair_spaces[at] == division.is_pair_space(cells, at)
    prove held[at] == division.is_held(cells, at)
      and held[at + 1] == division.is_held(cells, at + 1)
    is_spanned = held[at] or held[at + 1] or pair_spaces[at]
    if is_spanned and not held[at] { found.push(:span_start) }
    found.push(if cell.is_exact { :exact(cell.letter) } else { :letter(cell.letter) })
    if is_spanned and not held[at + 1] { found.push(:span_end) }
  }

  found
}

// What the claims mean.

// These stand for a span's two tags. No text has either byte, since UTF-8 never uses them.
const span_start: u8 = 0xFE
const span_end: u8 = 0xFF

// The first `count` letters with their marks, and a span around each run of gaps that are held. A
// pair's space that isn't in one of those has a span to itself.
spec fn with_spans(cells: [Cell], count: Int, locks_words: Bool) -> [u8] {
  decreases count

  if count <= 0 or count > cells.size { return [] }
  at = count - 1
  var text = with_spans(cells, at, locks_words)
  if plain.mark_at(cells, at, locks_words) is some(mark) { text = text + "{mark.letter()}".bytes }
  letter = "{cells[at].letter}".bytes
  match (division.is_held(cells, at), division.is_held(cells, at + 1)) {
    (false, true) => text + [span_start] + letter
    (true, false) => text + letter + [span_end]
    (false, false) if division.is_pair_space(cells, at) => text + [span_start] + letter + [span_end]
    else => text + letter
  }
}

// A flag for each byte of the original, which says that it's within an exact merge tag.
spec fn exact_bytes(cells: [Cell]) -> [Bool] {
  cells.flat_map(cell => "{cell.letter}".bytes.map(_ => cell.is_exact))
}

// The text of some HTML, with its entities decoded. Its tags are left out, apart from any spans
// that it's asked to show. Where `exact` flags the original's next byte, that's read as it stands.
spec fn read_back(html: [u8], exact: [Bool], shows_spans: Bool) -> [u8] {
  decreases html.size

  first = html.first() else return []
  later = exact[min(1, exact.size)..]
  if exact.first() == true { return [first] + read_back(html[1..], later, shows_spans) }
  opening = `<span style="white-space:nowrap;display:contents!important">`
  if html.starts_with(opening) {
    return span_tag(span_start, shows_spans) + read_back(html[opening.size..], exact, shows_spans)
  }

  if html.starts_with("</span>") {
    return span_tag(span_end, shows_spans) + read_back(html[7..], exact, shows_spans)
  }

  if html.starts_with("<br>") { return read_back(html[4..], exact, shows_spans) }
  if html.starts_with("&#8203;") {
    return "\u{200B}".bytes + read_back(html[7..], exact, shows_spans)
  }

  if html.starts_with("&#8288;") {
    return "\u{2060}".bytes + read_back(html[7..], exact, shows_spans)
  }

  if html.starts_with("&amp;") { return "&".bytes + read_back(html[5..], later, shows_spans) }
  if html.starts_with("&lt;") { return "<".bytes + read_back(html[4..], later, shows_spans) }
  if html.starts_with("&gt;") { return ">".bytes + read_back(html[4..], later, shows_spans) }

  // Any other tag or entity is a fault, and the text is cut short so that the claim fails.
  if first is '<' | '>' | '&' { return [] }
  [first] + read_back(html[1..], later, shows_spans)
}

spec fn span_tag(byte: u8, is_shown: Bool) -> [u8] {
  if is_shown { [byte] } else { [] }
}

pub spec fn utf8(letters: [Char]) -> [u8] { letters.flat_map(letter => "{letter}".bytes) }

// The proof.

spec fn shown(all: [Token], shows_spans: Bool) -> [u8] {
  all.flat_map(token => shown_by(token, shows_spans))
}

spec fn shown_by(token: Token, shows_spans: Bool) -> [u8] {
  match token {
    :letter(letter) | :exact(letter) => "{letter}".bytes
    :mark(mark) => "{mark.letter()}".bytes
    :span_start => span_tag(span_start, shows_spans)
    :span_end => span_tag(span_end, shows_spans)
  }
}

spec fn flags_of(all: [Token]) -> [Bool] { all.flat_map(token => flags_for(token)) }

spec fn flags_for(token: Token) -> [Bool] {
  match token {
    :letter(letter) => "{letter}".bytes.map(_ => false)
    :exact(letter) => "{letter}".bytes.map(_ => true)
    else => []
  }
}

spec fn keeps_merge_tags_whole(all: [Token]) -> Bool {
  every at in 1..all.size {
    if all[at] is :exact(_) { all[at - 1] is :letter(_) | :exact(_) }
  }
}

proof fn token_reads_back(token: Token, rest: [u8], exact: [Bool], shows_spans: Bool) {
  require token is :letter(_) | :exact(_) or exact.first() != true
  claim read_back(spelling(token).bytes + rest, flags_for(token) + exact, shows_spans)
    == shown_by(token, shows_spans) + read_back(rest, exact, shows_spans)

  match token {
    :letter('&' | '<' | '>') => {}
    :letter(other) => proof bytes_read_back("{other}".bytes, false, rest, exact, shows_spans)
    :exact(letter) => proof bytes_read_back("{letter}".bytes, true, rest, exact, shows_spans)
    else => {}
  }
}

proof fn bytes_read_back(
  bytes: [u8],
  is_exact: Bool,
  rest: [u8],
  exact: [Bool],
  shows_spans: Bool,
) {
  require is_exact or every byte in bytes { byte is not '<' | '>' | '&' }
  claim read_back(bytes + rest, bytes.map(_ => is_exact) + exact, shows_spans)
    == bytes + read_back(rest, exact, shows_spans)

  if bytes.size > 0 {
    bytes_read_back(bytes[1..], is_exact, rest, exact, shows_spans)
  }
}

proof fn tokens_read_back(all: [Token], shows_spans: Bool) {
  require keeps_merge_tags_whole(all)
  claim if flags_of(all).first() == true { all.first() is some(:exact(_)) }
  claim read_back(all.flat_map(token => spelling(token).bytes), flags_of(all), shows_spans)
    == shown(all, shows_spans)

  if all.size > 0 {
    rest = all[1..]
    tokens_read_back(rest, shows_spans)
    token_reads_back(
      all[0],
      rest.flat_map(token => spelling(token).bytes),
      flags_of(rest),
      shows_spans,
    )
  }
}
