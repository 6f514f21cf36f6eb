// Writes divided copy as HTML for an email.
import ./division { Cell }
import ./plain { Mark }

type Token = letter(Char) | mark(Mark) | name_start | name_end

// Marks are written as entities, so that they can be seen in a template.
table spelling(token: Token) -> Text {
  :mark(:break_point) => "&#8203;"
  :mark(:joiner)      => "&#8288;"
  :name_start         => `<span style="white-space:nowrap">`
  :name_end           => "</span>"
  :letter('&')        => "&amp;"
  :letter('<')        => "&lt;"
  :letter('>')        => "&gt;"
  :letter('\n')       => "<br>\n"
  :letter(other)      => "{other}"
}

pub fn write(cells: [Cell], locks_words: Bool) -> Text {
  // Without its tags, it stands for exactly the plain text, marks and all.
  claim read_back(result.bytes) == utf8(plain.prepared(cells, cells.size, locks_words))

  all = tokens(cells, locks_words)
  var html = ""
  for token in all { html.add(spelling(token)) }

  proof tokens_read_back(all)
  html
}

fn tokens(cells: [Cell], locks_words: Bool) -> List<Token> {
  claim result.flat_map(shown_by) == utf8(plain.prepared(cells, cells.size, locks_words))

  in_name = division.name_letters(cells)
  var found = List<Token>()
  for at, cell in cells {
    invariant found.flat_map(shown_by) == utf8(plain.prepared(cells, at, locks_words))

    if plain.mark_at(cells, at, locks_words) is some(mark) { found.push(:mark(mark)) }
    if in_name[at] and not division.is_tied(cells, at) { found.push(:name_start) }
    found.push(:letter(cell.letter))
    if in_name[at] and not division.is_tied(cells, at + 1) { found.push(:name_end) }
  }

  found
}

// The text of some HTML, without its tags and with its entities decoded.
spec fn read_back(html: [u8]) -> [u8] {
  decreases html.size

  first = html.first() else return []
  if html.starts_with(`<span style="white-space:nowrap">`) { return read_back(html[33..]) }
  if html.starts_with("</span>") { return read_back(html[7..]) }
  if html.starts_with("<br>") { return read_back(html[4..]) }
  if html.starts_with("&#8203;") { return "\u{200B}".bytes + read_back(html[7..]) }
  if html.starts_with("&#8288;") { return "\u{2060}".bytes + read_back(html[7..]) }
  if html.starts_with("&amp;") { return "&".bytes + read_back(html[5..]) }
  if html.starts_with("&lt;") { return "<".bytes + read_back(html[4..]) }
  if html.starts_with("&gt;") { return ">".bytes + read_back(html[4..]) }

  // Any other tag or entity is a fault, and the text is cut short so that the claim fails.
  if first == '<' or first == '&' { return [] }
  [first] + read_back(html[1..])
}

spec fn utf8(letters: [Char]) -> [u8] { letters.flat_map(letter => "{letter}".bytes) }

spec fn shown_by(token: Token) -> [u8] {
  match token {
    :letter(letter) => "{letter}".bytes
    :mark(mark) => "{mark.letter()}".bytes
    :name_start | :name_end => []
  }
}

proof fn token_reads_back(token: Token, rest: [u8]) {
  claim read_back(spelling(token).bytes + rest) == shown_by(token) + read_back(rest)

  match token {
    :letter('&' | '<' | '>') => {}
    :letter('\n') => proof plain_bytes_read_back("\n".bytes, rest)
    :letter(other) => proof plain_bytes_read_back("{other}".bytes, rest)
    else => {}
  }
}

proof fn plain_bytes_read_back(bytes: [u8], rest: [u8]) {
  require every byte in bytes { byte != '<' and byte != '&' }
  claim read_back(bytes + rest) == bytes + read_back(rest)

  if bytes.size > 0 { plain_bytes_read_back(bytes[1..], rest) }
}

proof fn tokens_read_back(all: [Token]) {
  claim read_back(all.flat_map(token => spelling(token).bytes)) == all.flat_map(shown_by)

  if all.size > 0 {
    tokens_read_back(all[1..])
    token_reads_back(all[0], all[1..].flat_map(token => spelling(token).bytes))
  }
}
