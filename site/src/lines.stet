// Says which lines came through an edit unchanged, wherever they are now.

// The letters from `start` to `end`, with no line break.
pub data Line { start: Size, end: Size }

// The lines that have a letter from `start` to `end`, in order.
pub fn within(letters: [Char], start: Size, end: Size) -> List<Line> {
  var found = List<Line>()
  var from = letters[..start].find_last_where(letter => letter == '\n').map(at => at + 1) else 0
  while from < end {
    to = from + (letters[from..].find('\n') else (letters.size - from))
    if max(from, start) < min(to, end) { found.push(Line { start: from, end: to }) }
    from = to + 1
  }

  found
}

// For each gap of a new line that's unchanged, where it was. Equal lines are matched in order.
pub fn origins(before: [Char], old_lines: [Line], after: [Char], new_lines: [Line]) -> Map<Int, Int> {
  var found = Map<Int, Int>()
  for at, partner in partners(texts(before, old_lines), texts(after, new_lines)) {
    (was, now) = (old_lines[partner else continue], new_lines[at])
    for gap in now.start..=now.end { found[gap] = gap - now.start + was.start }
  }

  found
}

fn texts(letters: [Char], lines: [Line]) -> List<Text> {
  lines.map(line => Text.from_chars(letters[line.start..line.end]))
}

// For each of `after`, the one of `before` that's equal to it and has as many equals ahead of it.
fn partners(before: [Text], after: [Text]) -> List<Size?> {
  var places = Map<(Text, Size), Size>()
  for at, key in numbered(before) { places[key] = at }

  numbered(after).map(key => places.get(key))
}

// Each text, with how many times it has come before.
fn numbered(all: [Text]) -> List<(Text, Size)> {
  var found = List<(Text, Size)>(), counts = Map<Text, Size>()
  for text in all {
    count = counts.get(text) else 0
    found.push((text, count))
    counts[text] = count + 1
  }

  found
}
