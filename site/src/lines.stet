// Says which lines came through an edit unchanged, wherever they are now.

// The letters from `start` to `end`, with no line break.
data Line { start: Size, end: Size }

// For each gap of an unchanged line, where it was. The lines that count are those that have a
// letter in the `removed` stretch of `before`, or in the `inserted` stretch of `after`.
pub fn match_unchanged(
  before: [Char],
  removed: (Size, Size),
  after: [Char],
  inserted: (Size, Size),
) -> Map<Int, Int> {
  old_lines = within(before, removed.0, removed.1)
  origins(before, old_lines, after, within(after, inserted.0, inserted.1))
}

// The lines that have a letter from `start` to `end`, in order.
fn within(letters: [Char], start: Size, end: Size) -> List<Line> {
  require start <= end <= letters.size
  claim every line: Line {
    result.has(line) == is_line_within(letters, line, start, end)
  }

  claim are_in_order(result)

  var found = List<Line>()
  var from = letters[..start].find_last_where(letter => letter == '\n').map(at => at + 1) else 0
  while from < end {
    invariant from == 0 or from == letters.size + 1 or letters.get(from - 1) == '\n'

    // They're in order, since each ends before the next search begins.
    invariant are_in_order(found) and every line in found { line.end < from }

    // Those that begin before `from` have all been found.
    invariant every line: Line {
      found.has(line) == (line.start < from and is_line_within(letters, line, start, end))
    }

    to = from + (letters[from..].find('\n') else (letters.size - from))
    if max(from, start) < min(to, end) { found.push(Line { start: from, end: to }) }
    from = to + 1
  }

  found
}

// For each gap of a new line that's unchanged, where it was. Equal lines are matched in order.
fn origins(before: [Char], old_lines: [Line], after: [Char], new_lines: [Line]) -> Map<Int, Int> {
  proved require are_in_order(new_lines)
  spec was = texts(before, old_lines)
  spec now = texts(after, new_lines)
  claim every later, line in new_lines {
    every earlier, same in old_lines {
      if are_partners(was, earlier, now, later) {
        every gap in line.start..=line.end { result.get(gap) == gap - line.start + same.start }
      }
    }
  }

  // No other gap is taken for one of an unchanged line.
  claim every gap, _ in result {
    any later, line in new_lines {
      line.start <= gap <= line.end
        and any earlier in 0..was.size { are_partners(was, earlier, now, later) }
    }
  }

  var found = Map<Int, Int>()
  for at, partner in partners(texts(before, old_lines), texts(after, new_lines)) {
    (same, line) = (old_lines[partner else continue], new_lines[at])
    for gap in line.start..=line.end { found[gap] = gap - line.start + same.start }
  }

  found
}

fn texts(letters: [Char], lines: [Line]) -> List<Text> {
  lines.map(line => Text.from_chars(letters[line.start..line.end]))
}

// For each of `after`, the one of `before` that's equal to it and has as many equals ahead of it.
fn partners(before: [Text], after: [Text]) -> List<Size?> {
  claim result.size == after.size
  claim every later in 0..after.size {
    every earlier: Size {
      (result[later] == earlier) == are_partners(before, earlier, after, later)
    }
  }

  var places = Map<(Text, Size), Size>()
  keys = numbered(before)
  for at, key in keys {
    invariant every known, place in places { place < at and keys[place] == known }
    invariant every done in 0..at { places.get(keys[done]) == done }

    places[key] = at
  }

  numbered(after).map(key => places.get(key))
}

// Each text, with how many times it has come before.
fn numbered(all: [Text]) -> List<(Text, Size)> {
  claim result.size == all.size
  claim every at, text in all {
    result[at].0 == text and result[at].1 == all[..at].count(other => other == text)
  }

  claim every later in 0..all.size {
    every earlier in 0..later { result[earlier] != result[later] }
  }

  var found = List<(Text, Size)>(), counts = Map<Text, Size>()
  for at, text in all {
    invariant found.size == at and every done in 0..at {
      found[done] == (all[done], all[..done].count(other => other == all[done]))
    }

    invariant every known: Text {
      (counts.get(known) else 0) == all[..at].count(other => other == known)
    }

    invariant every later in 0..at {
      found[later].1 < (counts.get(all[later]) else 0)
        and every earlier in 0..later { found[earlier] != found[later] }
    }

    count = counts.get(text) else 0
    found.push((text, count))
    counts[text] = count + 1
  }

  found
}

// What the claims mean.

spec fn is_line_within(letters: [Char], line: Line, start: Int, end: Int) -> Bool {
  max(line.start, start) < min(line.end, end)
    and line.end <= letters.size
    and (line.start == 0 or letters[line.start - 1] == '\n')
    and (line.end == letters.size or letters[line.end] == '\n')
    and every at in line.start..line.end { letters[at] != '\n' }
}

spec fn are_in_order(lines: [Line]) -> Bool {
  every later in 0..lines.size {
    every earlier in 0..later { lines[earlier].end < lines[later].start }
  }
}

spec fn are_partners(before: [Text], earlier: Int, after: [Text], later: Int) -> Bool {
  0 <= earlier < before.size
    and 0 <= later < after.size
    and before[earlier] == after[later]
    and before[..earlier].count(text => text == before[earlier])
      == after[..later].count(text => text == after[later])
}
