// What the dictionary makes of a text, before any boundary that was set by hand overrules it.
import ./dictionary { Dictionary }
import ./route { Run }
import ./thai

// This is about one letter, and the gap before it.
pub data Guess { is_break: Bool = true, is_doubtful: Bool = false, is_unknown: Bool = false }

// What's already settled about a gap.
pub type Given =
  | free
  | unbreakable
  | sheltered  // It's within a name, a link or a tag.
  | split      // It was split by hand, so no word may cross it.

pub fn guess_all(letters: [Char], given: [Given], dictionary: Dictionary) -> List<Guess> {
  require given.size == letters.size

  var guesses = List<Guess>(), start = 0
  for end in 1..=letters.size {
    is_in_run = end < letters.size
      and given[end] != :split
      and thai.is_thai(letters[end - 1])
      and thai.is_thai(letters[end])
    if is_in_run { continue }

    if thai.is_thai(letters[start]) {
      guesses.append(guess_run(letters[start..end], given[start..end], dictionary))
    } else {
      guesses.push(Guess {})
    }

    start = end
  }

  guesses
}

// One step of the best route, from one letter to another.
data Step { start: Int, end: Int, is_unknown: Bool }

fn guess_run(letters: [Char], given: [Given], dictionary: Dictionary) -> List<Guess> {
  edges = piece_edges(given)
  run = Run(
    List.filled_by(edges.size - 1, from => word_ends(letters, given, edges, from, dictionary))
  )
  steps = best_steps(run, edges)

  var guesses = List.filled(letters.size, Guess { is_break: false })
  for step in steps { guesses[step.start].is_break = true }
  for piece in run.disputed() { guesses[edges[piece]].is_doubtful = true }
  for stretch in unknown_stretches(steps) {
    doubt_stretch(edit guesses, given, stretch.start, stretch.end)
  }

  guesses
}

// Where each piece starts, and then where the last one ends.
fn piece_edges(given: [Given]) -> List<Int> {
  var edges: List<Int> = [0]
  for gap in 1..given.size {
    if given[gap] == :free { edges.push(gap) }
  }

  edges.push(given.size)
  edges
}

// Where the words that start at piece `from` end, in pieces.
fn word_ends(
  letters: [Char],
  given: [Given],
  edges: [Int],
  from: Int,
  dictionary: Dictionary,
) -> List<Int> {
  (start, end) = (edges[from], edges[from + 1])
  var ends = List<Int>()

  // A name needs no dictionary, and nor does a ๆ that was typed after a space.
  if given[start..end].has(:sheltered) or thai.kind_of(letters[start]) == :suffix {
    ends.push(from + 1)
  }

  for length in dictionary.word_lengths(letters[start..]) {
    to = edges.partition_point(edge => edge < start + length)
    if edges[to] == start + length { ends.push(to) }
  }

  ends
}

fn best_steps(run: Run, edges: [Int]) -> List<Step> {
  var steps = List<Step>(), from = 0
  for to in run.best_route() {
    steps.push(Step { start: edges[from], end: edges[to], is_unknown: not run.is_word(from, to) })
    from = to
  }

  steps
}

// Unknown pieces side by side are taken for one word. So is a word of two letters between two of
// them, which is more likely a syllable that happens to be a word, like the มิ in ทีรามิสุ.
fn unknown_stretches(steps: [Step]) -> List<Step> {
  var stretches = List<Step>()
  for step in steps {
    if not step.is_unknown { continue }
    if edit stretches.last() is some(last) and step.start - last.end <= 2 {
      last.end = step.end
    } else {
      stretches.push(step)
    }
  }

  stretches
}

// Keeps the letters from `start` to `end` together, and doubts each gap among and beside them.
fn doubt_stretch(edit guesses: [Guess], given: [Given], start: Int, end: Int) {
  for at in start..end {
    is_edge = at == start
    guesses[at] = Guess {
      is_break: is_edge,
      is_doubtful: at > 0 and given[at] == :free,
      is_unknown: true,
    }
  }

  if end < guesses.size { guesses[end].is_doubtful = true }

  // A consonant is no word by itself. It most likely ends the word before it, if there is one.
  if end - start == 1 and guesses.size > 1 { guesses[max(start, 1)].is_break = false }
}
