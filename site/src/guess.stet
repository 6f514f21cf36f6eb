// What the dictionary makes of a text, before any boundary that was set by hand overrules it.
import ./dictionary { Dictionary }
import ./route { Run }
import ./thai

// This is about one letter, and the gap before it.
pub data Guess { is_break: Bool = true, is_doubtful: Bool = false, is_unknown: Bool = false }

// What's already settled about a gap.
pub type Given =
  | free
  | unbreakable
  | sheltered  // It's within a name, a link or a tag.
  | split      // It was split by hand, so no word may cross it.

pub fn guess_all(letters: [Char], given: [Given], dictionary: Dictionary) -> List<Guess> {
  require given.size == letters.size

  var guesses = List<Guess>(), start = 0
  for end in 1..=letters.size {
    is_in_run = end < letters.size
      and given[end] != :split
      and thai.is_thai(letters[end - 1])
      and thai.is_thai(letters[end])
    if is_in_run { continue }

    if thai.is_thai(letters[start]) {
      guesses.append(guess_run(letters[start..end], given[start..end], dictionary))
    } else {
      guesses.push(Guess {})
    }

    start = end
  }

  guesses
}

// One step of the best route, from one letter to another.
data Step { start: Int, end: Int, is_unknown: Bool }

fn guess_run(letters: [Char], given: [Given], dictionary: Dictionary) -> List<Guess> {
  edges = piece_edges(given)
  run = Run(
    List.filled_by(edges.size - 1, from => word_ends(letters, given, edges, from, dictionary))
  )
  steps = best_steps(run, edges)

  var guesses = List<Guess>()
  for index, step in steps {
    is_unknown = is_loose(steps, index)
    is_break = index == 0 or not is_joined(letters, steps, index)
    is_doubtful = index > 0 and (is_unknown or is_loose(steps, index - 1))
    guesses.push(Guess { is_break, is_doubtful, is_unknown })
    for at in step.start + 1..step.end {
      guesses.push(Guess {
        is_break: false,
        is_doubtful: is_unknown and given[at] == :free,
        is_unknown,
      })
    }
  }

  for piece in run.disputed() { guesses[edges[piece]].is_doubtful = true }
  guesses
}

// Where each piece starts, and then where the last one ends.
fn piece_edges(given: [Given]) -> List<Int> {
  var edges: List<Int> = [0]
  for gap in 1..given.size {
    if given[gap] == :free { edges.push(gap) }
  }

  edges.push(given.size)
  edges
}

// Where the words that start at piece `from` end, in pieces.
fn word_ends(
  letters: [Char],
  given: [Given],
  edges: [Int],
  from: Int,
  dictionary: Dictionary,
) -> List<Int> {
  (start, end) = (edges[from], edges[from + 1])
  var ends = List<Int>()

  // A name needs no dictionary, and nor does a ๆ that was typed after a space.
  if given[start..end].has(:sheltered) or thai.kind_of(letters[start]) == :suffix {
    ends.push(from + 1)
  }

  for length in dictionary.word_lengths(letters[start..]) {
    to = edges.partition_point(edge => edge < start + length)
    if edges[to] == start + length { ends.push(to) }
  }

  ends
}

fn best_steps(run: Run, edges: [Int]) -> List<Step> {
  var steps = List<Step>(), from = 0
  for to in run.best_route() {
    steps.push(Step { start: edges[from], end: edges[to], is_unknown: not run.is_word(from, to) })
    from = to
  }

  steps
}

fn Step.size(self) -> Int { @end - @start }

// Whether a step is taken for part of an unknown word. A word of two letters is if it has such
// parts on both sides, since it's more likely a syllable, like the มิ in ทีรามิสุ.
fn is_loose(steps: [Step], index: Int) -> Bool {
  step = steps.get(index) else return false
  is_scrap(steps, index)
    or (step.size() <= 2 and is_scrap(steps, index - 1) and is_scrap(steps, index + 1))
}

// An unknown piece, or a word of one letter beside one, like the ณ in มณฑล.
fn is_scrap(steps: [Step], index: Int) -> Bool {
  step = steps.get(index) else return false
  is_beside_unknown =
    steps.get(index - 1)?.is_unknown == true or steps.get(index + 1)?.is_unknown == true
  step.is_unknown or (step.size() == 1 and is_beside_unknown)
}

// A consonant is no word by itself, so it belongs to one of the words beside it.
fn is_stray(steps: [Step], index: Int) -> Bool {
  steps[index].is_unknown
    and steps[index].size() == 1
    and not is_loose(steps, index - 1)
    and not is_loose(steps, index + 1)
}

// Whether the break before this step is taken away, to keep an unknown word together.
fn is_joined(letters: [Char], steps: [Step], index: Int) -> Bool {
  if leans_on_next(letters, steps, index - 1) { return true }
  if not is_loose(steps, index) { return false }

  // A word that has been leaned on is part of the unknown one too.
  if is_loose(steps, index - 1) or leans_on_next(letters, steps, index - 2) { return true }

  is_last = index + 1 == steps.size
  is_stray(steps, index) and (is_last or thai.can_take_final(letters[steps[index].start - 1]))
}

// Whether this is an unknown piece that may well begin a syllable that the next step finishes. If
// it could also end the word before, it's joined to both, since a missed break does no harm.
fn leans_on_next(letters: [Char], steps: [Step], index: Int) -> Bool {
  step = steps.get(index) else return false
  if not step.is_unknown or step.end == letters.size { return false }
  if thai.may_part_vowel(letters, step.end) { return true }

  is_stray(steps, index)
    and (index == 0
      or not thai.can_take_final(letters[step.start - 1])
      or thai.is_cluster(letters[step.start], letters[step.end]))
}
