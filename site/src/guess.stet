// What the dictionary makes of a text, before any boundary that was set by hand overrules it.
import ./dictionary { Dictionary }
import ./route { Run }
import ./thai

part proofs/guess

// This is about one letter, and the gap before it.
pub data Guess { is_break: Bool = true, is_doubtful: Bool = false, is_unknown: Bool = false }

// What's already settled about a gap.
pub type Given =
  | free
  | unbreakable
  | sheltered  // It's within a name, a link or a merge tag.
  | split      // It was split by hand, so no word may cross it.

pub fn guess_all(letters: [Char], given: [Given], dictionary: Dictionary) -> List<Guess> {
  require given.size == letters.size
  claim are_best(letters, given, dictionary, result)

  var guesses = List<Guess>(), start = 0
  for end in 1..=letters.size {
    invariant start < end and guesses.size == start and not is_amid_run(letters, given, start)
    invariant every gap in start + 1..end { is_amid_run(letters, given, gap) }
    invariant every gap in 0..start { is_amid_run(letters, given, gap) or guesses[gap].is_break }
    invariant every to in 1..=start {
      every from in 0..to {
        if is_run(letters, given, from, to) {
          follows_best(letters[from..to], given[from..to], dictionary, guesses[from..to])
        }
      }
    }

    is_in_run = end < letters.size
      and given[end] != :split
      and thai.is_thai(letters[end - 1])
      and thai.is_thai(letters[end])
    if is_in_run { continue }

    if thai.is_thai(letters[start]) {
      guesses.append(guess_run(letters[start..end], given[start..end], dictionary))
    } else {
      guesses.push(Guess {})
    }

    start = end
  }

  guesses
}

// One step of the best route, from one letter to another.
data Step { start: Int, end: Int, is_unknown: Bool }

fn guess_run(letters: [Char], given: [Given], dictionary: Dictionary) -> List<Guess> {
  require given.size == letters.size and letters.size > 0
  claim result.size == letters.size and result[0].is_break
  claim follows_best(letters, given, dictionary, result)

  edges = piece_edges(given)
  run = Run(
    List.filled_by(edges.size - 1, from => word_ends(letters, given, edges, from, dictionary))
  )
  steps = best_steps(run, edges)
  proof best_steps_are_best(letters, given, dictionary, edges, run, run.best_route(), steps)

  var guesses = along(steps, letters, given)
  for piece in run.disputed() {
    invariant follows(guesses, letters, steps)

    guesses[edges[piece]].is_doubtful = true
  }

  guesses
}

// Where each piece starts, and then where the last one ends.
fn piece_edges(given: [Given]) -> List<Int> {
  require given.size > 0
  claim are_edges(result, given)

  var edges: List<Int> = [0]
  for gap in 1..given.size {
    if given[gap] == :free { edges.push(gap) }
  }

  edges.push(given.size)
  edges
}

// Where the words that start at piece `from` end, in pieces.
fn word_ends(
  letters: [Char],
  given: [Given],
  edges: [Int],
  from: Int,
  dictionary: Dictionary,
) -> List<Int> {
  proved require given.size == letters.size
    and are_edges(edges, given)
    and 0 <= from < edges.size - 1
  claim every to in result { from < to < edges.size }
  claim every to in from + 1..edges.size {
    result.has(to) == is_known(letters, given, dictionary, edges[from], edges[to])
  }

  (start, end) = (edges[from], edges[from + 1])
  var ends = List<Int>()

  // A name needs no dictionary, and nor does a ๆ that was typed after a space.
  if given[start..end].has(:sheltered) or thai.kind_of(letters[start]) == :suffix {
    ends.push(from + 1)
  }

  spec is_exempt = ends.size > 0
  lengths = dictionary.word_lengths(letters[start..])
  for index, length in lengths {
    invariant every to in from + 1..edges.size {
      ends.has(to) == ((is_exempt and to == from + 1) or lengths[..index].has(edges[to] - start))
    }

    to = edges.partition_point(edge => edge < start + length)

    if edges[to] == start + length { ends.push(to) }
  }

  ends
}

fn best_steps(run: Run, edges: [Int]) -> List<Step> {
  claim are_steps_of(result, run, edges, 0, run.best_route())

  var steps = List<Step>(), from = 0
  for to in run.best_route() {
    steps.push(Step { start: edges[from], end: edges[to], is_unknown: not run.is_word(from, to) })
    from = to
  }

  steps
}

// Breaks between the steps, apart from those that are taken for one unknown word.
fn along(steps: [Step], letters: [Char], given: [Given]) -> List<Guess> {
  proved require are_end_to_end(steps, 0, letters.size)
  claim follows(result, letters, steps)

  var guesses = List<Guess>()
  for index, step in steps {
    invariant guesses.size == (if index == 0 { 0 } else { steps[index - 1].end })

    // A step's gaps are settled as it's passed, and no later step changes them.
    invariant every done in 0..index {
      steps[done].end <= guesses.size and follows_step(guesses, letters, steps, done)
    }

    is_unknown = is_loose(steps, index)
    is_break = index == 0 or not is_joined(letters, steps, index)
    is_doubtful = index > 0 and (is_unknown or is_loose(steps, index - 1))
    guesses.push(Guess { is_break, is_doubtful, is_unknown })
    for at in step.start + 1..step.end {
      guesses.push(Guess {
        is_break: false,
        is_doubtful: is_unknown and given[at] == :free,
        is_unknown,
      })
    }
  }

  guesses
}

fn Step.size(self) -> Int { @end - @start }

// Whether a step is taken for part of an unknown word. A word of two letters is if it has such
// parts on both sides, since it's more likely a syllable, like the มิ in ทีรามิสุ.
fn is_loose(steps: [Step], index: Int) -> Bool {
  step = steps.get(index) else return false
  is_scrap(steps, index)
    or (step.size() <= 2 and is_scrap(steps, index - 1) and is_scrap(steps, index + 1))
}

// An unknown piece, or a word of one letter beside one, like the ณ in มณฑล.
fn is_scrap(steps: [Step], index: Int) -> Bool {
  step = steps.get(index) else return false
  is_beside_unknown =
    steps.get(index - 1)?.is_unknown == true or steps.get(index + 1)?.is_unknown == true
  step.is_unknown or (step.size() == 1 and is_beside_unknown)
}

// A consonant is no word by itself, so it belongs to one of the words beside it.
fn is_stray(steps: [Step], index: Int) -> Bool {
  steps[index].is_unknown
    and steps[index].size() == 1
    and not is_loose(steps, index - 1)
    and not is_loose(steps, index + 1)
}

// Whether the break before this step is taken away, to keep an unknown word together.
fn is_joined(letters: [Char], steps: [Step], index: Int) -> Bool {
  if leans_on_next(letters, steps, index - 1) { return true }
  if leans_on_last(letters, steps[index]) { return true }
  if not is_loose(steps, index) { return false }

  // A word that has been leaned on is part of the unknown one too.
  if is_loose(steps, index - 1) or leans_on_next(letters, steps, index - 2) { return true }

  is_last = index + 1 == steps.size
  is_stray(steps, index) and (is_last or thai.can_take_final(letters[steps[index].start - 1]))
}

// Whether this is an unknown piece that may well begin a syllable that the next step finishes. If
// it could also end the word before, it's joined to both, since a missed break does no harm.
fn leans_on_next(letters: [Char], steps: [Step], index: Int) -> Bool {
  step = steps.get(index) else return false
  if not step.is_unknown or step.end == letters.size { return false }
  if thai.may_part_vowel(letters, step.end) { return true }

  is_stray(steps, index)
    and (index == 0
      or not thai.can_take_final(letters[step.start - 1])
      or thai.is_cluster(letters[step.start], letters[step.end]))
}

// Whether this is an unknown letter that may finish a vowel, even though a known word ends before
// it, like the อ of มากอด.
fn leans_on_last(letters: [Char], step: Step) -> Bool {
  step.is_unknown and step.size() == 1 and thai.may_finish_vowel(letters, step.start)
}

// What the claims mean.

// Whether each run of Thai is divided as a best split of it says.
pub spec fn are_best(
  letters: [Char],
  given: [Given],
  dictionary: Dictionary,
  guesses: [Guess],
) -> Bool {
  given.size == letters.size
    and guesses.size == letters.size
    and every to in 1..=letters.size {
      every from in 0..to {
        if is_run(letters, given, from, to) {
          follows_best(letters[from..to], given[from..to], dictionary, guesses[from..to])
        }
      }
    }
    and every gap in 0..letters.size {
      if not is_amid_run(letters, given, gap) { guesses[gap].is_break }
    }
}

// A run is as much Thai as there is in a row, up to any split by hand.
spec fn is_run(letters: [Char], given: [Given], from: Int, to: Int) -> Bool {
  0 <= from < to <= letters.size
    and thai.is_thai(letters[from])
    and not is_amid_run(letters, given, from)
    and not is_amid_run(letters, given, to)
    and every gap in from + 1..to { is_amid_run(letters, given, gap) }
}

spec fn is_amid_run(letters: [Char], given: [Given], gap: Int) -> Bool {
  0 < gap < letters.size
    and given.get(gap) != :split
    and thai.is_thai(letters[gap - 1])
    and thai.is_thai(letters[gap])
}

spec fn follows_best(
  letters: [Char],
  given: [Given],
  dictionary: Dictionary,
  guesses: [Guess],
) -> Bool {
  opaque

  any steps: List<Step> {
    is_best(letters, given, dictionary, steps) and follows(guesses, letters, steps)
  }
}

// No split has fewer unknown pieces, and none with as few is in fewer parts.
spec fn is_best(letters: [Char], given: [Given], dictionary: Dictionary, steps: [Step]) -> Bool {
  is_split(letters, given, dictionary, 0, steps) and every other: List<Step> {
    if is_split(letters, given, dictionary, 0, other) { cost(steps) <= cost(other) }
  }
}

spec fn cost(steps: [Step]) -> (Int, Int) { (steps.count(step => step.is_unknown), steps.size) }

// A split goes to the end of the run, and each of its steps is a known word or one unknown piece.
spec fn is_split(
  letters: [Char],
  given: [Given],
  dictionary: Dictionary,
  from: Int,
  steps: [Step],
) -> Bool {
  are_end_to_end(steps, from, letters.size) and every step in steps {
    if is_known(letters, given, dictionary, step.start, step.end) {
      not step.is_unknown
    } else {
      step.is_unknown and is_piece(given, step.start, step.end)
    }
  }
}

spec fn are_end_to_end(steps: [Step], from: Int, to: Int) -> Bool {
  (if steps.size == 0 { from } else { steps[steps.size - 1].end }) == to
    and every index, step in steps {
      step.start == (if index == 0 { from } else { steps[index - 1].end })
        and from <= step.start < step.end <= to
    }
}

// A word of the dictionary, or a piece that has a name or a link in it or begins with ๆ or ฯ.
spec fn is_known(
  letters: [Char],
  given: [Given],
  dictionary: Dictionary,
  start: Int,
  end: Int,
) -> Bool {
  if not (0 <= start < end <= letters.size
      and end <= given.size
      and is_edge(given, start)
      and is_edge(given, end)) {
    return false
  }

  dictionary.begins_word(letters[start..], end - start)
    or (is_piece(given, start, end)
      and (given[start..end].has(:sheltered) or letters[start] is 'ๆ' | 'ฯ'))
}

spec fn is_piece(given: [Given], start: Int, end: Int) -> Bool {
  is_edge(given, start)
    and is_edge(given, end)
    and every gap in start + 1..end { not is_edge(given, gap) }
}

spec fn is_edge(given: [Given], gap: Int) -> Bool {
  gap == 0 or gap == given.size or given.get(gap) == :free
}

spec fn follows(guesses: [Guess], letters: [Char], steps: [Step]) -> Bool {
  guesses.size == letters.size
    and every index in 0..steps.size { follows_step(guesses, letters, steps, index) }
}

// How the breaks that are given may differ from those of a split.
spec fn follows_step(guesses: [Guess], letters: [Char], steps: [Step], index: Int) -> Bool {
  step = steps.get(index) else return false
  if not (0 <= step.start < step.end <= guesses.size <= letters.size) { return false }

  // No break is added.
  if any gap in step.start + 1..step.end { guesses[gap].is_break } { return false }
  guess = guesses[step.start]
  if index == 0 { return guess.is_break }

  before = steps[index - 1]
  if guess.is_break and is_risky(letters, before, step) { return false }

  // Any other break beside an unknown piece may be taken away too. Either way it's shown as a
  // doubt.
  if before.is_unknown or step.is_unknown { return guess.is_doubtful }

  // Two known words are only joined if one is very short and one is beside an unknown piece.
  is_short = before.end - before.start <= 2 or step.end - step.start <= 2
  is_near = steps.get(index - 2)?.is_unknown == true or steps.get(index + 1)?.is_unknown == true
  guess.is_break or (guess.is_doubtful and is_short and is_near)
}

// Whether a break between two steps could part a vowel from its consonant, with no word to vouch
// for it. A vowel sign within the next two letters shows that an อ or a ว may begin a syllable.
spec fn is_risky(letters: [Char], before: Step, step: Step) -> Bool {
  gap = step.start
  is_lone_letter = step.is_unknown and step.end == gap + 1
  has_sign = any at in gap + 1..=gap + 2 {
    0 <= at < letters.size and thai.needs_letter_before(letters[at])
  }

  if could_be_vowel(letters, gap) and (is_lone_letter or (before.is_unknown and not has_sign)) {
    return true
  }

  // A known word such as ใน or ไป is taken to have all of its vowel.
  could_share_vowel(letters, gap)
    and (before.is_unknown
      or (is_lone_letter and (letters[gap - 2], letters[gap - 1]) is not ('ใ', _) | ('ไ', 'ป')))
}

spec fn could_share_vowel(letters: [Char], gap: Int) -> Bool {
  2 <= gap < letters.size
    and thai.needs_letter_after(letters[gap - 2])
    and thai.is_consonant(letters[gap - 1])
    and thai.is_consonant(letters[gap])
}

// อ, ว, ฤ and the second ร of รร can each be the vowel of the consonant before them.
spec fn could_be_vowel(letters: [Char], gap: Int) -> Bool {
  if not (1 <= gap < letters.size) { return false }
  at = if gap >= 2 and 0xE48 <= u32(letters[gap - 1]) <= 0xE4B { gap - 2 } else { gap - 1 }
  thai.is_consonant(letters[at])
    and (letters[gap] is 'อ' | 'ว' | 'ฤ' or (letters[gap - 1], letters[gap]) == ('ร', 'ร'))
}
