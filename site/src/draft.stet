// The copy as it was typed, and the boundaries that were set in it by hand.
import diff
import json { Json }
import ./lines
import ./plain

pub type Choice = split | join
pub Choice is Json

// A choice between two letters of a template that have markup between them, or are typed as
// entities. The earlier one ends at `from`.
pub data Bridge { from: Size, letters: (Char, Char), choice: Choice }
pub Bridge is Json

// Both maps are keyed by the gap before the later letter, so an edit has to move the ones after it.
// Only `boundaries` knows how to move a bridge.
pub data Draft {
  text: Text = "",
  choices: Map<Int, Choice> = Map(),
  bridges: Map<Int, Bridge> = Map(),
}

pub Draft is Json

pub fn Draft.boundary_count(self) -> Int { @choices.size + @bridges.size }

// The draft once its text has been edited. The selection began `selection_start` letters in, and
// the edit left the caret at `caret`.
pub fn Draft.revised(self, text: Str, selection_start: Size, caret: Size) -> Draft {
  spec before = @text.char_list()
  spec after = text.char_list()
  spec growth = after.size - before.size
  spec unchanged = unchanged_within(before, after, 0, 0)
  claim result.text == text

  // Whatever was replaced, each gap before it and each gap after it has the choice that it had.
  claim every start in 0..=caret {
    if is_edit(before, after, start, caret) and (start <= selection_start or before == after) {
      (every gap in 1..start { result.choices.get(gap) == @choices.get(gap) })
        and every gap in caret + 1..after.size {
          result.choices.get(gap) == @choices.get(gap - growth)
        }
    }
  }

  // When a new version is pasted over all of it, each gap of an unchanged line has the choice that
  // it had, and no other gap has one of theirs.
  claim if selection_start == 0 and caret == after.size and before != after {
    (every gap, earlier in unchanged {
      if has_same_neighbors(before, earlier, after, gap) {
        result.choices.get(gap) == @choices.get(earlier)
      }
    })
      and every gap, choice in result.choices {
        unchanged.has(gap) or any earlier, made in @choices {
          made == choice and not unchanged.values().has(earlier)
        }
      }
  }

  // No choice is made up, or lands between other letters than the two that it was set between.
  claim every gap, choice in result.choices {
    any earlier, made in @choices {
      made == choice and has_same_neighbors(before, earlier, after, gap)
    }
  }

  (was, now) = (@text.char_list(), text.char_list())
  change = Change.between(was, now, selection_start, caret)
  var choices = Map<Int, Choice>()
  for gap in 1..now.size {
    invariant every other: Int {
      choices.get(other)
        == (if 1 <= other < gap { @choice_for(other, change, was, now) } else { none })
    }

    if @choice_for(gap, change, was, now) is some(choice) { choices[gap] = choice }
  }

  Draft { text, choices }
}

// The draft with no break points or joiners in its text. Each choice stays with the letter after
// it.
pub fn Draft.without_marks(self) -> Draft {
  spec letters = @text.char_list()
  claim result.text.char_list() == plain.without_marks(letters)
  claim every at, letter in letters {
    plain.is_mark(letter) or result.choices.get(kept_before(letters, at)) == @choices.get(at)
  }

  var kept = List<Char>(), choices = Map<Int, Choice>()
  for at, letter in @text.char_list() {
    invariant kept == plain.without_marks(letters[..at]) and kept.size == kept_before(letters, at)
    invariant every gap, _ in choices { gap < kept.size }
    invariant every done in 0..at {
      plain.is_mark(letters[done])
        or (kept_before(letters, done) < kept.size
          and choices.get(kept_before(letters, done)) == @choices.get(done))
    }

    if plain.is_mark(letter) { continue }
    if @choices.get(at) is some(choice) { choices[kept.size] = choice }
    kept.push(letter)
  }

  Draft { text: Text.from_chars(kept), choices }
}

spec fn kept_before(letters: [Char], at: Int) -> Int {
  require 0 <= at <= letters.size

  letters[..at].count(letter => not plain.is_mark(letter))
}

// Whether `after` is `before` with one stretch replaced by what's now from `start` to `end`.
pub spec fn is_edit(before: [Char], after: [Char], start: Int, end: Int) -> Bool {
  removed_end = end + before.size - after.size
  0 <= start <= end <= after.size
    and start <= removed_end
    and before[..start] == after[..start]
    and before[removed_end..] == after[end..]
}

// The choice that a gap of the new text inherits.
fn Draft.choice_for(self, gap: Int, change: Change, before: [Char], after: [Char]) -> Choice? {
  earlier = try change.origin_of(gap)
  if has_same_neighbors(before, earlier, after, gap) { @choices.get(earlier) } else { none }
}

pub fn has_same_neighbors(before: [Char], earlier: Int, after: [Char], gap: Int) -> Bool {
  0 < earlier < before.size
    and 0 < gap < after.size
    and before[earlier - 1] == after[gap - 1]
    and before[earlier] == after[gap]
}

// How a text became another. The letters before `start`, and from `end` on, weren't touched.
data Change { start: Int, end: Int, growth: Int, untouched_within: Map<Int, Int> }

fn Change.between(before: [Char], after: [Char], selection_start: Size, caret: Size) -> Change {
  claim result.growth == after.size - before.size
  claim is_edit(before, after, result.start, result.end)
  claim every start in 0..=caret {
    if is_edit(before, after, start, caret) and (start <= selection_start or before == after) {
      start <= result.start and result.end <= caret
    }
  }

  // A paste that changes nothing has nothing to match.
  first = if before == after { caret } else { selection_start }
  (start, tail) = unselected_ends(before, after, first, caret)
  end = after.size - tail
  untouched_within = match_gaps(before, after, start, tail)
  Change { start, end, growth: after.size - before.size, untouched_within }
}

// How many letters lay before what an edit replaced, and how many after it. The texts alone can't
// say that a selection was replaced by letters that begin or end like it.
pub fn unselected_ends(
  before: [Char],
  after: [Char],
  selection_start: Size,
  caret: Size,
) -> (Size, Size) {
  tail = before.common_suffix(after[min(caret, after.size)..]).size
  end = min(selection_start, after.size - tail)
  (before[..before.size - tail].common_prefix(after[..end]).size, tail)
}

// How many letters are the same at the start, and how many at the end, which has at least `tail`.
pub fn same_ends(before: [Char], after: [Char], tail: Size) -> (Size, Size) {
  start = before[..before.size - tail].common_prefix(after[..after.size - tail]).size
  (start, before[start..].common_suffix(after[start..]).size)
}

// Where a gap of the new text was in the old one.
fn Change.origin_of(self, gap: Int) -> Int? {
  if gap < @start { return gap }
  if gap > @end { return gap - @growth }
  @untouched_within.get(gap)
}

// Pasting a whole new version over the old one can change several places at once. This says where
// each gap that's among those changes came from, if it's as it was.
fn match_gaps(before: [Char], after: [Char], start: Size, tail: Size) -> Map<Int, Int> {
  spec unchanged = unchanged_within(before, after, start, tail)
  claim every gap, earlier in unchanged { result.get(gap) == earlier }
  claim every gap, earlier in result { unchanged.has(gap) or not unchanged.values().has(earlier) }

  (removed_end, end) = (before.size - tail, after.size - tail)
  var origins = unchanged_within(before, after, start, tail)
  var taken = Set.of(origins.values())

  // The lines that have changed share out what's left, first by the two ends that are the same.
  (same_start, same_tail) = same_ends(before, after, tail)
  for gap in start..=end {
    invariant every from in unchanged.values() { taken.has(from) }
    invariant every other, from in origins {
      unchanged.has(other) or not unchanged.values().has(from)
    }

    if same_start <= gap <= after.size - same_tail { continue }
    earlier = if gap < same_start { gap } else { gap + removed_end - end }
    if origins.has(gap) or taken.has(earlier) { continue }
    origins[gap] = earlier
    taken.add(earlier)
  }

  was = gaps_from(start, removed_end).filter(gap => not taken.has(gap))
  now = gaps_from(start, end).filter(gap => not origins.has(gap))
  prove every gap in was { not unchanged.values().has(gap) }
  for at, earlier in match_surroundings(before, was, after, now) {
    invariant every gap, from in origins { unchanged.has(gap) or not unchanged.values().has(from) }

    origins[now[at]] = was[earlier]
  }

  origins
}

// Where each gap of an unchanged line came from, among the lines that the edit touched.
fn unchanged_within(before: [Char], after: [Char], start: Size, tail: Size) -> Map<Int, Int> {
  old_lines = lines.within(before, start, before.size - tail)
  lines.origins(before, old_lines, after, lines.within(after, start, after.size - tail))
}

fn gaps_from(first: Int, last: Int) -> List<Int> {
  List.filled_by(last - first + 1, at => first + at)
}

// For each of the gaps in `now` whose surroundings are as they were, which of `was` it is.
fn match_surroundings(before: [Char], was: [Int], after: [Char], now: [Int]) -> Map<Int, Int> {
  var origins = Map<Int, Int>()

  // Surroundings that each version has just once show where a gap went, even if it has moved.
  for reach in least_reach..=most_reach {
    places = lone_places(contexts(before, was, reach))
    for context, at in lone_places(contexts(after, now, reach)) {
      if places.get(context) is some(earlier) { origins[at] = earlier }
    }
  }

  // Those that are repeated can only be told apart by their order.
  taken = Set.of(origins.values())
  for item in diff.items(contexts(before, was, least_reach), contexts(after, now, least_reach)) {
    :same(earlier, at) = item else continue
    if not origins.has(at) and not taken.has(earlier) { origins[at] = earlier }
  }

  origins
}

// With fewer letters than this on each side, gaps in unrelated texts would match by chance.
const least_reach = 3

// It can take more to tell two phrases apart, such as ดวงตากลมโต and นั่งตากลมเย็น.
const most_reach = 8

// The letters on a gap's left, and those on its right.
type Context = (Text, Text)

fn contexts(letters: [Char], gaps: [Int], reach: Int) -> List<Context> {
  gaps.map(gap => {
    left = Text.from_chars(letters[max(gap - reach, 0)..gap])
    (left, Text.from_chars(letters[gap..min(gap + reach, letters.size)]))
  })
}

// The place of each item that occurs just once.
fn lone_places(items: [Context]) -> Map<Context, Int> {
  var places = Map<Context, Int>(), repeated = Set<Context>()
  for at, item in items {
    if places.has(item) { repeated.add(item) } else { places[item] = at }
  }

  places.retain((item, _) => not repeated.has(item))
  places
}
