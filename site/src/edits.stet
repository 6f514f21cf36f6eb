// One edit to the copy, and where each gap of the new text came from.
import diff
import ./draft { Draft, Stretch }
import ./lines

// The letters of `before` from `start` to `removed_end` were replaced by those of `after` from
// `start` to `end`.
pub type Edit {
  pub readonly before: List<Char>,
  pub readonly after: List<Char>,
  pub readonly start: Size,
  pub readonly removed_end: Size,
  pub readonly end: Size,
}
  claim is_edit(@before, @after, @start, @end) and @before.size - @removed_end == @after.size - @end

// Whether `after` is `before` with one stretch replaced by what's now from `start` to `end`.
pub spec fn is_edit(before: [Char], after: [Char], start: Int, end: Int) -> Bool {
  removed_end = end + before.size - after.size
  0 <= start <= end <= after.size
    and start <= removed_end
    and before[..start] == after[..start]
    and before[removed_end..] == after[end..]
}

// The edit that the field reports. Its selection began `selection_start` letters in, and its caret
// was left at `caret`. The texts alone can't say that a selection was replaced by letters that
// begin or end like it.
pub fn Edit.between(old_text: Str, new_text: Str, selection_start: Size, caret: Size) -> Edit {
  claim result.before == old_text.char_list() and result.after == new_text.char_list()

  // It takes in nothing outside the selection, and all of the copy if that was selected.
  claim every start in 0..=min(selection_start, caret) {
    if is_edit(result.before, result.after, start, caret) {
      start <= result.start and result.end <= caret
    }
  }

  claim if selection_start == 0 and caret == result.after.size {
    result.start == 0 and result.end == caret
  }

  (before, after) = (old_text.char_list(), new_text.char_list())
  tail = before.common_suffix(after[min(caret, after.size)..]).size
  (removed_end, end) = (before.size - tail, after.size - tail)
  start = before[..removed_end].common_prefix(after[..min(selection_start, end)]).size
  Edit { before, after, start, removed_end, end }
}

// The edit that puts `inserted` in place of the letters from `start` to `removed_end`.
pub fn Edit.replacing(before: [Char], start: Size, removed_end: Size, inserted: [Char]) -> Edit {
  require start <= removed_end <= before.size

  after = before[..start] + inserted + before[removed_end..]
  Edit { before, after, start, removed_end, end: start + inserted.size }
}

pub fn Edit.growth(self) -> Int { @end - @removed_end }

// The same edit, less the letters at either end that it replaced by their like.
pub fn Edit.narrowed(self) -> Edit {
  start = @before[..@removed_end].common_prefix(@after[..@end]).size
  tail = @before[start..].common_suffix(@after[start..]).size
  Edit { ..self, start, removed_end: @before.size - tail, end: @after.size - tail }
}

// What the edit took out of the old draft, and what it put into the new one.
pub fn Edit.removed_from(self, old_draft: Draft) -> Stretch {
  Stretch { draft: old_draft, start: @start, end: @removed_end }
}

pub fn Edit.inserted_in(self, new_draft: Draft) -> Stretch {
  Stretch { draft: new_draft, start: @start, end: @end }
}

// Where each gap of an unchanged line came from, among the lines that the edit touched.
pub fn Edit.unchanged_gaps(self) -> Map<Int, Int> {
  lines.match_unchanged(@before, (@start, @removed_end), @after, (@start, @end))
}

// For the gap before each letter of the new text, where it was in the old one.
pub fn Edit.origins(self) -> List<Int?> {
  // A paste that changes nothing has nothing to match.
  if @before == @after { return List.filled_by(@after.size, gap => some(Int(gap))) }

  within = @origins_within()
  List.filled_by(@after.size, gap => {
    if gap < @start { return some(Int(gap)) }
    if gap > @end { return some(gap - @growth()) }
    within.get(gap)
  })
}

// Pasting a whole new version over the old one can change several places at once. This says where
// each gap that's among those changes came from, if it's as it was.
fn Edit.origins_within(self) -> Map<Int, Int> {
  spec unchanged = @unchanged_gaps()
  claim every gap, earlier in unchanged { result.get(gap) == earlier }
  claim every gap, earlier in result { unchanged.has(gap) or not unchanged.values().has(earlier) }

  var origins = @unchanged_gaps()
  var taken = Set.of(origins.values())

  // The lines that have changed share out what's left, first by the two ends that are the same.
  differing = @narrowed()
  for gap in @start..=@end {
    invariant every from in unchanged.values() { taken.has(from) }
    invariant every other, from in origins {
      unchanged.has(other) or not unchanged.values().has(from)
    }

    if differing.start <= gap <= differing.end { continue }
    earlier = if gap < differing.start { gap } else { gap - @growth() }
    if origins.has(gap) or taken.has(earlier) { continue }
    origins[gap] = earlier
    taken.add(earlier)
  }

  was = gaps_from(@start, @removed_end).filter(gap => not taken.has(gap))
  now = gaps_from(@start, @end).filter(gap => not origins.has(gap))
  prove every gap in was { not unchanged.values().has(gap) }
  for at, earlier in match_surroundings(@before, was, @after, now) {
    invariant every gap, from in origins { unchanged.has(gap) or not unchanged.values().has(from) }

    origins[now[at]] = was[earlier]
  }

  origins
}

fn gaps_from(first: Int, last: Int) -> List<Int> {
  List.filled_by(last - first + 1, at => first + at)
}

// For each of the gaps in `now` whose surroundings are as they were, which of `was` it is.
fn match_surroundings(before: [Char], was: [Int], after: [Char], now: [Int]) -> Map<Int, Int> {
  var origins = Map<Int, Int>()

  // Surroundings that each version has just once show where a gap went, even if it has moved.
  for reach in least_reach..=most_reach {
    places = lone_places(contexts(before, was, reach))
    for context, at in lone_places(contexts(after, now, reach)) {
      if places.get(context) is some(earlier) { origins[at] = earlier }
    }
  }

  // Those that are repeated can only be told apart by their order.
  taken = Set.of(origins.values())
  for item in diff.items(contexts(before, was, least_reach), contexts(after, now, least_reach)) {
    :same(earlier, at) = item else continue
    if not origins.has(at) and not taken.has(earlier) { origins[at] = earlier }
  }

  origins
}

// With fewer letters than this on each side, gaps in unrelated texts would match by chance.
const least_reach = 3

// It can take more to tell two phrases apart, such as ดวงตากลมโต and นั่งตากลมเย็น.
const most_reach = 8

// The letters on a gap's left, and those on its right.
type Context = (Text, Text)

fn contexts(letters: [Char], gaps: [Int], reach: Int) -> List<Context> {
  gaps.map(gap => {
    left = Text.from_chars(letters[max(gap - reach, 0)..gap])
    (left, Text.from_chars(letters[gap..min(gap + reach, letters.size)]))
  })
}

// The place of each item that occurs just once.
fn lone_places(items: [Context]) -> Map<Context, Int> {
  var places = Map<Context, Int>(), repeated = Set<Context>()
  for at, item in items {
    if places.has(item) { repeated.add(item) } else { places[item] = at }
  }

  places.retain((item, _) => not repeated.has(item))
  places
}
