// Gives text that was removed its boundaries back when it's pasted.
import ./draft { Choice, Draft }
import ./lines

// Some of a draft's letters. The rest is kept too, since a boundary is known by its surroundings.
pub data Stretch { draft: Draft, start: Size, end: Size }
  where start <= end <= draft.text.char_list().size

pub fn Stretch.letters(self) -> List<Char> { @draft.text.char_list()[@start..@end] }

// What an edit took out of one draft, and what it put into the next.
pub data Replacement { removed: Stretch, inserted: Stretch }

// This is told where the selection began, and where the edit left the caret.
pub fn Replacement.between(
  before: Draft,
  after: Draft,
  selection_start: Size,
  caret: Size,
) -> Replacement {
  (was, now) = (before.text.char_list(), after.text.char_list())
  (start, tail) = draft.unselected_ends(was, now, selection_start, caret)
  (removed_end, end) = (was.size - tail, now.size - tail)
  Replacement {
    removed: Stretch { draft: before, start, end: removed_end },
    inserted: Stretch { draft: after, start, end },
  }
}

// Typing into a gap loses its boundary too, but removes nothing that could be pasted.
pub fn Replacement.took_a_boundary(self) -> Bool {
  @removed.start < @removed.end
    and @inserted.draft.boundary_count() < @removed.draft.boundary_count()
}

// The gaps of the lines that are in both drafts, as they're counted in the later one.
pub fn Replacement.unchanged_gaps(self) -> List<Int> {
  (was, now) = (@removed.draft.text.char_list(), @inserted.draft.text.char_list())
  old_lines = lines.within(was, @removed.start, @removed.end)
  lines.origins(was, old_lines, now, lines.within(now, @inserted.start, @inserted.end)).keys()
}

// The draft that `pasted` is in, with the choices that it would have had if it had been pasted over
// `removed`. A choice that it has already is newer than those, and stays.
pub fn restored(pasted: Stretch, removed: Stretch) -> Draft {
  spec before = removed.draft.text.char_list()
  spec after = pasted.draft.text.char_list()
  claim result.text == pasted.draft.text

  // No choice is lost or changed, and none is added to the rest of the copy.
  claim every gap: Int {
    if pasted.draft.choices.has(gap) or not (pasted.start <= gap <= pasted.end) {
      result.choices.get(gap) == pasted.draft.choices.get(gap)
    }
  }

  // One that comes back is between the same two letters as before.
  claim every gap, choice in result.choices {
    pasted.draft.choices.has(gap) or any earlier, made in removed.draft.choices {
      made == choice and draft.has_same_neighbors(before, earlier, after, gap)
    }
  }

  // If the same letters are pasted, every choice among them comes back.
  claim if after[pasted.start..pasted.end] == before[removed.start..removed.end] {
    every gap in pasted.start + 1..pasted.end {
      pasted.draft.choices.has(gap)
        or result.choices.get(gap) == removed.draft.choices.get(gap - pasted.start + removed.start)
    }
  }

  (was, now) = (removed.draft.text.char_list(), pasted.draft.text.char_list())
  in_place = was[..removed.start] + now[pasted.start..pasted.end] + was[removed.end..]
  shift = removed.start - pasted.start
  carried =
    removed.draft.revised(Text.from_chars(in_place), removed.start, pasted.end + shift).choices
  prove if now[pasted.start..pasted.end] == was[removed.start..removed.end] {
    in_place == was
      and every gap in 1..removed.end { carried.get(gap) == removed.draft.choices.get(gap) }
  }

  var choices = copy pasted.draft.choices
  for gap in pasted.start..=pasted.end {
    invariant every later in gap..=pasted.end {
      choices.get(later) == pasted.draft.choices.get(later)
    }

    invariant every done in pasted.start + 1..min(gap, pasted.end) {
      pasted.draft.choices.has(done) or choices.get(done) == carried.get(done + shift)
    }

    // At either end, one of the two letters wasn't pasted, and may be another now.
    if choices.has(gap) or not draft.has_same_neighbors(in_place, gap + shift, now, gap) {
      continue
    }

    if carried.get(gap + shift) is some(choice) { choices[gap] = choice }
  }

  Draft { ..pasted.draft, choices }
}
