// Gives text that was removed its boundaries back when it's pasted.
import ./draft { Draft, Stretch }
import ./edits { Edit }

// Typing into a gap loses its boundary too, but removes nothing that could be pasted.
pub fn took_a_boundary(before: Draft, change: Edit, after: Draft) -> Bool {
  change.start < change.removed_end and after.boundary_count() < before.boundary_count()
}

// The draft that `pasted` is in, with the choices that it would have had if it had been pasted over
// `removed`. A choice that it has already is newer than those, and stays.
pub fn restored(pasted: Stretch, removed: Stretch) -> Draft {
  spec before = removed.draft.text.char_list()
  spec after = pasted.draft.text.char_list()
  claim result.text == pasted.draft.text

  // No choice is lost or changed, and none is added to the rest of the copy.
  claim every gap: Int {
    if pasted.draft.choices.has(gap) or not (pasted.start <= gap <= pasted.end) {
      result.choices.get(gap) == pasted.draft.choices.get(gap)
    }
  }

  // One that comes back is between the same two letters as before.
  claim every gap, choice in result.choices {
    pasted.draft.choices.has(gap) or any earlier, made in removed.draft.choices {
      made == choice and draft.has_same_neighbors(before, earlier, after, gap)
    }
  }

  // If the same letters are pasted, every choice among them comes back.
  claim if after[pasted.start..pasted.end] == before[removed.start..removed.end] {
    every gap in pasted.start + 1..pasted.end {
      pasted.draft.choices.has(gap)
        or result.choices.get(gap) == removed.draft.choices.get(gap - pasted.start + removed.start)
    }
  }

  (was, now) = (removed.draft.text.char_list(), pasted.draft.text.char_list())
  in_place = Edit.replacing(was, removed.start, removed.end, now[pasted.start..pasted.end])
  shift = removed.start - pasted.start
  carried = removed.draft.revised(in_place).choices
  prove if now[pasted.start..pasted.end] == was[removed.start..removed.end] {
    in_place.after == was
      and every gap in 1..removed.end { carried.get(gap) == removed.draft.choices.get(gap) }
  }

  var choices = copy pasted.draft.choices
  for gap in pasted.start..=pasted.end {
    invariant every later in gap..=pasted.end {
      choices.get(later) == pasted.draft.choices.get(later)
    }

    invariant every done in pasted.start + 1..min(gap, pasted.end) {
      pasted.draft.choices.has(done) or choices.get(done) == carried.get(done + shift)
    }

    // At either end, one of the two letters wasn't pasted, and may be another now.
    if choices.has(gap) or not draft.has_same_neighbors(in_place.after, gap + shift, now, gap) {
      continue
    }

    if carried.get(gap + shift) is some(choice) { choices[gap] = choice }
  }

  Draft { ..pasted.draft, choices }
}
