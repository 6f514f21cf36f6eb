// Text's rules for the boundaries that were set by hand, which go by the letters as they're typed.
// They only move a draft's choices, and know nothing of its bridges.
import ./draft { Choice, Draft, Stretch }
import ./edits { Edit }
import ./lines
import ./plain

// The choices that are left after an edit, at their new gaps.
pub fn move_choices(choices: Map<Int, Choice>, change: Edit) -> Map<Int, Choice> {
  spec unchanged = change.unchanged_gaps()

  // Each gap before what was replaced, and each gap after it, has the choice that it had.
  claim every gap in 1..change.after.size {
    if gap < change.start or change.before == change.after {
      result.get(gap) == choices.get(gap)
    } else if gap > change.end {
      result.get(gap) == choices.get(gap - change.growth())
    }
  }

  // Each gap of an unchanged line has the choice that it had, and no other gap that was pasted has
  // one of theirs.
  claim if change.before != change.after {
    (every gap, earlier in unchanged {
      if change.start <= gap <= change.end
          and has_same_neighbors(change.before, earlier, change.after, gap) {
        result.get(gap) == choices.get(earlier)
      }
    })
      and every gap, choice in result {
        not (change.start <= gap <= change.end)
          or unchanged.has(gap)
          or any earlier, made in choices { made == choice and not unchanged.values().has(earlier) }
      }
  }

  // No choice is made up, or lands between other letters than the two that it was set between.
  claim every gap, choice in result {
    any earlier, made in choices {
      made == choice and has_same_neighbors(change.before, earlier, change.after, gap)
    }
  }

  if choices.is_empty() { return Map() }
  origins = change.origins()
  var moved = Map<Int, Choice>()
  for gap in 1..origins.size {
    invariant every other: Int {
      moved.get(other)
        == (if 1 <= other < gap {
          inherited_choice(choices, change, other, origins[other])
        } else {
          none
        })
    }

    if inherited_choice(choices, change, gap, origins[gap]) is some(choice) { moved[gap] = choice }
  }

  moved
}

// The choice that a gap of the new text inherits from the one that it was.
fn inherited_choice(choices: Map<Int, Choice>, change: Edit, gap: Int, origin: Int?) -> Choice? {
  earlier = try origin
  if not has_same_neighbors(change.before, earlier, change.after, gap) { return none }
  choices.get(earlier)
}

fn has_same_neighbors(before: [Char], earlier: Int, after: [Char], gap: Int) -> Bool {
  0 < earlier < before.size
    and 0 < gap < after.size
    and before[earlier - 1] == after[gap - 1]
    and before[earlier] == after[gap]
}

// From the field to the draft: the claims of `move_choices`, for whatever selection it reports.
pub proof fn choices_survive_edits(original: Draft, text: Str, selection_start: Size, caret: Size) {
  spec before = original.text.char_list()
  spec after = text.char_list()
  spec change = Edit.between(original.text, text, selection_start, caret)
  spec unchanged = lines.match_unchanged(before, (0, before.size), after, (0, after.size))

  // Whatever was replaced, each gap before it and each gap after it has the choice that it had.
  claim if move_choices(original.choices, change) returns moved {
    every start in 0..=caret {
      if edits.is_edit(before, after, start, caret)
          and (start <= selection_start or before == after) {
        (every gap in 1..start { moved.get(gap) == original.choices.get(gap) })
          and every gap in caret + 1..after.size {
            moved.get(gap) == original.choices.get(gap - (after.size - before.size))
          }
      }
    }
  }

  // When a new version is pasted over all of it, each gap of an unchanged line has the choice that
  // it had, and no other gap has one of theirs.
  claim if move_choices(original.choices, change) returns moved {
    if selection_start == 0
        and caret == after.size
        and before != after
        and change.unchanged_gaps() returns _ {
      (every gap, earlier in unchanged {
        if has_same_neighbors(before, earlier, after, gap) {
          moved.get(gap) == original.choices.get(earlier)
        }
      })
        and every gap, choice in moved {
          unchanged.has(gap) or any earlier, made in original.choices {
            made == choice and not unchanged.values().has(earlier)
          }
        }
    }
  }
}

// The draft that `pasted` is in, with the choices that it would have had if it had been pasted over
// `removed`. A choice that it has already is newer than those, and stays.
pub fn recover_choices(pasted: Stretch, removed: Stretch) -> Draft {
  spec before = removed.draft.text.char_list()
  spec after = pasted.draft.text.char_list()
  claim result.text == pasted.draft.text

  // No choice is lost or changed, and none is added to the rest of the copy.
  claim every gap: Int {
    if pasted.draft.choices.has(gap) or not (pasted.start <= gap <= pasted.end) {
      result.choices.get(gap) == pasted.draft.choices.get(gap)
    }
  }

  // One that comes back is between the same two letters as before.
  claim every gap, choice in result.choices {
    pasted.draft.choices.has(gap) or any earlier, made in removed.draft.choices {
      made == choice and has_same_neighbors(before, earlier, after, gap)
    }
  }

  // If the same letters are pasted, every choice among them comes back.
  claim if after[pasted.start..pasted.end] == before[removed.start..removed.end] {
    every gap in pasted.start + 1..pasted.end {
      pasted.draft.choices.has(gap)
        or result.choices.get(gap) == removed.draft.choices.get(gap - pasted.start + removed.start)
    }
  }

  if removed.draft.choices.is_empty() { return pasted.draft }
  (was, now) = (removed.draft.text.char_list(), pasted.draft.text.char_list())
  in_place = Edit.replacing(was, removed.start, removed.end, now[pasted.start..pasted.end])
  shift = removed.start - pasted.start
  moved = move_choices(removed.draft.choices, in_place)
  prove if now[pasted.start..pasted.end] == was[removed.start..removed.end] {
    in_place.after == was
      and every gap in 1..removed.end { moved.get(gap) == removed.draft.choices.get(gap) }
  }

  var choices = copy pasted.draft.choices
  for gap in pasted.start..=pasted.end {
    invariant every later in gap..=pasted.end {
      choices.get(later) == pasted.draft.choices.get(later)
    }

    invariant every done in pasted.start + 1..min(gap, pasted.end) {
      pasted.draft.choices.has(done) or choices.get(done) == moved.get(done + shift)
    }

    // At either end, one of the two letters wasn't pasted, and may be another now.
    if choices.has(gap) or not has_same_neighbors(in_place.after, gap + shift, now, gap) {
      continue
    }

    if moved.get(gap + shift) is some(choice) { choices[gap] = choice }
  }

  Draft { ..pasted.draft, choices }
}

// The draft with no break points or joiners in its text. Each choice stays with the letter after
// it.
pub fn drop_marks(before: Draft) -> Draft {
  spec letters = before.text.char_list()
  claim result.text.char_list() == plain.without_marks(letters)
  claim every at, letter in letters {
    plain.is_mark(letter) or result.choices.get(kept_before(letters, at)) == before.choices.get(at)
  }

  var kept = List<Char>(), choices = Map<Int, Choice>()
  for at, letter in before.text.char_list() {
    invariant kept == plain.without_marks(letters[..at]) and kept.size == kept_before(letters, at)
    invariant every gap, _ in choices { gap < kept.size }
    invariant every done in 0..at {
      plain.is_mark(letters[done])
        or (kept_before(letters, done) < kept.size
          and choices.get(kept_before(letters, done)) == before.choices.get(done))
    }

    if plain.is_mark(letter) { continue }
    if before.choices.get(at) is some(choice) { choices[kept.size] = choice }
    kept.push(letter)
  }

  Draft { text: Text.from_chars(kept), choices }
}

spec fn kept_before(letters: [Char], at: Int) -> Int {
  require 0 <= at <= letters.size

  letters[..at].count(letter => not plain.is_mark(letter))
}
