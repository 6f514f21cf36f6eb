// The copy as it was typed, and the boundaries that were set in it by hand.
import json { Json }
import ./edits { Edit }
import ./lines
import ./plain

pub type Choice = split | join
pub Choice is Json

// A choice between two letters of a template that have markup between them, or are typed as
// entities. The earlier one ends at `from`.
pub data Bridge { from: Size, letters: (Char, Char), choice: Choice }
pub Bridge is Json

// Both maps are keyed by the gap before the later letter, so an edit has to move the ones after it.
// Only `boundaries` knows how to move a bridge.
pub data Draft {
  text: Text = "",
  choices: Map<Int, Choice> = Map(),
  bridges: Map<Int, Bridge> = Map(),
}

pub Draft is Json

pub fn Draft.boundary_count(self) -> Int { @choices.size + @bridges.size }

// Some of a draft's letters. The rest is kept too, since a boundary is known by its surroundings.
pub data Stretch { draft: Draft, start: Size, end: Size }
  where start <= end <= draft.text.char_list().size

pub fn Stretch.letters(self) -> List<Char> { @draft.text.char_list()[@start..@end] }

// The draft once its text has been edited.
pub fn Draft.revised(self, change: Edit) -> Draft {
  spec unchanged = change.unchanged_gaps()
  claim result.text.char_list() == change.after

  // Each gap before what was replaced, and each gap after it, has the choice that it had.
  claim every gap in 1..change.after.size {
    if gap < change.start or change.before == change.after {
      result.choices.get(gap) == @choices.get(gap)
    } else if gap > change.end {
      result.choices.get(gap) == @choices.get(gap - change.growth())
    }
  }

  // Each gap of an unchanged line has the choice that it had, and no other gap that was pasted has
  // one of theirs.
  claim if change.before != change.after {
    (every gap, earlier in unchanged {
      if change.start <= gap <= change.end
          and has_same_neighbors(change.before, earlier, change.after, gap) {
        result.choices.get(gap) == @choices.get(earlier)
      }
    })
      and every gap, choice in result.choices {
        not (change.start <= gap <= change.end)
          or unchanged.has(gap)
          or any earlier, made in @choices {
            made == choice and not unchanged.values().has(earlier)
          }
      }
  }

  // No choice is made up, or lands between other letters than the two that it was set between.
  claim every gap, choice in result.choices {
    any earlier, made in @choices {
      made == choice and has_same_neighbors(change.before, earlier, change.after, gap)
    }
  }

  origins = change.origins()
  var choices = Map<Int, Choice>()
  for gap in 1..origins.size {
    invariant every other: Int {
      choices.get(other)
        == (if 1 <= other < gap { @choice_for(other, origins[other], change) } else { none })
    }

    if @choice_for(gap, origins[gap], change) is some(choice) { choices[gap] = choice }
  }

  Draft { text: Text.from_chars(change.after), choices }
}

// The choice that a gap of the new text inherits from the one that it was.
fn Draft.choice_for(self, gap: Int, origin: Int?, change: Edit) -> Choice? {
  earlier = try origin
  if not has_same_neighbors(change.before, earlier, change.after, gap) { return none }
  @choices.get(earlier)
}

// The draft with no break points or joiners in its text. Each choice stays with the letter after
// it.
pub fn Draft.without_marks(self) -> Draft {
  spec letters = @text.char_list()
  claim result.text.char_list() == plain.without_marks(letters)
  claim every at, letter in letters {
    plain.is_mark(letter) or result.choices.get(kept_before(letters, at)) == @choices.get(at)
  }

  var kept = List<Char>(), choices = Map<Int, Choice>()
  for at, letter in @text.char_list() {
    invariant kept == plain.without_marks(letters[..at]) and kept.size == kept_before(letters, at)
    invariant every gap, _ in choices { gap < kept.size }
    invariant every done in 0..at {
      plain.is_mark(letters[done])
        or (kept_before(letters, done) < kept.size
          and choices.get(kept_before(letters, done)) == @choices.get(done))
    }

    if plain.is_mark(letter) { continue }
    if @choices.get(at) is some(choice) { choices[kept.size] = choice }
    kept.push(letter)
  }

  Draft { text: Text.from_chars(kept), choices }
}

spec fn kept_before(letters: [Char], at: Int) -> Int {
  require 0 <= at <= letters.size

  letters[..at].count(letter => not plain.is_mark(letter))
}

pub fn has_same_neighbors(before: [Char], earlier: Int, after: [Char], gap: Int) -> Bool {
  0 < earlier < before.size
    and 0 < gap < after.size
    and before[earlier - 1] == after[gap - 1]
    and before[earlier] == after[gap]
}

// From the field to the draft: the claims above, for whatever selection and caret it reports.
pub proof fn choices_survive_edits(draft: Draft, text: Str, selection_start: Size, caret: Size) {
  spec before = draft.text.char_list()
  spec after = text.char_list()
  spec moved = draft.revised(Edit.between(draft.text, text, selection_start, caret)).choices
  spec unchanged = lines.unchanged_gaps(before, (0, before.size), after, (0, after.size))

  // Whatever was replaced, each gap before it and each gap after it has the choice that it had.
  claim every start in 0..=caret {
    if edits.is_edit(before, after, start, caret)
        and (start <= selection_start or before == after) {
      (every gap in 1..start { moved.get(gap) == draft.choices.get(gap) })
        and every gap in caret + 1..after.size {
          moved.get(gap) == draft.choices.get(gap - (after.size - before.size))
        }
    }
  }

  // When a new version is pasted over all of it, each gap of an unchanged line has the choice that
  // it had, and no other gap has one of theirs.
  claim if selection_start == 0 and caret == after.size and before != after {
    (every gap, earlier in unchanged {
      if has_same_neighbors(before, earlier, after, gap) {
        moved.get(gap) == draft.choices.get(earlier)
      }
    })
      and every gap, choice in moved {
        unchanged.has(gap) or any earlier, made in draft.choices {
          made == choice and not unchanged.values().has(earlier)
        }
      }
  }
}
