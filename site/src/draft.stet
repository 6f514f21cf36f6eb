// The copy as it was typed, and the boundaries that were set in it by hand.
import json { Json }

pub type Choice = split | join
pub Choice is Json

// A choice between two letters of a template that have markup between them, or are typed as
// entities. The earlier one ends at `from`.
pub data Bridge { from: Size, letters: (Char, Char), choice: Choice }
pub Bridge is Json

// Both maps are keyed by the gap before the later letter, so an edit has to move the ones after it.
// `revision` does that.
pub data Draft {
  text: Text = "",
  choices: Map<Int, Choice> = Map(),
  bridges: Map<Int, Bridge> = Map(),
}

pub Draft is Json

pub fn Draft.boundary_count(self) -> Int { @choices.size + @bridges.size }

// Takes away the boundary before a letter that was typed.
pub fn Draft.forget(edit self, gap: Int) {
  _ = @choices.swap_remove(gap)
  _ = @bridges.swap_remove(gap)
}

// Some of a draft's letters. The rest is kept too, since a boundary is known by its surroundings.
pub data Stretch { draft: Draft, start: Size, end: Size }
  where start <= end <= draft.text.char_list().size

pub fn Stretch.letters(self) -> List<Char> { @draft.text.char_list()[@start..@end] }
