// Keeps the boundaries that were set by hand between the same two letters, whatever markup comes
// between those. In Text, `draft` and `removal` move the choices, and only the bridges are left.
import ./draft { Bridge, Choice, Draft }
import ./markup
import ./plain
import ./removal { Replacement, Stretch }
import ./template { Template }

// The choices of a draft, by their gaps in its visible text.
pub fn seen(draft: Draft, template: Template) -> Map<Int, Choice> {
  claim every gap in 1..template.glyphs.size { result.get(gap) == counted(draft, template, gap) }

  var choices = Map<Int, Choice>()
  for gap in 1..template.glyphs.size {
    invariant every other in 1..template.glyphs.size {
      choices.get(other) == (if other < gap { counted(draft, template, other) } else { none })
    }

    found = boundary_at(draft, template.letters, template.start_of(gap)) else continue
    if found == bridge_over(template, gap, found.choice) { choices[gap] = found.choice }
  }

  choices
}

// A boundary counts just where the reader sees its own two letters side by side.
spec fn counted(draft: Draft, template: Template, gap: Int) -> Choice? {
  if not (0 < gap < template.glyphs.size) { return none }
  bridge = try boundary_at(draft, template.letters, template.start_of(gap))
  letters = (template.glyphs[gap - 1].letter, template.glyphs[gap].letter)
  if bridge.from == template.end_of(gap - 1) and bridge.letters == letters {
    bridge.choice
  } else {
    none
  }
}

// Sets a gap of the visible text by hand.
pub fn choose(edit draft: Draft, template: Template, gap: Int, choice: Choice) {
  put(edit draft, template.letters, template.start_of(gap), bridge_over(template, gap, choice))
}

// Takes away the boundary before a letter that was typed.
pub fn forget(edit draft: Draft, gap: Int) {
  _ = draft.choices.swap_remove(gap)
  _ = draft.bridges.swap_remove(gap)
}

fn bridge_over(template: Template, gap: Int, choice: Choice) -> Bridge {
  letters = (template.glyphs[gap - 1].letter, template.glyphs[gap].letter)
  Bridge { from: template.end_of(gap - 1), letters, choice }
}

// A plain choice is given as a bridge of no length.
fn boundary_at(draft: Draft, letters: [Char], gap: Int) -> Bridge? {
  if not (0 < gap < letters.size) { return none }
  if draft.choices.get(gap) is some(choice) {
    return Bridge { from: gap, letters: (letters[gap - 1], letters[gap]), choice }
  }

  bridge = try draft.bridges.get(gap)
  if 0 < bridge.from <= gap { bridge } else { none }
}

// A boundary is kept as a plain choice if it can be, so that Text has it too.
fn put(edit draft: Draft, letters: [Char], gap: Int, bridge: Bridge) {
  forget(edit draft, gap)
  if bridge.from == gap and bridge.letters == (letters[gap - 1], letters[gap]) {
    draft.choices[gap] = bridge.choice
  } else {
    draft.bridges[gap] = bridge
  }
}

// The draft once its text has been edited. The selection began `start` letters in, and the edit
// left the caret at `caret`.
pub fn revised(before: Draft, text: Str, start: Size, caret: Size, is_template: Bool) -> Draft {
  if is_template { return carried(before, text, start, caret) }
  after = before.revised(text, start, caret)
  if before.bridges.is_empty() { return after }

  var bridged = carried(only_bridges(before), text, start, caret)
  for gap, choice in after.choices { bridged.choices[gap] = choice }

  bridged
}

// The draft after a paste, with the boundaries that it gets back from `removed`. A line that was
// there already gets none, unless just what was removed is being pasted over a part of the copy.
pub fn after_paste(paste: Replacement, removed: Stretch, is_template: Bool) -> Draft {
  var after = restored(paste.inserted, removed, is_template)
  is_whole = paste.removed.letters().size == paste.removed.draft.text.char_count()
  if not is_whole and paste.inserted.letters() == removed.letters() { return after }

  own = paste.inserted.draft
  for gap in unchanged_gaps(paste, is_template) {
    if not own.choices.has(gap) and not own.bridges.has(gap) { forget(edit after, gap) }
  }

  after
}

// Those of the lines that an edit left unchanged, counted among the letters that were typed.
fn unchanged_gaps(change: Replacement, is_template: Bool) -> List<Int> {
  if not is_template { return change.unchanged_gaps() }
  (was, now) = (Template(change.removed.draft.text), Template(change.inserted.draft.text))
  visible = Replacement {
    removed: as_seen(change.removed, was),
    inserted: as_seen(change.inserted, now),
  }

  visible.unchanged_gaps().filter(gap => gap < now.glyphs.size).map(gap => now.start_of(gap))
}

// The draft that `pasted` is in, with all the boundaries that `removed` has for it.
fn restored(pasted: Stretch, removed: Stretch, is_template: Bool) -> Draft {
  if is_template { return matched(pasted, removed) }
  after = removal.restored(pasted, removed)
  if removed.draft.bridges.is_empty() { return after }
  matched(
    Stretch { ..pasted, draft: after },
    Stretch { ..removed, draft: only_bridges(removed.draft) },
  )
}

// The draft with no old marks in its visible text.
pub fn without_marks(before: Draft, is_template: Bool) -> Draft {
  if is_template { return without(before, Template(before.text).old_marks()) }
  is_mark = before.text.char_list().map(plain.is_mark)
  Draft { ..before.without_marks(), bridges: without(only_bridges(before), is_mark).bridges }
}

// Each boundary stays with the letter after it.
fn without(before: Draft, is_dropped: [Bool]) -> Draft {
  was = before.text.char_list()
  var now = List<Char>(), places = List<Size>()
  for at, letter in was {
    places.push(now.size)
    if not is_dropped[at] { now.push(letter) }
  }

  var after = Draft { text: Text.from_chars(now) }
  for gap in 1..was.size {
    bridge = boundary_at(before, was, gap) else continue
    if is_dropped[gap] or is_dropped[bridge.from - 1] { continue }
    put(edit after, now, places[gap], Bridge { ..bridge, from: places[bridge.from] })
  }

  after
}

fn only_bridges(draft: Draft) -> Draft { Draft { ..draft, choices: Map() } }

// Outside the edit, boundaries follow the letters that were typed, since a tag that's half typed
// may hide them for a while. Within it, they follow the visible text, whatever became of its
// markup.
fn carried(before: Draft, text: Str, selection_start: Size, caret: Size) -> Draft {
  if before.boundary_count() == 0 { return Draft { text } }
  (was, now) = (before.text.char_list(), text.char_list())
  selected = draft.unselected_ends(was, now, selection_start, caret)
  (start, tail) = draft.same_ends(was, now, selected.1)
  change = Edit { start, removed_end: was.size - tail, end: now.size - tail }
  after = Draft { ..change.kept(before, was, now), text }
  if selected == (start, tail) and after.boundary_count() == before.boundary_count() {
    return after
  }

  // A paste may begin or end like what it replaced, and still have other lines there.
  Replacement { removed, inserted } = Replacement.between(before, after, selection_start, caret)
  matched(without_seen(inserted), removed)
}

// The stretch without the boundaries that show within it.
fn without_seen(take stretch: Stretch) -> Stretch {
  template = Template(stretch.draft.text)
  visible = as_seen(stretch, template)
  for gap, _ in visible.draft.choices {
    if visible.start < gap < visible.end { forget(edit stretch.draft, template.start_of(gap)) }
  }

  stretch
}

// The letters from `start` to `removed_end` were replaced by those that are now from there to
// `end`.
data Edit { start: Size, removed_end: Size, end: Size }

// The boundaries that the edit leaves both letters of, in a draft that has no text yet.
fn Edit.kept(self, before: Draft, was: [Char], now: [Char]) -> Draft {
  proved require draft.is_edit(was, now, @start, @end)
    and was.size - @removed_end == now.size - @end
  spec growth = now.size - was.size

  // Each is kept if the edit is after it, before it, or in the markup between its letters.
  claim every gap in 1..was.size {
    if boundary_at(before, was, gap) is some(bridge) {
      moved = boundary_at(result, now, gap + growth)
      if gap < @start {
        boundary_at(result, now, gap) == bridge
      } else if bridge.from > @removed_end {
        moved is some(it)
          and it.from == bridge.from + growth
          and it.letters == bridge.letters
          and it.choice == bridge.choice
      } else if bridge.from <= @start and gap >= @removed_end {
        if now[bridge.from] == '<' or now[gap + growth - 1] == '>' or bridge.from == gap + growth {
          moved == bridge
        }
      }
    }
  }

  // None is made up, or is now for other letters.
  claim every gap in 1..now.size {
    if boundary_at(result, now, gap) is some(bridge) {
      boundary_at(before, was, if gap < @start { gap } else { gap - growth }) is some(earlier)
        and earlier.letters == bridge.letters
        and earlier.choice == bridge.choice
    }
  }

  var after = Draft {}
  for gap in 1..now.size {
    invariant every other in 1..now.size {
      boundary_at(after, now, other)
        == (if other < gap { @inherited(before, was, now, other) } else { none })
    }

    if @inherited(before, was, now, gap) is some(bridge) { put(edit after, now, gap, bridge) }
  }

  after
}

// The boundary that a gap of the new text keeps, since both of its letters are still there.
fn Edit.inherited(self, before: Draft, was: [Char], now: [Char], gap: Size) -> Bridge? {
  if gap < @start { return boundary_at(before, was, gap) }
  if gap < @end { return none }
  growth = @end - @removed_end
  bridge = try boundary_at(before, was, gap - growth)
  if bridge.from > @removed_end { return Bridge { ..bridge, from: bridge.from + growth } }
  if bridge.from <= @start and may_be_markup(now[bridge.from..gap]) { bridge } else { none }
}

// A tag is typed, or deleted from either end, a key at a time.
fn may_be_markup(between: [Char]) -> Bool { between is [] | ['<', ..] | [.., '>'] }

// Does for the visible text of two stretches what `removal.restored` does for Text.
fn matched(pasted: Stretch, removed: Stretch) -> Draft {
  (now, was) = (Template(pasted.draft.text), Template(removed.draft.text))
  var shown = as_seen(pasted, now), gone = as_seen(removed, was)

  // White space at an end may be seen as a space in one place, and as a line break in another.
  if now.letters[pasted.start..pasted.end] == was.letters[removed.start..removed.end] {
    trim(edit shown, now)
    trim(edit gone, was)
  }

  var after = copy pasted.draft
  for gap, choice in removal.restored(shown, gone).choices {
    if not shown.draft.choices.has(gap) { choose(edit after, now, gap, choice) }
  }

  after
}

// A space at either end of a template is no part of a line in the preview, so it's given as a
// break.
fn as_seen(stretch: Stretch, template: Template) -> Stretch {
  var letters = template.glyphs.map(glyph => glyph.letter)
  if letters is [' ', ..] { letters[0] = '\n' }
  if letters is [.., ' '] { letters[letters.size - 1] = '\n' }
  visible = Draft { text: Text.from_chars(letters), choices: seen(stretch.draft, template) }
  (start, end) = template.glyphs_within(stretch.start, stretch.end)
  Stretch { draft: visible, start, end }
}

fn trim(edit stretch: Stretch, template: Template) {
  is_white = template.glyphs[stretch.start..stretch.end].map(glyph => markup.is_white(glyph.letter))
  if is_white is [true, ..] { stretch.start += 1 }
  if is_white is [_, .., true] { stretch.end -= 1 }
}
