// Keeps the boundaries that were set by hand between the same two letters, whatever markup comes
// between those. In Text, `text_boundaries` moves the choices, and only the bridges are left.
import ./draft { Bridge, Choice, Draft, Stretch }
import ./edits { Edit }
import ./lines
import ./markup
import ./plain
import ./template { Template }
import ./text_boundaries

// The choices of a draft, by their gaps in its visible text.
pub fn seen(draft: Draft, template: Template) -> Map<Int, Choice> {
  claim every gap in 1..template.glyphs.size { result.get(gap) == counted(draft, template, gap) }

  var choices = Map<Int, Choice>()
  for gap in 1..template.glyphs.size {
    invariant every other in 1..template.glyphs.size {
      choices.get(other) == (if other < gap { counted(draft, template, other) } else { none })
    }

    found = boundary_at(draft, template.letters, template.start_of(gap)) else continue
    if found == bridge_over(template, gap, found.choice) { choices[gap] = found.choice }
  }

  choices
}

// A boundary counts just where the reader sees its own two letters side by side.
spec fn counted(draft: Draft, template: Template, gap: Int) -> Choice? {
  if not (0 < gap < template.glyphs.size) { return none }
  bridge = try boundary_at(draft, template.letters, template.start_of(gap))
  letters = (template.glyphs[gap - 1].letter, template.glyphs[gap].letter)
  if bridge.from == template.end_of(gap - 1) and bridge.letters == letters {
    bridge.choice
  } else {
    none
  }
}

// Sets a gap of the visible text by hand.
pub fn choose(edit draft: Draft, template: Template, gap: Int, choice: Choice) {
  put(edit draft, template.letters, template.start_of(gap), bridge_over(template, gap, choice))
}

// Takes away the boundary before a letter that was typed.
pub fn forget(edit draft: Draft, gap: Int) {
  _ = draft.choices.swap_remove(gap)
  _ = draft.bridges.swap_remove(gap)
}

fn bridge_over(template: Template, gap: Int, choice: Choice) -> Bridge {
  letters = (template.glyphs[gap - 1].letter, template.glyphs[gap].letter)
  Bridge { from: template.end_of(gap - 1), letters, choice }
}

// A plain choice is given as a bridge of no length.
fn boundary_at(draft: Draft, letters: [Char], gap: Int) -> Bridge? {
  if not (0 < gap < letters.size) { return none }
  if draft.choices.get(gap) is some(choice) {
    return Bridge { from: gap, letters: (letters[gap - 1], letters[gap]), choice }
  }

  bridge = try draft.bridges.get(gap)
  if 0 < bridge.from <= gap { bridge } else { none }
}

// A boundary is kept as a plain choice if it can be, so that Text has it too.
fn put(edit draft: Draft, letters: [Char], gap: Int, bridge: Bridge) {
  forget(edit draft, gap)
  if bridge.from == gap and bridge.letters == (letters[gap - 1], letters[gap]) {
    draft.choices[gap] = bridge.choice
  } else {
    draft.bridges[gap] = bridge
  }
}

// The draft once its text has been edited.
pub fn revised(before: Draft, change: Edit, is_template: Bool) -> Draft {
  if is_template { return carried(before, change) }
  var bridged = carried(only_bridges(before), change)
  for gap, choice in text_boundaries.move_choices(before.choices, change) {
    bridged.choices[gap] = choice
  }

  bridged
}

// Typing into a gap loses its boundary too, but removes nothing that could be pasted.
pub fn took_a_boundary(before: Draft, change: Edit, after: Draft) -> Bool {
  change.start < change.removed_end and after.boundary_count() < before.boundary_count()
}

// The draft after a paste, with the boundaries that it gets back from `removed`. A line that was
// there already gets none, unless just what was removed is being pasted over a part of the copy.
pub fn after_paste(
  before: Draft,
  paste: Edit,
  kept: Draft,
  removed: Stretch,
  is_template: Bool,
) -> Draft {
  var after = restored(paste.inserted_in(kept), removed, is_template)
  is_whole = paste.start == 0 and paste.removed_end == paste.before.size
  if not is_whole and paste.after[paste.start..paste.end] == removed.letters() { return after }

  unchanged = if is_template {
    unchanged_gaps(paste.removed_from(before), paste.inserted_in(kept))
  } else {
    paste.unchanged_gaps().keys()
  }

  for gap in unchanged {
    if not kept.choices.has(gap) and not kept.bridges.has(gap) { forget(edit after, gap) }
  }

  after
}

// The gaps of the preview's lines that an edit left unchanged, among the letters that were typed.
fn unchanged_gaps(removed: Stretch, inserted: Stretch) -> List<Int> {
  now = Template(inserted.draft.text)
  (gone, shown) = (as_seen(removed, Template(removed.draft.text)), as_seen(inserted, now))
  (before, after) = (gone.draft.text.char_list(), shown.draft.text.char_list())
  origins = lines.unchanged_gaps(before, (gone.start, gone.end), after, (shown.start, shown.end))
  origins.keys().filter(gap => gap < now.glyphs.size).map(gap => now.start_of(gap))
}

// The draft that `pasted` is in, with all the boundaries that `removed` has for it.
fn restored(pasted: Stretch, removed: Stretch, is_template: Bool) -> Draft {
  if is_template { return matched(pasted, removed) }
  after = text_boundaries.recover_choices(pasted, removed)
  if removed.draft.bridges.is_empty() { return after }
  matched(
    Stretch { ..pasted, draft: after },
    Stretch { ..removed, draft: only_bridges(removed.draft) },
  )
}

// The draft with no old marks in its visible text.
pub fn without_marks(before: Draft, is_template: Bool) -> Draft {
  if is_template { return without(before, Template(before.text).old_marks()) }
  is_mark = before.text.char_list().map(plain.is_mark)
  Draft {
    ..text_boundaries.drop_marks(before),
    bridges: without(only_bridges(before), is_mark).bridges,
  }
}

// Each boundary stays with the letter after it.
fn without(before: Draft, is_dropped: [Bool]) -> Draft {
  was = before.text.char_list()
  var now = List<Char>(), places = List<Size>()
  for at, letter in was {
    places.push(now.size)
    if not is_dropped[at] { now.push(letter) }
  }

  var after = Draft { text: Text.from_chars(now) }
  for gap in 1..was.size {
    bridge = boundary_at(before, was, gap) else continue
    if is_dropped[gap] or is_dropped[bridge.from - 1] { continue }
    put(edit after, now, places[gap], Bridge { ..bridge, from: places[bridge.from] })
  }

  after
}

fn only_bridges(draft: Draft) -> Draft { Draft { ..draft, choices: Map() } }

// Outside the edit, boundaries follow the letters that were typed, since a tag that's half typed
// may hide them for a while. Within it, they follow the visible text, whatever became of its
// markup.
fn carried(before: Draft, change: Edit) -> Draft {
  text = Text.from_chars(change.after)
  if before.boundary_count() == 0 { return Draft { text } }
  differing = change.narrowed()
  after = Draft { ..kept_outside(before, differing), text }
  is_narrow = (differing.start, differing.end) == (change.start, change.end)
  if is_narrow and after.boundary_count() == before.boundary_count() { return after }

  // A paste may begin or end like what it replaced, and still have other lines there.
  matched(without_seen(change.inserted_in(after)), change.removed_from(before))
}

// The stretch without the boundaries that show within it.
fn without_seen(take stretch: Stretch) -> Stretch {
  template = Template(stretch.draft.text)
  visible = as_seen(stretch, template)
  for gap, _ in visible.draft.choices {
    if visible.start < gap < visible.end { forget(edit stretch.draft, template.start_of(gap)) }
  }

  stretch
}

// The boundaries that the edit leaves both letters of, in a draft that has no text yet.
fn kept_outside(before: Draft, change: Edit) -> Draft {
  spec was = change.before
  spec now = change.after
  spec growth = now.size - was.size

  // Each is kept if the edit is after it, before it, or in the markup between its letters.
  claim every gap in 1..was.size {
    if boundary_at(before, was, gap) is some(bridge) {
      moved = boundary_at(result, now, gap + growth)
      if gap < change.start {
        boundary_at(result, now, gap) == bridge
      } else if bridge.from > change.removed_end {
        moved is some(it)
          and it.from == bridge.from + growth
          and it.letters == bridge.letters
          and it.choice == bridge.choice
      } else if bridge.from <= change.start and gap >= change.removed_end {
        if now[bridge.from] == '<' or now[gap + growth - 1] == '>' or bridge.from == gap + growth {
          moved == bridge
        }
      }
    }
  }

  // None is made up, or is now for other letters.
  claim every gap in 1..now.size {
    if boundary_at(result, now, gap) is some(bridge) {
      boundary_at(before, was, if gap < change.start { gap } else { gap - growth }) is some(earlier)
        and earlier.letters == bridge.letters
        and earlier.choice == bridge.choice
    }
  }

  var after = Draft {}
  for gap in 1..change.after.size {
    invariant every other in 1..now.size {
      boundary_at(after, now, other)
        == (if other < gap { inherited(before, change, other) } else { none })
    }

    if inherited(before, change, gap) is some(bridge) { put(edit after, change.after, gap, bridge) }
  }

  after
}

// The boundary that a gap of the new text keeps, since both of its letters are still there.
fn inherited(before: Draft, change: Edit, gap: Size) -> Bridge? {
  if gap < change.start { return boundary_at(before, change.before, gap) }
  if gap < change.end { return none }
  bridge = try boundary_at(before, change.before, gap - change.growth())
  if bridge.from > change.removed_end {
    return Bridge { ..bridge, from: bridge.from + change.growth() }
  }

  is_in_markup = bridge.from <= change.start and may_be_markup(change.after[bridge.from..gap])
  if is_in_markup { bridge } else { none }
}

// A tag is typed, or deleted from either end, a key at a time.
fn may_be_markup(between: [Char]) -> Bool { between is [] | ['<', ..] | [.., '>'] }

// Does for the visible text of two stretches what `text_boundaries.recover_choices` does for Text.
fn matched(pasted: Stretch, removed: Stretch) -> Draft {
  (now, was) = (Template(pasted.draft.text), Template(removed.draft.text))
  var shown = as_seen(pasted, now), gone = as_seen(removed, was)

  // White space at an end may be seen as a space in one place, and as a line break in another.
  if now.letters[pasted.start..pasted.end] == was.letters[removed.start..removed.end] {
    trim(edit shown, now)
    trim(edit gone, was)
  }

  var after = copy pasted.draft
  for gap, choice in text_boundaries.recover_choices(shown, gone).choices {
    if not shown.draft.choices.has(gap) { choose(edit after, now, gap, choice) }
  }

  after
}

// A space at either end of a template is no part of a line in the preview, so it's given as a
// break.
fn as_seen(stretch: Stretch, template: Template) -> Stretch {
  var letters = template.glyphs.map(glyph => glyph.letter)
  if letters is [' ', ..] { letters[0] = '\n' }
  if letters is [.., ' '] { letters[letters.size - 1] = '\n' }
  visible = Draft { text: Text.from_chars(letters), choices: seen(stretch.draft, template) }
  (start, end) = template.glyphs_within(stretch.start, stretch.end)
  Stretch { draft: visible, start, end }
}

fn trim(edit stretch: Stretch, template: Template) {
  is_white = template.glyphs[stretch.start..stretch.end].map(glyph => markup.is_white(glyph.letter))
  if is_white is [true, ..] { stretch.start += 1 }
  if is_white is [_, .., true] { stretch.end -= 1 }
}
