// A template's rules for the boundaries that were set by hand. They keep each between the same two
// letters of the visible text, whatever markup comes between those.
import ./draft { Bridge, Choice, Draft, Stretch }
import ./edits { Edit }
import ./lines
import ./markup
import ./template { Template }
import ./text_boundaries

// The choices of a draft, by their gaps in its visible text.
pub fn seen(draft: Draft, template: Template) -> Map<Int, Choice> {
  claim every gap in 1..template.glyphs.size { result.get(gap) == counted(draft, template, gap) }

  var choices = Map<Int, Choice>()
  for gap in 1..template.glyphs.size {
    invariant every other in 1..template.glyphs.size {
      choices.get(other) == (if other < gap { counted(draft, template, other) } else { none })
    }

    found = boundary_at(draft, template.letters, template.start_of(gap)) else continue
    if found == bridge_over(template, gap, found.choice) { choices[gap] = found.choice }
  }

  choices
}

// A boundary counts just where the reader sees its own two letters side by side.
spec fn counted(draft: Draft, template: Template, gap: Int) -> Choice? {
  if not (0 < gap < template.glyphs.size) { return none }
  bridge = try boundary_at(draft, template.letters, template.start_of(gap))
  letters = (template.glyphs[gap - 1].letter, template.glyphs[gap].letter)
  if bridge.from == template.end_of(gap - 1) and bridge.letters == letters {
    bridge.choice
  } else {
    none
  }
}

// Sets a gap of the visible text by hand.
pub fn choose(edit draft: Draft, template: Template, gap: Int, choice: Choice) {
  put(edit draft, template.letters, template.start_of(gap), bridge_over(template, gap, choice))
}

fn bridge_over(template: Template, gap: Int, choice: Choice) -> Bridge {
  letters = (template.glyphs[gap - 1].letter, template.glyphs[gap].letter)
  Bridge { from: template.end_of(gap - 1), letters, choice }
}

// A plain choice is given as a bridge of no length.
fn boundary_at(draft: Draft, letters: [Char], gap: Int) -> Bridge? {
  if not (0 < gap < letters.size) { return none }
  if draft.choices.get(gap) is some(choice) {
    return Bridge { from: gap, letters: (letters[gap - 1], letters[gap]), choice }
  }

  bridge = try draft.bridges.get(gap)
  if 0 < bridge.from <= gap { bridge } else { none }
}

// A boundary is kept as a plain choice if it can be, so that Text has it too.
fn put(edit draft: Draft, letters: [Char], gap: Int, bridge: Bridge) {
  draft.forget(gap)
  if bridge.from == gap and bridge.letters == (letters[gap - 1], letters[gap]) {
    draft.choices[gap] = bridge.choice
  } else {
    draft.bridges[gap] = bridge
  }
}

// The draft after an edit. Outside it, boundaries follow the letters that were typed, since a tag
// that's half typed may hide them for a while. Within it, they follow the visible text, whatever
// became of its markup.
pub fn move_boundaries(before: Draft, change: Edit) -> Draft {
  claim result.text.char_list() == change.after

  text = Text.from_chars(change.after)
  if before.boundary_count() == 0 { return Draft { text } }
  differing = change.narrowed()
  after = Draft { ..kept_outside(before, differing), text }
  is_narrow = (differing.start, differing.end) == (change.start, change.end)
  if is_narrow and after.boundary_count() == before.boundary_count() { return after }

  // A paste may begin or end like what it replaced, and still have other lines there.
  recover_boundaries(forget_seen_within(change.inserted_in(after)), change.removed_from(before))
}

// The stretch without the boundaries that show within it.
fn forget_seen_within(take stretch: Stretch) -> Stretch {
  template = Template(stretch.draft.text)
  visible = as_seen(stretch, template)
  for gap, _ in visible.draft.choices {
    if visible.start < gap < visible.end { stretch.draft.forget(template.start_of(gap)) }
  }

  stretch
}

// The boundaries that the edit leaves both letters of, in a draft that has no text yet.
fn kept_outside(before: Draft, change: Edit) -> Draft {
  spec was = change.before
  spec now = change.after
  spec growth = now.size - was.size

  // Each is kept if the edit is after it, before it, or in the markup between its letters.
  claim every gap in 1..was.size {
    if boundary_at(before, was, gap) is some(bridge) {
      moved = boundary_at(result, now, gap + growth)
      if gap < change.start {
        boundary_at(result, now, gap) == bridge
      } else if bridge.from > change.removed_end {
        moved is some(it)
          and it.from == bridge.from + growth
          and it.letters == bridge.letters
          and it.choice == bridge.choice
      } else if bridge.from <= change.start and gap >= change.removed_end {
        if now[bridge.from] == '<' or now[gap + growth - 1] == '>' or bridge.from == gap + growth {
          moved == bridge
        }
      }
    }
  }

  // None is made up, or is now for other letters.
  claim every gap in 1..now.size {
    if boundary_at(result, now, gap) is some(bridge) {
      boundary_at(before, was, if gap < change.start { gap } else { gap - growth }) is some(earlier)
        and earlier.letters == bridge.letters
        and earlier.choice == bridge.choice
    }
  }

  var after = Draft {}
  for gap in 1..change.after.size {
    invariant every other in 1..now.size {
      boundary_at(after, now, other)
        == (if other < gap { inherited_boundary(before, change, other) } else { none })
    }

    if inherited_boundary(before, change, gap) is some(bridge) {
      put(edit after, change.after, gap, bridge)
    }
  }

  after
}

// The boundary that a gap of the new text keeps, since both of its letters are still there.
fn inherited_boundary(before: Draft, change: Edit, gap: Size) -> Bridge? {
  if gap < change.start { return boundary_at(before, change.before, gap) }
  if gap < change.end { return none }
  bridge = try boundary_at(before, change.before, gap - change.growth())
  if bridge.from > change.removed_end {
    return Bridge { ..bridge, from: bridge.from + change.growth() }
  }

  is_in_markup = bridge.from <= change.start and may_be_markup(change.after[bridge.from..gap])
  if is_in_markup { bridge } else { none }
}

// A tag is typed, or deleted from either end, a key at a time.
fn may_be_markup(between: [Char]) -> Bool { between is [] | ['<', ..] | [.., '>'] }

// The draft that `pasted` is in, with the boundaries that its visible text would have had if it had
// been pasted over that of `removed`.
pub fn recover_boundaries(pasted: Stretch, removed: Stretch) -> Draft {
  claim result.text == pasted.draft.text

  if removed.draft.boundary_count() == 0 { return pasted.draft }
  (now, was) = (Template(pasted.draft.text), Template(removed.draft.text))
  var shown = as_seen(pasted, now), gone = as_seen(removed, was)

  // White space at an end may be seen as a space in one place, and as a line break in another.
  if now.letters[pasted.start..pasted.end] == was.letters[removed.start..removed.end] {
    trim(edit shown, now)
    trim(edit gone, was)
  }

  var after = copy pasted.draft
  for gap, choice in text_boundaries.recover_choices(shown, gone).choices {
    if not shown.draft.choices.has(gap) { choose(edit after, now, gap, choice) }
  }

  after
}

// The gaps of the preview's lines that an edit left unchanged, among the letters that were typed.
pub fn unchanged_in_preview(removed: Stretch, inserted: Stretch) -> List<Int> {
  now = Template(inserted.draft.text)
  (gone, shown) = (as_seen(removed, Template(removed.draft.text)), as_seen(inserted, now))
  (before, after) = (gone.draft.text.char_list(), shown.draft.text.char_list())
  origins = lines.match_unchanged(before, (gone.start, gone.end), after, (shown.start, shown.end))
  origins.keys().filter(gap => gap < now.glyphs.size).map(gap => now.start_of(gap))
}

// The stretch in the visible text. A space at either end of a template is no part of a line in the
// preview, so it's given as a break.
fn as_seen(stretch: Stretch, template: Template) -> Stretch {
  var letters = template.glyphs.map(glyph => glyph.letter)
  if letters is [' ', ..] { letters[0] = '\n' }
  if letters is [.., ' '] { letters[letters.size - 1] = '\n' }
  visible = Draft { text: Text.from_chars(letters), choices: seen(stretch.draft, template) }
  (start, end) = template.glyphs_within(stretch.start, stretch.end)
  Stretch { draft: visible, start, end }
}

fn trim(edit stretch: Stretch, template: Template) {
  is_white = template.glyphs[stretch.start..stretch.end].map(glyph => markup.is_white(glyph.letter))
  if is_white is [true, ..] { stretch.start += 1 }
  if is_white is [_, .., true] { stretch.end -= 1 }
}

// The draft without the letters that are flagged. Each boundary stays with the letter after it.
pub fn drop_letters(before: Draft, is_dropped: [Bool]) -> Draft {
  was = before.text.char_list()
  var now = List<Char>(), places = List<Size>()
  for at, letter in was {
    places.push(now.size)
    if not is_dropped[at] { now.push(letter) }
  }

  var after = Draft { text: Text.from_chars(now) }
  for gap in 1..was.size {
    bridge = boundary_at(before, was, gap) else continue
    if is_dropped[gap] or is_dropped[bridge.from - 1] { continue }
    put(edit after, now, places[gap], Bridge { ..bridge, from: places[bridge.from] })
  }

  after
}
