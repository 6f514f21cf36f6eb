// Takes a change to the copy's text, and gives the new draft with its boundaries. To follow a
// paste, begin at `revise`.
import ./draft { Draft, Stretch }
import ./edits { Edit }
import ./plain
import ./template { Template }
import ./template_boundaries
import ./text_boundaries

// What the copy field has after an edit, and where its selection began before it. Both places count
// letters.
pub data Report { text: Text, selection_start: Size, caret: Size, is_paste: Bool }

// What's remembered of the text that has been taken out, for a later paste.
pub data Removals {
  // The last text that took a boundary with it.
  last_removed: Stretch? = none,

  // The copy as it was before it was last emptied.
  last_cleared: Draft = Draft {},
}

pub fn revise(current: Draft, report: Report, is_template: Bool, edit removals: Removals) -> Draft {
  claim result.text == report.text

  // A paste into the empty field goes over the copy that was there.
  before = if report.is_paste and current.text.is_empty() { removals.last_cleared } else { current }
  change = Edit.between(before.text, report.text, report.selection_start, report.caret)

  // The copy's own boundaries come first, and then a paste fills the gaps that have none.
  kept = carry_over(before, change, is_template)
  var after = copy kept
  if report.is_paste and removals.last_removed is some(removed) {
    after = paste_back(before, change, kept, removed, is_template)
  }

  // This comes last, so that a paste over a boundary still gets the earlier removal's back.
  removals.note(before, change, kept)
  after
}

pub fn Removals.note_clearing(edit self, cleared: Draft) {
  @note(cleared, Edit.between(cleared.text, "", 0, 0), Draft {})
}

fn Removals.note(edit self, before: Draft, change: Edit, kept: Draft) {
  // Typing into a gap loses its boundary too, but removes nothing that could be pasted.
  if change.start < change.removed_end and kept.boundary_count() < before.boundary_count() {
    @last_removed = change.removed_from(before)
  }

  if change.after.is_empty() { @last_cleared = before }
}

// A draft's boundaries, parted by whose rules move them.
data Layers { by_text_rules: Draft, by_template_rules: Draft }

// A template's rules move all of a template's. They also move the bridges in Text, which doesn't
// show those, but has to keep them for when the switch goes back.
fn layers(whole: Draft, is_template: Bool) -> Layers {
  bare = Draft { text: whole.text }
  if is_template {
    return Layers { by_text_rules: bare, by_template_rules: whole }
  }

  Layers {
    by_text_rules: Draft { ..bare, choices: whole.choices },
    by_template_rules: Draft { ..bare, bridges: whole.bridges },
  }
}

// The new draft, with the boundaries that it keeps from the old one.
fn carry_over(before: Draft, change: Edit, is_template: Bool) -> Draft {
  claim result.text.char_list() == change.after

  // So what's proved of Text's rules holds of the draft.
  claim if not is_template and before.bridges.is_empty() {
    every gap: Int {
      result.choices.get(gap) == text_boundaries.move_choices(before.choices, change).get(gap)
    }
  }

  Layers { by_text_rules, by_template_rules } = layers(before, is_template)
  var kept = template_boundaries.move_boundaries(by_template_rules, change)
  for gap, choice in text_boundaries.move_choices(by_text_rules.choices, change) {
    kept.choices[gap] = choice
  }

  kept
}

// `kept`, with the boundaries that the pasted text gets back from `removed`.
fn paste_back(
  before: Draft,
  paste: Edit,
  kept: Draft,
  removed: Stretch,
  is_template: Bool,
) -> Draft {
  claim result.text == kept.text

  Layers { by_text_rules, by_template_rules } = layers(removed.draft, is_template)
  choices_gone = Stretch { ..removed, draft: by_text_rules }
  others_gone = Stretch { ..removed, draft: by_template_rules }
  with_choices = text_boundaries.recover_choices(paste.inserted_in(kept), choices_gone)
  var after = template_boundaries.recover_boundaries(paste.inserted_in(with_choices), others_gone)

  // Just what was removed gets them all, if it goes over only a part of the copy.
  is_over_all = paste.start == 0 and paste.removed_end == paste.before.size
  if not is_over_all and paste.after[paste.start..paste.end] == removed.letters() { return after }

  // Otherwise a line that was there already has only its own.
  unchanged = if is_template {
    template_boundaries.unchanged_in_preview(paste.removed_from(before), paste.inserted_in(kept))
  } else {
    paste.unchanged_gaps().keys()
  }

  for gap in unchanged {
    if not kept.choices.has(gap) and not kept.bridges.has(gap) { after.forget(gap) }
  }

  after
}

// The draft with no old marks in its visible text. In a template, they may be typed as entities.
pub fn remove_old_marks(before: Draft, is_template: Bool) -> Draft {
  if is_template {
    return template_boundaries.drop_letters(before, Template(before.text).old_marks())
  }

  is_mark = before.text.char_list().map(plain.is_mark)
  bridged = layers(before, is_template).by_template_rules
  bridges = template_boundaries.drop_letters(bridged, is_mark).bridges
  Draft { ..text_boundaries.drop_marks(before), bridges }
}
