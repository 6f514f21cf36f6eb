// The work in progress, which is saved in the browser, and every way to change it.
import storage
import extra/undo { History }
import ./dictionary { Dictionary }
import ./division
import ./draft { Choice, Draft }
import ./name_search { Searched }
import ./revision { Removals, Report }
import ./settings
import ./template { Template }
import ./template_boundaries
import ./work { Work }

// Keys that follow each other more quickly than this are undone together.
const typing_pause = 1s

var history = History<Work>.new(max_steps: 200)
var last_keystroke: Moment? = none

// These aren't saved, or undone.
var removals = Removals {}

// Undo would otherwise erase what another tab has done.
live saved =
  storage.slot("thai-line-breaks.work", work.example(), on.outside_change: forget_history())

pub live draft = @saved.value.draft
pub live names = @saved.value.names
pub live words = @saved.value.words
pub live can_undo = @history.can_undo()
pub live can_redo = @history.can_redo()

live known = Dictionary(@words)

// This is none for Text.
pub live template: Template? = if settings.is_template { Template(@draft.text) } else { none }

pub live visible_text = @template?.visible_text() else @draft.text

live searched = Searched(@visible_text, settings.is_template)

// The names, spaced as the visible text has them. Every search for a name is given these.
pub live sought_names = @names.flat_map(name => @searched.forms_of(name))

pub fn times_used(name: Str) -> Int { @searched.times_used(name) }

// The visible text, in which the ticks count their gaps.
pub live cells = match @template {
  some(parsed) => parsed.divide(template_boundaries.seen(@draft, parsed), @sought_names, @known)
  none => division.divide(@draft, @sought_names, @known)
}

// The visible text of a selection, whose ends count bytes. It may be left over from an earlier
// draft.
pub fn selected_text(start: Int, end: Int) -> Text {
  typed = @draft.text.slice(start, end) else return ""
  parsed = @template else return typed
  from = @draft.text.first_bytes(start).char_count()
  parsed.visible_within(from, from + typed.char_count())
}

pub type Input = keystroke | paste | other

// The selection began at `selection_start` before the edit, which left the caret at `caret`. Both
// count bytes.
pub fn type_text(text: Str, selection_start: Int, caret: Int, input: Input) {
  report = Report {
    text,
    selection_start: @draft.text.first_bytes(selection_start).char_count(),
    caret: text.first_bytes(caret).char_count(),
    is_paste: input == :paste,
  }

  revised = revision.revise(@draft, report, settings.is_template, edit @removals)
  record_typing(revised, input == :keystroke)
}

// Makes an edit a step of the history, unless it's a key that soon follows another.
fn record_typing(revised: Draft, is_keystroke: Bool) {
  // This would record no step, so the keys after it would have none to join.
  if revised == @draft { return }

  now = Clock.now()
  if is_keystroke and @last_keystroke is some(last) and now - last < typing_pause {
    @saved.set(Work { ..@saved.value, draft: revised })
  } else {
    set_draft(revised)
  }

  @last_keystroke = if is_keystroke { now } else { none }
}

pub fn clear_copy() {
  @removals.note_clearing(@draft)
  set_draft(Draft {})
}

pub fn show_example() {
  example = work.example()
  change(it => {
    it.draft = example.draft
    it.names = work.tidy_all(it.names + example.names)
  })
}

pub fn remove_old_marks() {
  set_draft(revision.remove_old_marks(@draft, settings.is_template))
}

pub fn choose(choices: [(Int, Choice)]) {
  var chosen = copy @draft
  for (gap, choice) in choices {
    match @template {
      some(parsed) => template_boundaries.choose(edit chosen, parsed, gap, choice)
      none => chosen.choices[gap] = choice
    }
  }

  set_draft(chosen)
}

// Gives a gap back to the dictionary.
pub fn forget_choice(gap: Int) {
  typed_gap = @template?.start_of(gap) else gap
  change(it => it.draft.forget(typed_gap))
}

pub fn forget_all_choices() {
  set_draft(Draft { ..@draft, choices: Map(), bridges: Map() })
}

pub fn set_names(entries: [Text]) { change(it => it.names = work.tidy_all(entries)) }

pub fn set_words(entries: [Text]) { change(it => it.words = work.tidy_all(entries)) }

pub fn add_name(name: Str) { set_names(@names + [name]) }

pub fn add_word(word: Str) { set_words(@words + [word]) }

pub fn undo() {
  var shown = copy @saved.value
  if @history.undo(edit shown) { save(shown) }
}

pub fn redo() {
  var shown = copy @saved.value
  if @history.redo(edit shown) { save(shown) }
}

fn set_draft(next: Draft) { change(it => it.draft = next) }

// Makes a change as one step of the history.
fn change(make_change: fn(edit Work)) {
  var changed = copy @saved.value
  @history.change(edit changed, make_change)
  save(changed)
}

fn save(next: Work) {
  @saved.set(next)
  @last_keystroke = none
}

fn forget_history() {
  @history.clear()
  @last_keystroke = none
}
