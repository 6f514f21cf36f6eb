// Where the copy is typed. Whatever is selected in it can be made a name or a word.
import icons { Icon }
import ./dictionary
import ./editor
import ./merge_tags
import ./plain
import ./settings { Settings }
import ./work

pub view CopyField() {
  var selection = (0, 0)
  live selected = work.tidy(editor.selected_text(@selection.0, @selection.1))

  // Where the selection began just before an edit. A paste that a script makes has no beforeinput.
  var replaced_from: Int? = none

  fn note_selection(range: (Int, Int)?) { @selection = range else (0, 0) }

  <section class="panel">
    <header>
      <h2><label for="copy">"Email copy"</label></h2>
      if editor.draft.text.is_empty() {
        <button class="ghost small" on.click={editor.show_example()}>"Show the example"</button>
      } else {
        <button class="ghost small" on.click={clear()}>"Clear"</button>
      }
    </header>
    <FormSwitch/>
    <textarea
      id="copy"
      lang="th"
      spellcheck="false"
      placeholder="พิมพ์หรือวางข้อความที่นี่"
      value={editor.draft.text}
      on.beforeinput={@replaced_from = start_of_replaced(event)}
      on.paste={@replaced_from = start_of_replaced(event)}
      on.input={
        caret = event.selection?.1 else value.size
        editor.type_text(value, @replaced_from.take() else caret, caret, kind_of(event.input_type))
        note_selection(event.selection)
      }
      on.selectionchange={note_selection(event.selection)}
    ></textarea>
    if editor.template?.unclosed_line() is some(line) {
      <p class="alert warning">
        "The markup that opens on line {line} never closes, so nothing after it gets marks."
      </p>
    }
    <RunawayTag/>
    <OldMarks/>
    <div class="selection">
      if @selected.is_empty() or @selected.has('\n') {
        <small class="muted">"Select some text to protect it, or to add it as a word."</small>
      } else {
        <strong lang="th">{@selected}</strong>
        <EntryButtons entry={@selected}/>
      }
    </div>
  </section>
}

view FormSwitch() {
  <div class="segmented form-switch" role="group" aria-label="Kind of copy">
    for is_template in [false, true] {
      <button
        aria-pressed={is_template == settings.is_template}
        on.click={settings.set(Settings { ..settings.now, is_template })}
      >
        if is_template { "HTML template" } else { "Text" }
      </button>
    }
  </div>
}

table kind_of(input_type: Str) -> editor.Input {
  "insertText" or "insertCompositionText" => :keystroke
  "deleteContentBackward" or "deleteContentForward" => :keystroke
  "insertFromPaste" or "insertFromDrop"   => :paste
  else                                    => :other
}

// Text that's dropped goes where the pointer is, and not in place of the selection.
fn start_of_replaced(input: TextEvent) -> Int? {
  if input.input_type == "insertFromDrop" { none } else { input.selection?.0 }
}

fn clear() {
  editor.clear_copy()
  Window.focus("copy")
}

// Makes a change from outside the field. If she's typing there, she goes on from where it was made.
pub fn with_caret_at_change(make_change: fn()) {
  before = copy editor.draft.text
  make_change()
  after = editor.draft.text
  if after != before and not Window.find("#copy:focus", "id").is_empty() {
    Window.place_caret("copy", after.trim_suffix(after.common_suffix(before)))
  }
}

view RunawayTag() {
  live line = match editor.template {
    some(template) => merge_tags.runaway_line(template.letters, template.in_merge_tag)
    none => merge_tags.runaway_line(
      editor.draft.text.char_list(),
      editor.cells.map(cell => cell.is_exact),
    )
  }

  if @line is some(line) {
    <p class="alert warning">
      "The merge tag that opens on line {line} has another \{\{ in it, so it may be missing a brace. "
      "Nothing in it gets marks."
    </p>
  }
}

// Copy that was prepared once already is kept just as it is, unless she says otherwise.
view OldMarks() {
  live count = editor.cells.count(cell => plain.is_mark(cell.letter))

  if @count > 0 {
    <div class="alert warning old-marks">
      <p>
        "This copy already has {@count.with_noun("invisible mark", "invisible marks")}. "
        "A word or a name with one inside it won't be recognized."
      </p>
      <button class="small" on.click={editor.remove_old_marks()}>"Remove marks"</button>
    </div>
  }
}

pub view EntryButtons(entry: Str) {
  <button
    class="small"
    aria-label="Add word {entry}"
    disabled={not dictionary.is_word(entry) or editor.words.has(entry)}
    on.click={editor.add_word(entry)}
  >
    <Icon name={icons.book_plus}/>"Add word"
  </button>
  <button
    class="small"
    aria-label="Protect {entry}"
    disabled={editor.names.has(entry)}
    on.click={editor.add_name(entry)}
  >
    <Icon name={icons.shield_check}/>"Protect"
  </button>
}
