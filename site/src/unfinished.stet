// Undo and Redo for an entry that's being typed or corrected in a dictionary field. The browser's
// own would go on to earlier entries, and then to the copy.
import browser
import extra/undo { History }
import ./editor
import ./entry_field

var history = History<Text>.new()

// What the field had in it when it was last seen, and the kind of edit that left it so.
var entry = ""
var last_input = ""

// Begins again if the field has entered its text since, or taken a chip's to be corrected.
pub fn catch_up() {
  if entry_field.focused() is some(field) and field.value != @entry {
    forget()
    @entry = field.value
  }
}

// Edits of one kind that follow each other are undone together.
pub fn note_edit(input: TextEvent) {
  field = entry_field.focused() else return
  if field.value == @entry { return }
  if input.input_type != @last_input { @history.record(@entry) }
  @entry = field.value
  @last_input = input.input_type
}

pub fn forget() {
  @history.clear()
  @last_input = ""
}

// These two return false if there's no entry for them to act on.
pub fn undo() -> Bool {
  catch_up()
  field = entry_field.focused() else return false
  if not is_unfinished() {
    forget()
    return false
  }

  if @history.undo(edit @entry) { show_entry(field) }
  true
}

// An entry that Undo has just emptied can be brought back.
pub fn redo() -> Bool {
  catch_up()
  field = entry_field.focused() else return false
  if not @history.redo(edit @entry) { return is_unfinished() }
  show_entry(field)
  true
}

// An entry that's being corrected is unfinished even while its field is empty.
fn is_unfinished() -> Bool {
  not @entry.is_empty() or entry_field.is_correcting(editor.names.size + editor.words.size)
}

// MultiSelect keeps the text itself, and only hears of a change that's made as an edit.
fn show_entry(field: HTMLInputElement) {
  @last_input = ""
  field.select()
  _ = document.exec_command(:insert_text, @entry)
}
