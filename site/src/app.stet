import icons { Icon }
import widgets/shortcuts { Command }
import widgets/toasts
import widgets/tooltips
import ./copier { BrowserCopier, Copier }
import ./copy_field { CopyField }
import ./editor
import ./export { CopyControls, Export }
import ./glossary { Glossary }
import ./preview { Preview }
import ./review { Review }
import ./unfinished

with Copier = BrowserCopier {}

type Shortcut = undo | redo | copy_result

const commands: List<Command<Shortcut>> = [
  Command { id: :undo, label: "Undo", keys: "mod+z" },
  Command { id: :redo, label: "Redo", keys: "mod+shift+z" },
  Command { id: :redo, label: "Redo", keys: "mod+y" },
  Command { id: :copy_result, label: "Copy result", keys: "mod+enter" },
]

fn run(shortcut: Shortcut) {
  match shortcut {
    :undo => if not unfinished.undo() { copy_field.with_caret_at_change(() => editor.undo()) }
    :redo => if not unfinished.redo() { copy_field.with_caret_at_change(() => editor.redo()) }
    :copy_result => export.copy_by_key()
  }
}

view Page() {
  var listener = shortcuts.Listener()

  // The listener would leave these keys to a text field, whose own Undo knows nothing of the rest.
  fn press(key: KeyEvent) {
    anywhere = KeyEvent { ..key, in_text_field: false }
    if @listener.press(anywhere, commands) is some(shortcut) { run(shortcut) }
  }

  <div class="app" on.keydown={press(event)}>
    <Masthead/>
    <main class="desk">
      <div class="side"><CopyField/><Glossary/></div>
      <div class="bench">
        <Preview/>
        <div class="pair"><Review/><Export/></div>
      </div>
    </main>
    <toasts.ToastList/>
    <tooltips.Tooltips/>
  </div>
}

view Masthead() {
  <header class="masthead">
    <span class="logo" lang="th" aria-hidden="true">"ตัด" <i></i> "คำ"</span>
    <hgroup>
      <h1>"Thai Line Break Helper"</h1>
      <p>"Invisible break points, so that narrow screens never split a word or a name."</p>
    </hgroup>
    <div class="row">
      <button
        class="ghost icon"
        aria-label="Undo"
        data-tip="Undo"
        disabled={not editor.can_undo}
        on.click={editor.undo()}
      >
        <Icon name={icons.undo_2}/>
      </button>
      <button
        class="ghost icon"
        aria-label="Redo"
        data-tip="Redo"
        disabled={not editor.can_redo}
        on.click={editor.redo()}
      >
        <Icon name={icons.redo_2}/>
      </button>
      <CopyControls/>
    </div>
  </header>
}
