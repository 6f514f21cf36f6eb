// The prepared copy, and the controls that choose its form and copy it.
import icons { Icon }
import extra/code_view
import widgets/toasts
import ./copier { Copier }
import ./editor
import ./entry_field
import ./html
import ./plain
import ./settings { Format, Settings }
import ./warnings { Warning }
import ./weave

// Gmail may clip an email of more bytes than this.
const gmail_limit = 100_000

live prepared = match (editor.template, settings.format) {
  (some(template), _) => weave.write(template, editor.cells, settings.now.locks_words)
  (none, :html) => html.write(editor.cells, settings.now.locks_words)
  (none, :plain) => plain.write(editor.cells, settings.now.locks_words)
}

live marks = plain.inserted_marks(editor.cells, settings.now.locks_words)

live plain_text_warnings = match settings.format {
  :html => List<Warning>()
  :plain => warnings.for_plain_text(editor.cells, editor.sought_names)
}

live other_warnings = warnings.for_any_format(editor.cells, editor.sought_names)

var shows_code = false

// A name that's still in its field is only entered once the focus has left, as it does for a click.
pub action copy_by_key() {
  skip if running

  if entry_field.focused() is not none {
    Window.focus("copy-result")
    _ = await Window.next_frame()
  }

  copy_prepared()
}

action copy_prepared() {
  skip if running

  if editor.draft.text.is_empty() { return }
  count = @marks.count(mark => mark == :break_point).with_noun("break point", "break points")
  if await Copier.copy_text(@prepared) is :copied {
    toasts.show("Copied, with {count}.", kind: :success)
  } else {
    @shows_code = true
    Window.scroll_into_view("code")
    toasts.show(
      "This browser wouldn't copy it. Select the result and copy it by hand.",
      kind: :error,
    )
  }
}

pub view CopyControls() {
  <div class="segmented" role="group" aria-label="Format">
    for format in Format.all {
      <button
        aria-pressed={format == settings.format}
        disabled={settings.is_template and format != :html}
        on.click={settings.set(Settings { ..settings.now, format })}
      >
        {format.label}
      </button>
    }
  </div>
  <button
    id="copy-result"
    class="primary"
    disabled={editor.draft.text.is_empty()}
    on.click={copy_prepared()}
  >
    <Icon name={icons.clipboard_copy}/>"Copy result"
  </button>
}

pub view Export() {
  <section class="panel">
    <header>
      <h2>"Result "<span class="badge">{settings.format.label}</span></h2>
      <button
        class="ghost small"
        aria-expanded={@shows_code}
        on.click={@shows_code = not @shows_code}
      >
        <Icon name={icons.code}/>if @shows_code { "Hide it" } else { "Show it" }
      </button>
    </header>
    <Figures/>
    for index, warning in @plain_text_warnings + @other_warnings key index {
      <p class="alert warning">{wording(warning)}</p>
    }
    <SizeWarning/>
    <Lock/>
    if @shows_code { <Code/> }
  </section>
}

view Figures() {
  <dl class="figures">
    <div>
      <dt>"Break points"</dt><dd>{@marks.count(mark => mark == :break_point).with_commas()}</dd>
    </div>
    <div><dt>"Joiners"</dt><dd>{@marks.count(mark => mark == :joiner).with_commas()}</dd></div>
    <div><dt>"Bytes"</dt><dd>{@prepared.size.with_commas()}</dd></div>
  </dl>
}

fn wording(warning: Warning) -> Text {
  match warning {
    :space_in_name(name) =>
      "Plain text can't stop a break at the space in “{name}”. Use HTML to keep it whole."
    :space_in_pair =>
      "Plain text can't stop a break at the space between a number and its unit, or before ๆ. "
        + "HTML would hold them together."
    :name_in_link(name) =>
      "Plain text can't stop a break in “{name}”, since it's within a link or a merge tag. "
        + "Use HTML to keep it whole, or end the link with a space."
    :name_in_merge_tag(name) =>
      "“{name}” is within a merge tag, and can't be held on one line there."
    :name_across_markup(name) =>
      "“{name}” has only its joiners in one place or more, since its span would enclose markup."
  }
}

view SizeWarning() {
  if settings.is_template and @prepared.size > gmail_limit {
    <p class="alert warning">
      "The result is over {gmail_limit.with_commas()} bytes, so Gmail may clip it."
      if settings.now.locks_words { " Turn off “Lock every word” to make it smaller." }
    </p>
  }
}

view Lock() {
  <label>
    <input
      type="checkbox"
      role="switch"
      checked={settings.now.locks_words}
      on.change={settings.set(Settings { ..settings.now, locks_words: checked })}
    />
    "Lock every word"
  </label>
  <small class="muted">
    "Joiners stop a mail program from breaking a word where its own dictionary would. "
    "Without the lock, only names, doubts, numbers with their units and your own joins get them, "
    "so the email is smaller."
  </small>
}

view Code() {
  <div id="code">
    if settings.format == :html {
      <code_view.Code text={@prepared} language="html" line_numbers={false} wrap={true}/>
    } else {
      <textarea aria-label="Prepared text" lang="th" readonly value={@prepared}></textarea>
    }
  </div>
}
