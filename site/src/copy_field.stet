// Where the copy is typed.
import ./editor

pub view CopyField() {
  <section class="panel">
    <header><h2><label for="copy">"Email copy"</label></h2></header>
    <textarea
      id="copy"
      lang="th"
      spellcheck="false"
      placeholder="พิมพ์หรือวางข้อความที่นี่"
      value={editor.draft.text}
      on.input={editor.type_text(value, event.selection?.1 else value.size)}
    ></textarea>
  </section>
}
