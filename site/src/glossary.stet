// The protected names, and the words that have been added to the dictionary.
import ./dictionary
import ./editor
import ./entry_field { EntryField }
import ./unfinished

pub view Glossary() {
  <section
    class="panel"
    on.beforeinput={unfinished.catch_up()}
    on.paste={unfinished.catch_up()}
    on.input={unfinished.note_edit(event)}
    on.focusout={unfinished.forget()}
  >
    <header><h2>"Dictionary"</h2></header>
    <EntryField
      id="names"
      label="Protected names"
      placeholder="Add a name"
      entries={editor.names}
      on.change={editor.set_names(value)}
    >
      view remark(name) {
        <small class="muted">" used {editor.times_used(name).with_noun("time", "times")}"</small>
      }
      "Kept whole, even where you split by hand."
    </EntryField>
    <EntryField
      id="words"
      label="Your words"
      placeholder="Add a word"
      entries={editor.words}
      on.change={editor.set_words(value)}
    >
      view remark(word) {
        if not dictionary.is_word(word) { <small class="danger">" not one Thai word"</small> }
      }
      "Beside the {@built_in_count.with_commas()} built in. You can paste a list."
    </EntryField>
  </section>
}

live built_in_count = dictionary.built_in_words().size
