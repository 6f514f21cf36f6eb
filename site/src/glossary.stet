// The protected names, and the words that have been added to the dictionary.
import widgets/combobox { MultiSelect, Option }
import ./dictionary
import ./editor
import ./unfinished

pub view Glossary() {
  <section
    class="panel"
    on.beforeinput={unfinished.catch_up()}
    on.paste={unfinished.catch_up()}
    on.input={unfinished.note_edit(event)}
    on.focusout={unfinished.forget()}
  >
    <header><h2>"Dictionary"</h2></header>
    <div class="glossary-field">
      <label for="names">"Protected names"</label>
      <MultiSelect
        id="names"
        placeholder="Add a name"
        allows_custom={true}
        options={[]}
        chosen={as_options(editor.names)}
        on.change={editor.set_names(value.map(option => option.value))}
      >
        view chip(name) {
          <span lang="th">{name.label}</span>
          <small class="muted">
            " used {editor.times_used(name.value).with_noun("time", "times")}"
          </small>
        }
      </MultiSelect>
      <small>"Kept whole, even where you split by hand."</small>
    </div>
    <div class="glossary-field">
      <label for="words">"Your words"</label>
      <MultiSelect
        id="words"
        placeholder="Add a word"
        allows_custom={true}
        options={[]}
        chosen={as_options(editor.words)}
        on.change={editor.set_words(value.map(option => option.value))}
      >
        view chip(word) {
          <span lang="th">{word.label}</span>
          if not dictionary.is_word(word.value) {
            <small class="danger">" not one Thai word"</small>
          }
        }
      </MultiSelect>
      <small>"Beside the {@built_in_count.with_commas()} built in. You can paste a list."</small>
    </div>
  </section>
}

live built_in_count = dictionary.built_in_words().size

fn as_options(entries: [Text]) -> List<Option> {
  entries.map(entry => Option { value: entry, label: entry })
}
