// The protected names, and the words that have been added to the dictionary.
import widgets/combobox { MultiSelect, Option }
import ./dictionary
import ./editor
import ./unfinished
import ./work

pub view Glossary() {
  <section
    class="panel"
    on.beforeinput={unfinished.catch_up()}
    on.paste={unfinished.catch_up()}
    on.input={unfinished.note_edit(event)}
    on.focusout={unfinished.forget()}
  >
    <header><h2>"Dictionary"</h2></header>
    <div class="glossary-field">
      <label for="names">"Protected names"</label>
      <MultiSelect
        id="names"
        placeholder="Add a name"
        allows_custom={true}
        options={[]}
        chosen={as_options(editor.names)}
        on.change={editor.set_names(as_entries(value))}
      >
        view chip(name) {
          entry = work.unquoted(name.value)
          <span lang="th">{entry}</span>
          <small class="muted">" used {editor.times_used(entry).with_noun("time", "times")}"</small>
        }
      </MultiSelect>
      <small>"Kept whole, even where you split by hand."</small>
    </div>
    <div class="glossary-field">
      <label for="words">"Your words"</label>
      <MultiSelect
        id="words"
        placeholder="Add a word"
        allows_custom={true}
        options={[]}
        chosen={as_options(editor.words)}
        on.change={editor.set_words(as_entries(value))}
      >
        view chip(word) {
          entry = work.unquoted(word.value)
          <span lang="th">{entry}</span>
          if not dictionary.is_word(entry) {
            <small class="danger">" not one Thai word"</small>
          }
        }
      </MultiSelect>
      <small>"Beside the {@built_in_count.with_commas()} built in. You can paste a list."</small>
    </div>
  </section>
}

live built_in_count = dictionary.built_in_words().size

// MultiSelect only lets a chip be corrected if its label is its value, and puts that in the field.
fn as_options(entries: [Text]) -> List<Option> {
  entries.map(entry => work.as_typed(entry)).map(typed => Option { value: typed, label: typed })
}

fn as_entries(options: [Option]) -> List<Text> {
  options.map(option => work.unquoted(option.value))
}
