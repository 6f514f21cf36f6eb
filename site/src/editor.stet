// The work in progress, which is saved in the browser, and every way to change it.
import storage
import ./dictionary { Dictionary }
import ./division
import ./draft { Choice }
import ./work

live saved = storage.slot("thai-line-breaks.work", work.example())

pub live draft = @saved.value.draft
pub live names = @saved.value.names
pub live words = @saved.value.words

live known = Dictionary(@words)
pub live cells = division.divide(@draft, @names, @known)

// `caret` is where the edit left the caret, in bytes.
pub fn type_text(text: Str, caret: Int) {
  letters_before = text.first_bytes(caret).char_count()
  @saved.change(it => it.draft = it.draft.revised(text, letters_before))
}

pub fn remove_old_marks() { @saved.change(it => it.draft = it.draft.without_marks()) }

pub fn choose(choices: [(Int, Choice)]) {
  @saved.change(it => for (gap, choice) in choices { it.draft.choices[gap] = choice })
}

// Gives a gap back to the dictionary.
pub fn forget_choice(gap: Int) { @saved.change(it => _ = it.draft.choices.swap_remove(gap)) }

pub fn forget_all_choices() { @saved.change(it => it.draft.choices.clear()) }

pub fn set_names(entries: [Text]) { @saved.change(it => it.names = work.tidy_all(entries)) }

pub fn set_words(entries: [Text]) { @saved.change(it => it.words = work.tidy_all(entries)) }

pub fn add_name(name: Str) { set_names(@names + [name]) }

pub fn add_word(word: Str) { set_words(@words + [word]) }
