// A dictionary field, which has a chip for each entry. Only this file knows how one is drawn.
import browser
import widgets/combobox { MultiSelect, Option }
import ./quoting

// `remark` follows an entry in its chip, and the children are a hint under the field.
pub view EntryField(
  id: HtmlName,
  label: Str,
  placeholder: Str,
  entries: [Text],
  on.change: List<Text>,
  remark: view(Text),
  children: view(),
) {
  <div class="glossary-field">
    <label for={id}>{label}</label>
    <MultiSelect
      id={id}
      placeholder={placeholder}
      allows_custom={true}
      options={[]}
      chosen={entries.map(entry => as_option(entry))}
      on.change={on.change(value.map(option => quoting.unquoted(option.value)))}
    >
      view chip(option) {
        entry = quoting.unquoted(option.value)
        <span lang="th">{entry}</span>
        remark(entry)
      }
    </MultiSelect>
    <small>children()</small>
  </div>
}

// MultiSelect only lets a chip be corrected if its label is its value, and puts that in the field.
fn as_option(entry: Str) -> Option {
  typed = quoting.quoted_if_needed(entry)
  Option { value: typed, label: typed }
}

// The input of whichever field has the focus.
pub fn focused() -> HTMLInputElement? {
  document.query_selector(".glossary-field input:focus")?.as<HTMLInputElement>()
}

// Whether any of the fields' `entry_count` entries is being corrected. MultiSelect doesn't say so,
// but it draws no chip for that one.
pub fn is_correcting(entry_count: Int) -> Bool {
  document.query_selector_all(".glossary-field .chip").size < entry_count
}
