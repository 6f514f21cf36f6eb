// The double quotes that let an entry of a dictionary field have a comma or a semicolon in it.
import ./work

// The entry that some text in a dictionary field stands for. As in a spreadsheet's list, double
// quotes around it aren't part of it, and a quote within those is doubled.
pub fn unquoted(typed: Str) -> Text {
  if not typed.has('"') { return typed }
  trimmed = work.tidy(typed)
  inside = trimmed.strip_prefix(`"`)?.strip_suffix(`"`) else return typed
  if inside.replace(`""`, "").has('"') { typed } else { inside.replace(`""`, `"`) }
}

// How an entry has to be typed, so that the field neither splits it nor takes off its quotes.
pub fn quoted_if_needed(entry: Str) -> Text {
  needs_quotes = entry.chars.any(letter => letter is ',' | ';' | '\t') or unquoted(entry) != entry
  if needs_quotes { `"` + entry.replace(`"`, `""`) + `"` } else { entry }
}
