import ./helpers { flagged_runs }
import ./links

// In Text.

// The tags that are found, each of which has to be spared the marks.
fn tags_in(text: Str) -> List<Text> {
  letters = text.char_list()
  expect links.verbatim_gaps(letters) == text_gaps(letters)
  flagged_runs(letters, text_gaps(letters))
}

test "merge tags are found in each style" {
  expect tags_in(`คุณ{{ ชื่อเล่น }}มี{แต้ม}ที่*|สาขา|*ถึง%%วันที่%%นะ`)
    == [`{{ ชื่อเล่น }}`, `{แต้ม}`, "*|สาขา|*", "%%วันที่%%"]
}

fn exact_in(text: Str) -> List<Text> {
  flagged_runs(text.char_list(), exact_gaps(text.char_list()))
}

test "an exact tag is found among braces, but no other braces are exact" {
  expect exact_in(`{a {% b > "}" %} {"c": [[d]]} {e} {%f} {{g}`) == [`{% b > "}" %}`, "[[d]]"]
  expect tags_in(`คุณ{%ชื่อ}นะ`) == [`{%ชื่อ}`]
}

test "the end of one tag doesn't begin another" {
  expect exact_in("%%a%%<b>%%c%% *|d|*|<i>|*") == ["%%a%%", "%%c%%", "*|d|*"]
}

test "a tag that isn't closed on its line is ordinary text" {
  expect tags_in("ลด 50%% คุณ\{\{ชื่อ\nเล่น}}") == []
}

// In a template.

fn blanked(text: Str) -> Text {
  letters = text.char_list()
  Text.from_chars(masked(letters, template_gaps(letters)))
}

test "each kind of tag is found, wherever it is" {
  expect blanked(`<a {{>}} b="{%"%}">*|<|*<!--%%a%%[[a]]`)
    == `<a {___} b="{___}">{___}<!--{___}{___}`
}

test "six kinds may run over several lines, and the others can't" {
  expect blanked("<?php\n?> <?=\n?> <%\n%> <?xml ?>") == `{______} {____} {___} <?xml ?>`
  expect blanked("\{\{\n}} \{%\n%} %%[\n]%%") == `{___} {___} {_____}`
  for text in ["*|\n|*", "%%\n%%", "[[\n]]", "\{\n}"] { expect blanked(text) == text }
}

test "a tag ends at its own first closing" {
  expect blanked(`{{a}}}} %%[5%%]%% %%[a%%`) == `{___}}} {_______} {____}`
}

test "an opening that never closes hides no later tag" {
  expect blanked("[[ \{% *|a|*\n[[a]]") == "[[ \{% \{___}\n\{___}"
}

test "other braces are a tag, unless they might hide markup" {
  expect blanked(`{a>"b"} {a<b} {*|}|*`) == `{_____} {___} {____}`
  for text in [`{<b>}`, `<a b="{">}`] { expect blanked(text) == text }

  expect blanked(`{ <a b='{{a}}'>`) == `{ <a b='{___}'>`
}

test "a template that's all openings is read in one pass" {
  text = each(`{`, "[", `{% `, "*| ").repeat(60_000)
  expect blanked(text) == text
}
