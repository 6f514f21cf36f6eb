fn blanked(text: Str) -> Text {
  letters = text.char_list()
  Text.from_chars(masked(letters, gaps(letters)))
}

test "each kind of tag is found, wherever it is" {
  expect blanked(`<a {{>}} b="{%"%}">*|<|*<!--%%a%%[[a]]`)
    == `<a {___} b="{___}">{___}<!--{___}{___}`
}

test "six kinds may run over several lines, and the others can't" {
  expect blanked("<?php\n?> <?=\n?> <%\n%> <?xml ?>") == `{______} {____} {___} <?xml ?>`
  expect blanked("\{\{\n}} \{%\n%} %%[\n]%%") == `{___} {___} {_____}`
  for text in ["*|\n|*", "%%\n%%", "[[\n]]", "\{\n}"] { expect blanked(text) == text }
}

test "a tag ends at its own first closing" {
  expect blanked(`{{a}}}} %%[5%%]%% %%[a%%`) == `{___}}} {_______} {____}`
}

test "an opening that never closes hides no later tag" {
  expect blanked("[[ \{% *|a|*\n[[a]]") == "[[ \{% \{___}\n\{___}"
}

test "other braces are a tag, unless they might hide markup" {
  expect blanked(`{a>"b"} {a<b} {*|}|*`) == `{_____} {___} {____}`
  for text in [`{<b>}`, `<a b="{">}`] { expect blanked(text) == text }

  expect blanked(`{ <a b='{{a}}'>`) == `{ <a b='{___}'>`
}

test "a template that's all openings is read in one pass" {
  text = each(`{`, "[", `{% `, "*| ").repeat(60_000)
  expect blanked(text) == text
}
