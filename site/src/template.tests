const built_in = Dictionary([])

fn seen(text: Str) -> Text { Template(text).visible_text() }

// The visible text, with a | at each break point.
fn divided(text: Str, names: [Text] = []) -> Text {
  cells = Template(text).divide(Map(), names, built_in)
  cells.map(cell => "{if cell.gap is :split(_) { "|" } else { "" }}{cell.letter}").join("")
}

test "text runs on across comments and inline tags, and any other tag ends it" {
  expect seen("<p>ส่<!-- x -->ง<B>ฟรี</B></p>\n  <td> <b> ไป<br>มา </td>") == "\nส่งฟรี\nไป\nมา\n"
  expect seen("") == "" and seen("<b><!---->") == ""
}

test "a run of white space is one space, however it's typed" {
  expect seen("a \t\n b <b> <!----> &#32;&#10;c&nbsp;&nbsp;d") == "a b c\u{A0}\u{A0}d"
}

test "a merge tag is seen as it was typed, on one line, unless it's within markup" {
  expect seen("<b \{\{a}}>\{% <p>\n  &lt; %}") == `{% <p> &lt; %}`
}

test "words and names are found across tags and entities" {
  expect divided("ทั่ว<b>ประ</b>เทศ&#3626;&#xE48;&#3591;ฟรี") == "ทั่ว|ประเทศ|ส่ง|ฟรี"
  expect divided("ที่บ้าน<b>สวน</b>กาแฟ", ["บ้านสวนกาแฟ"]) == "ที่|บ้านสวนกาแฟ"
  expect divided("บ้านสวน<br>กาแฟ", ["บ้านสวนกาแฟ"]) == "บ้าน|สวน\nกาแฟ"
}

test "a link ends at any tag, but not at a comment, an entity or a merge tag" {
  tag = each("<b>", "</a>")
  expect divided("x.th/ไปมา{tag}ส่งฟรี") == "x.th/ไปมา|ส่ง|ฟรี"
  expect divided("x.th/<!---->ไปมา&amp;ไปมา\{\{ a\n}}ไปมา ไปมา")
    == `x.th/ไปมา&ไปมา{{ a }}ไปมา ไป|มา`
}

test "only some kinds of merge tag run over a line, though the reader sees a space there" {
  expect divided("\{\{ไปมา\n}} \{%ไปมา\n%} %%[ไปมา\n]%%") == `{{ไปมา }} {%ไปมา %} %%[ไปมา ]%%`
  expect divided("[[ไปมา\n]] %%ไปมา\n%% \{ไปมา\n}") == `[[ไป|มา ]] %%ไป|มา %% {ไป|มา }`
}

test "what's inside one merge tag doesn't open another" {
  expect divided("%%[ 5%% ]%%ไปมา%%a%%") == "%%[ 5%% ]%%ไป|มา%%a%%"
}

test "other braces shelter their text across inline tags, and no further" {
  expect divided(`{<b>ไปมา</b>} {ไปมา<br>}`) == "\{ไปมา} \{ไป|มา\n}"
}

test "markup that never closes is given by the line that it opens on" {
  expect Template("<p>\n<b>").unclosed_line() is none and Template("").unclosed_line() is none
  expect Template("<p").unclosed_line() == 1
  expect Template("<p\n>\{\{\n}}<style>\n\n").unclosed_line() == 3
}

test "a selection is seen as the reader sees it, wherever it begins and ends" {
  template = Template(`<a b="ดี">ไป</a>&amp;มา`)
  expect template.visible_within(6, 22) == "ไป&ม" and template.visible_within(11, 18) == "ป&"
  expect template.visible_within(6, 8) == "" and template.visible_within(18, 18) == ""
}
