import ./helpers

// A template with a boundary before each letter that follows a | or a +, set as a click sets it.
fn marked_up(marked: Str) -> Draft {
  typed = helpers.parse(marked)
  template = Template(typed.text)
  var made = Draft { text: typed.text }
  for gap in 1..template.glyphs.size {
    if typed.choices.get(template.start_of(gap)) is some(choice) {
      template_boundaries.choose(edit made, template, gap, choice)
    }
  }

  made
}

// The visible text, with | for a split by hand and + for a join.
fn shown(made: Draft) -> Text {
  template = Template(made.text)
  choices = template_boundaries.seen(made, template)
  var text = ""
  for gap, glyph in template.glyphs {
    if choices.get(gap) is some(choice) {
      text.add(if choice == :split { "|" } else { "+" })
    }

    text.push_char(glyph.letter)
  }

  text.trim()
}

fn edited(before: Draft, start: Int, end: Int, typed: Str, is_template: Bool = true) -> Draft {
  var removals = Removals {}
  revise(before, helpers.typing_over(before.text, start, end, typed), is_template, edit removals)
}

// The draft that's left, and what's remembered.
fn cut(before: Draft, start: Int, end: Int, is_template: Bool = true) -> (Draft, Removals) {
  var removals = Removals {}
  left =
    revise(before, helpers.typing_over(before.text, start, end, ""), is_template, edit removals)
  (left, removals)
}

fn pasted(
  before: Draft,
  start: Int,
  end: Int,
  text: Str,
  take removals: Removals,
  is_template: Bool,
) -> Draft {
  report = Report { ..helpers.typing_over(before.text, start, end, text), is_paste: true }
  revise(before, report, is_template, edit removals)
}

test "a boundary can be set across tags or between entities, and any other is one that Text has too" {
  expect shown(marked_up("<p>ไป</b><i>+มา|&#3604;&#3637;+&#3604;\u{E35}")) == "ไป+มา|ดี+ดี"
  expect marked_up("<p>ไป+มา") == helpers.parse("<p>ไป+มา")
}

const tags: List<Text> = ["<b>", "</strong>", `<a href="{{ a }}>" title='ไป'>`, "<!-- มา -->"]

test "boundaries survive a tag that's typed at any gap, and deleted from either end, key by key" {
  original = marked_up("<p>ไป+มา<i>|ดี</i>+มาก</p>")
  at = Template(original.text).end_of(each(0..10))
  tag = tags[each(0..tags.size)].char_list()
  var made = copy original
  for index, key in tag { made = edited(made, at + index, at + index, "{key}") }

  expect shown(made) == "ไป+มา|ดี+มาก"
  is_backspace = each(true, false)
  for index in reverse 0..tag.size {
    place = if is_backspace { at + index } else { at }
    (left, removals) = cut(made, place, place + 1)
    expect removals.last_removed is none
    made = left
  }

  expect made == original
}

test "a boundary goes when copy is typed into its gap, or one of its letters is changed" {
  expect edited(marked_up("ไป+มา"), 2, 2, "ก") == Draft { text: "ไปกมา" }
  bridged = marked_up("ไป<b>+มา")
  at = each(2, 5)
  expect shown(edited(bridged, at, at, "ป")) == "ไปปมา"
  expect edited(bridged, 1, 2, "") == Draft { text: "ไ<b>มา" }
  expect shown(edited(marked_up("ไป+&#3617;า"), 7, 8, "8")) == "ไปยา"
}

test "in Text, markup that's typed into a gap still takes its boundary" {
  expect edited(marked_up("ไป+มา"), 2, 2, "<b>", is_template: false) == Draft { text: "ไป<b>มา" }
}

test "edits in Text keep the boundaries that only a template shows" {
  made = edited(marked_up("ไป<b>+มา|ดี"), 0, 0, "ขอ", is_template: false)
  expect shown(made) == "ขอไป+มา|ดี"
  expect edited(made, 4, 7, "", is_template: false) == helpers.parse("ขอไป+มา|ดี")
}

test "boundaries survive a new version with other markup and other copy" {
  before = marked_up("<p>ลด 10%</p><p>ไป+มา</p><p>ดูโทร<b>+ทัศน์</b>|ใหม่</p>ถึงศุกร์")
  after = "<td>ลด 25%</td>\n<td>ดู<i>โท&#3619;ทัศน์ใหม่</i><br>ถึงเสาร์<h1>10%</h1>ไป<u>มา</u><br>"
  expect shown(edited(before, 0, before.text.char_count(), after))
    == "ลด 25%\nดูโทร+ทัศน์|ใหม่\nถึงเสาร์\n10%\nไป+มา"
}

fn takes_a_boundary(marked: Str, typed: Str) -> Bool {
  Stretch { draft: before, start, end } = helpers.stretch(marked)
  var removals = Removals {}
  _ = revise(before, helpers.typing_over(before.text, start, end, typed), false, edit removals)
  removals.last_removed is not none
}

test "a removal takes a boundary that's within it or at its end, unless the edit keeps that" {
  for selected in ["ไป[ตา|กลม]", "ตา|[ก]ลม", "[ตา]|กลม"] {
    expect takes_a_boundary(selected, each("", "x"))
  }

  expect not takes_a_boundary("[ไป]ตา|กลม", "")
  expect not takes_a_boundary("[ดวงตา|กลมโต]", "แมวดวงตากลมโตมาก")
  expect not takes_a_boundary("ตา|[]กลม", "x")
}

test "what's cut and pasted gets its boundaries back, in either form" {
  (cuts_template, pastes_template) = (each(true, false), each(true, false))
  (left, removals) = cut(marked_up("<p> ไป<b>+มา</b></p>ดี|มาก"), 3, 15, cuts_template)
  expect removals.last_removed is not none and shown(left) == "ดี|มาก"
  expect shown(pasted(left, 12, 12, " ไป<b>มา</b>", removals, pastes_template)) == "ดี|มาก ไป+มา"
}

const phrases: List<Text> = ["ดวงตา|กลมโต", "ตาก|ลม", "ตากลม", "ส่วน+ลด", "ก", "😀", "ก ไป+มา"]

type Phrase = Int where 0 <= it <= 6

test "with no markup, an edit does to a template's boundaries what it does to Text's" (
  chosen: List<Phrase>,
  ends: (u8, u8),
  typed: List<Phrase>,
) {
  before = helpers.parse(chosen.map(phrase => phrases[phrase]).join(""))
  text = helpers.parse(typed.map(phrase => phrases[phrase]).join("")).text
  places = before.text.char_count() + 1
  (start, end) = (min(ends.0 % places, ends.1 % places), max(ends.0 % places, ends.1 % places))
  expect edited(before, start, end, text) == edited(before, start, end, text, is_template: false)
}

test "removing a template's old marks leaves its markup and its boundaries alone" {
  hidden = "<b title='\u{200B}&#8203;'><!--\u{2060}-->"
  before = marked_up("&#x200b;ไ\u{2060}ป{hidden}+มา|ดี&#8288;&NoBreak;\{\{ '&#8203;' }}")
  expect remove_old_marks(before, true) == marked_up("ไป{hidden}+มา|ดี&NoBreak;\{\{ '&#8203;' }}")
}

test "removing old marks in Text keeps the boundaries that only a template shows" {
  before = marked_up("\u{200B}&#8203;ไป<b \u{2060}>+มา|ดี")
  expect remove_old_marks(before, false) == marked_up("&#8203;ไป<b >+มา|ดี")
}

const insertions: List<Text> = [
  "",
  "<",
  ">",
  "<b>",
  "<br>",
  "<!--",
  "-->",
  `"`,
  " ",
  "&#8203;",
  `{{`,
  "}}",
]

type Insertion = Int where 0 <= it <= 11
type Length = Int where 0 <= it <= 9
type Step { at: u8, removes: Length, inserts: Insertion, is_template: Bool, removes_marks: Bool }

test "no edits, in either form, put a boundary between other letters" (steps: List<Step>) {
  var made = marked_up(`<p>กข<a b="c">+คง|จ</a>&#3593;+ช</p>`)
  for step in steps {
    size = made.text.char_count()
    start = step.at % (size + 1)
    made = edited(
      made,
      start,
      min(start + step.removes, size),
      insertions[step.inserts],
      step.is_template,
    )
    if step.removes_marks { made = remove_old_marks(made, step.is_template) }
    rest = shown(made).replace_first("ข+ค", "").replace_first("ง|จ", "").replace_first("ฉ+ช", "")
    expect not rest.has('+') and not rest.has('|')
  }
}

// These begin and end like each other, for longer than any surroundings that tell gaps apart.
const like_lines: List<Text> = [
  "ขอใหทกคนตากลมรมแมนำ",
  "ขอใหทกคนตากลมโตสดใส",
  "วนนขอใหทกคนตากลมรมแมนำ",
  "ขอใหทกคนตากลมรมแมนำวนน",
  "ตากลม",
]

const line_markup: List<(Text, Text)> = [
  ("<p>", "</p>"),
  ("<td>\n  <b>", "</b>\n</td>\n"),
  ("\n", "\n<br>"),
]

type LikeLine = Int where 0 <= it <= 4
type LineMarkup = Int where 0 <= it <= 2
type Line { text: LikeLine, markup: LineMarkup, gap: u8, has_tag: Bool }
type Lines = List<Line> where 1 <= it.size <= 6

// Its letters, with `sign` in its gap.
fn Line.marked(self, sign: Str) -> Text {
  letters = like_lines[@text].char_list()
  gap = 1 + @gap % (letters.size - 1)
  Text.from_chars(letters[..gap]) + sign + Text.from_chars(letters[gap..])
}

fn version(lines: [Line], signs: [Text], is_template: Bool) -> Text {
  typed = List.filled_by(lines.size, at => {
    if not is_template { return lines[at].marked(signs[at]) }
    (start, end) = line_markup[lines[at].markup]
    start + lines[at].marked(if lines[at].has_tag { "<i>{signs[at]}" } else { signs[at] }) + end
  })

  typed.join(if is_template { "" } else { "\n" })
}

// The line of `others` that has the same text as `lines[at]`, and as many like it before it.
fn partner(lines: [Line], at: Int, others: [Line]) -> Line? {
  rank = lines[..at].count(line => line.text == lines[at].text)
  others.filter(line => line.text == lines[at].text).get(rank)
}

test "a line that a paste leaves unchanged has just its own boundaries, and no other has them" (
  old_lines: Lines,
  new_lines: Lines,
) {
  (is_template, clears) = (each(false, true), each(false, true))

  // The lines that stay have a join each, and those that go have a split.
  signs = List.filled_by(old_lines.size, at => {
    if partner(old_lines, at, new_lines) is none { Text("|") } else { "+" }
  })

  typed = version(old_lines, signs, is_template)
  before = if is_template { marked_up(typed) } else { helpers.parse(typed) }
  text = version(new_lines, List.filled(new_lines.size, Text("")), is_template)
  size = before.text.char_count()
  var after = edited(before, 0, size, text, is_template)
  if clears {
    (left, removals) = cut(before, 0, size, is_template)

    // The removal alone has to do it too, as it does if other copy was cleared since.
    last_cleared = each(removals.last_cleared, Draft {})
    after = pasted(left, 0, 0, text, Removals { ..removals, last_cleared }, is_template)
  }

  found = shown(after).words().list()
  expect found.size == new_lines.size
  for at, line in found {
    match partner(new_lines, at, old_lines) {
      some(same) => expect line == same.marked("+")
      none => expect not line.has('+')
    }
  }
}

test "what was cut gets its boundaries back over an equal line, if that isn't the whole copy" {
  is_template = each(false, true)
  (left, removals) = cut(helpers.parse("ไป+มา\nไปมา"), 0, 4, is_template)
  expect pasted(left, 1, 5, "ไปมา", removals, is_template) == helpers.parse("\nไป+มา")
}

test "a hidden boundary is kept if a paste changes nothing up to it" {
  before = helpers.parse("<!--ไป+มา--><p>ดี")
  expect edited(before, 0, 16, "<!--ไปมา--><p>ดีมาก") == helpers.parse("<!--ไป+มา--><p>ดีมาก")
}
