import ./dictionary { Dictionary }
import ./draft { Draft }
import ./galley
import ./helpers { noted_html }

const built_in = Dictionary([])
const names: List<Text> = ["บ้านสวนกาแฟ", "เอ&บี", "Mali Cafe", "มะล"]

fn prepared(text: Str, locks_words: Bool = false) -> Text {
  template = Template(text)
  noted_html(write(template, template.divide(Map(), names, built_in), locks_words))
}

// The template is the expected result, less its marks and spans.
fn expect_result(expected: Str, locks_words: Bool = false) {
  typed = expected.char_list().filter(letter => letter is not '|' | '~' | '«' | '‹' | '»' | '∅')
  expect prepared(Text.from_chars(typed), locks_words) == expected
}

test "a mark goes after the end tags that follow a letter, and before other markup" {
  expect_result("<p>ส่ง|ฟรี|<B>ทั่ว</B>|<i>ประเทศ</i></p><td>ส่ง</td><td>ฟรี</td>")
  expect_result("ส่ง</b></i>|<!----></u>ฟรี|<b></b>ทั่ว")
  expect_result("<b>ป~ระ</b>~เท~ศ <b>ก</b>\u{E34}~น", locks_words: true)
}

test "a name gets its span, across entities and white space too" {
  expect_result("ที่|<i>«บ้า~น~ส~ว~น~กา~แฟ»</i>")
  expect_result("«เอ~&amp;~บี»|«เอ~&~บี»")
  expect_result("«Mali\n    ~Cafe» «Mali &#32; ~Cafe»")
}

test "a name whose span would enclose markup has only its joiners" {
  expect_result("บ้า~น~<b>ส~ว~น</b>~กา~แฟ")
  expect_result("Mali <b> ~Cafe</b> Mali<!----> ~Cafe")
  expect_result("<b>มะ~ล</b>\u{E34}")
}

test "a pair's white space gets a span, however it's typed and whatever inline markup is there" {
  expect_result("<p>200«\n    »บาท</p><p>2«&#32;»«  »&#3588;น มาก« »ๆ</p>")
  expect_result("<b>200</b>« »บาท <b>200« »</b><i>บาท</i> 200« »<!----><i>«\n»บาท</i>")
  expect_result("<b>200</b>~<i>บาท</i>")
}

test "a price that's struck out or marked is held with its unit" {
  tag = each("del", "ins", "strike", "mark")
  expect_result("<p>เพียง|สั่ง|เครื่องดื่ม|ครบ <{tag}>300</{tag}>« »บาท</p>")
  expect_result("<p>ลด|<{tag}>300</{tag}>~บาท</p>")
}

test "an empty span parts the end tags that come before a pair's space" {
  expect_result("<a><b><i>200</i>∅</b><!---->∅</a>« »บาท <a><b>มาก« »</b></a>ๆ")
}

test "nothing that's added is an item of a flex or grid box" {
  expect_result(
    `<p style="display:flex">ลด|200« »บาท‹|»<b>200</b>‹~»<!----><i>บาท|<u>ส่ง</u></i>|ฟรี`
  )
  expect_result(`<u><a style="display:inline-grid"><b>200</b></a>∅</u>« »บาท`)
}

test "a pair in a name is held by the name's span, or by its own if the name has none" {
  template = Template("A 7 ปี <b>A</b> 7 ปี")
  expect noted_html(write(template, template.divide(Map(), ["A 7 ปี"], built_in), false))
    == "«A ~7 ~ปี» <b>A</b> ~7« »~ปี"
}

test "there's no pair across other markup or &nbsp;, or within markup or a merge tag" {
  expect_result(`200 <br> บาท 200&nbsp;บาท <a title="200 บาท"><!-- 200บาท -->`)
  expect_result("\{\{ 200\n บาท }} \{% 200บาท %} \{a <b>200</b> บาท}")
}

test "entities and stray signs stay as they were typed" {
  expect_result("<p>&#3626;&#xE48;&#3591;|ฟรี ราคา < 500 & ส่ง|ฟรี&nbsp;&copy;</p>\n")
}

test "a written-out link gets no marks, up to the next tag" {
  expect_result(`<a href="https://x.th/โปรดี">https://x.th/โปรดี</a>|ส่ง|ฟรี`)
  expect_result(`<a>«x.th/บ้านสวนกาแฟ{{ "<b>" }}»</a>`)
}

test "a merge tag's signs are never markup" {
  expect_result(`<td {% if a > 1 %}title="ส่งฟรี"{% endif %}>ส่ง|ฟรี</td>`)
  expect_result(`<td {if $a > 1}title="ส่งฟรี"{/if}>ส่ง|ฟรี</td>`)
  expect_result("%%[\nIF @a <b THEN SET @n = \"ส่งฟรี\" ENDIF\n]%%\n<p>ส่ง|ฟรี</p>")
}

// The rest make up templates from pieces whose meaning is known, so that nothing has to be parsed.

const scraps: List<Text> = [
  "ส่ง",
  "ฟรี",
  "ประ",
  "เทศ",
  "บ้านสวน",
  "กาแฟ",
  "บ้านสวนกาแฟ",
  "มะล",
  "\u{E34}",
  "เ",
  "ก",
  "\u{E48}",
  "เอ&บี",
  "Mali Cafe",
  "5",
  "😀",
  "5คน",
  "5 คน",
  "ดี ๆ",
]

const inline_tags = "a b strong i em u s span font small sup sub del ins strike mark"

test "words, names and pairs run on across each inline tag, as they do across b" {
  text = "ทั่วประเทศบ้านสวนกาแฟ5 คนดี ๆ5คน".char_list()
  at = each(0..=text.size)
  (left, right) = (Text.from_chars(text[..at]), Text.from_chars(text[at..]))
  for name in inline_tags.words() {
    for (tag, like) in [("<{name}>", "<b>"), ("</{name}>", "</b>")] {
      expect prepared("{left}{tag}{right}", true)
        == prepared("{left}{like}{right}", true).replace(like, noted_html(tag))
    }
  }
}

const hidden: List<Text> = [
  "</b>",
  "</A >",
  `<i title='ส่งฟรี > "'>`,
  "<!-- ส่งฟรี > <p> -->",
  `<a {% if a > 1 %}b="ส่งฟรี{{ "ส่งฟรี>" }}"{% endif %}>`,
]

const blocks: List<Text> = [
  "<br>",
  "</td>",
  `<img alt="ส่งฟรี>ส่งฟรี">`,
  "<title>ส่งฟรี<p></title>",
  "<!ส่งฟรี>",
]

type Scrap = Int where 0 <= it <= 18
type Pick = Int where 0 <= it <= 4

// How one letter is typed, and the inline markup that comes before it.
type Disguise { markup: List<Pick>, is_entity: Bool }

fn Disguise.markup_with(self, mark: Str) -> Text {
  tags = @markup.map(pick => hidden[pick])
  end_tags = tags.find_where(tag => not tag.starts_with("</")) else tags.size
  tags[..end_tags].join("") + mark + tags[end_tags..].join("")
}

type Line { block: Pick, words: List<Scrap>, disguises: List<Disguise> }

// The line as it's typed, and with the marks that its letters would get as Text.
fn Line.forms(self, locks_words: Bool) -> (Text, Text) {
  text = @words.map(scrap => scraps[scrap]).join("")
  cells = division.divide(Draft { text }, names, built_in)
  var typed = copy blocks[@block], marked = copy blocks[@block]
  for at, cell in cells {
    disguise = @disguises.get(at) else Disguise { markup: [], is_entity: false }
    letter = if disguise.is_entity { "&#{u32(cell.letter)};" } else { "{cell.letter}" }
    mark = plain.mark_at(cells, at, locks_words).map(it => "&#{u32(it.letter())};") else ""
    typed.add(disguise.markup_with("") + letter)
    marked.add(disguise.markup_with(mark) + letter)
  }

  (typed, noted_html(marked))
}

test "however copy is marked up, it gets the marks that it would as Text" (
  lines: List<Line>,
  locks_words: Bool,
) {
  forms = lines.map(line => line.forms(locks_words))
  written = prepared(forms.map(pair => pair.0).join(""), locks_words)
  expect written.replace("«", "").replace("»", "").replace("∅", "")
    == forms.map(pair => pair.1).join("")
  expect written.count("«") == written.count("»")
  for opened in written.split_text("«")[1..] {
    (inside, after) = opened.cut_text("»")
    expect after is not none and not inside.has('<')
  }
}

// Each kind of code that may run over several lines.
const code_brackets: List<(Text, Text)> = [
  (`{{`, `}}`),
  (`{%`, `%}`),
  ("%%[", "]%%"),
  ("<?php", "?>"),
  ("<?PHP", "?>"),
  ("<?=", "?>"),
  ("<%", "%>"),
]

const code_scraps: List<Text> = [
  "ส่งฟรี",
  "บ้านสวนกาแฟ",
  "5 คน",
  "5คน",
  " $a->b",
  "\n",
  `"`,
  " '",
  "<p>",
  "</b>",
  "<!--",
  ` { `,
  ` } `,
]

// What's on each side of the code, with the marks that it has to get.
const code_places: List<(Text, Text)> = [
  ("<p>ส่ง|ฟรี", "ส่ง|ฟรี</p>"),
  (`<a href="`, `">ส่ง|ฟรี</a>`),
  ("<td ", ">ส่ง|ฟรี"),
  ("<!--", "-->ส่ง|ฟรี"),
  ("<style>", "</style>ส่ง|ฟรี"),
]

type CodeKind = Int where 0 <= it <= 6
type CodeScrap = Int where 0 <= it <= 12
type Code { kind: CodeKind, inside: List<CodeScrap>, place: Pick }

test "code of any kind gets nothing wherever it is, and the copy around it is prepared" (
  all: List<Code>,
) {
  expected = all.map(code => {
    ((opening, closing), (before, after)) = (code_brackets[code.kind], code_places[code.place])
    before
      + opening
      + code.inside.map(scrap => code_scraps[scrap]).join("")
      + closing
      + after
      + "<br>"
  })

  expect_result(expected.join(""))
  cells = Template(expected.join("").replace("|", "")).divide(Map(), names, built_in)
  expect galley.links_with_thai(cells) == []
}

test "PHP that's never closed is code to the end of the template" {
  typed = "<p>ส่ง|ฟรี</p>\n{each("<?php", "<?=")} $a->b . 'ส่งฟรี';"
  expect_result(typed)
  expect Template(typed).unclosed_line() == 2
}

const debris: List<Text> = [
  "<",
  ">",
  "<b",
  "</b>",
  "<p>",
  "<!--",
  "-->",
  "<style>",
  "</style",
  "=",
  `"`,
  "&",
  "&#",
  "3626",
  ";",
  `{{`,
  "}}",
  `{`,
  "%%[",
  "]%%",
  " ",
  "\n",
  "x.th/",
  "ส่งฟรี",
  "บ้านสวนกาแฟ",
  "คน",
  "6 คน",
]

type Debris = Int where 0 <= it <= 26

test "even a broken template comes back as it was typed" (picks: List<Debris>) {
  typed = picks.map(pick => debris[pick]).join("")
  kept =
    prepared(typed, true).char_list().filter(letter => letter is not '|' | '~' | '«' | '»' | '∅')
  expect Text.from_chars(kept) == typed
}
