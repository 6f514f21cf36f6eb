// These take made-up work from the draft to the prepared copy, and check the rules on the result.
import ./dictionary { Dictionary }
import ./division { Cell }
import ./doubts
import ./draft { Choice, Draft }
import ./galley
import ./html
import ./merge_tags
import ./name_search
import ./plain
import ./text_boundaries
import ./thai
import ./work { Work }

// Whole words, and the scraps that a typing mistake or a paste leaves.
const scraps: List<Text> = [
  "ตา", "กลม", "ก", "มา", "ว่า", "เปลี่ยน", "ซูชิ", "มะลิ", "เ", "ไ", "า", "ำ", "\u{E31}", "\u{E48}",
  "\u{E4C}", "ๆ", "ฯลฯ", " ", "\n", "-", "A", "๕", "<", "&", "😀", `{{`, `}}`, "www.", "\u{200B}",
  "www.a.example", "/", "เส", "มือ", "แม", "ณ", "อบ", "คน", "๕ คน", "๕คน", " ๆ",
]

type Scrap = Int where 0 <= it <= 39
type Sample { copy_scraps: List<Scrap>, name: (Scrap, Scrap), choices: List<(u8, Choice)> }

fn Sample.work(self) -> Work {
  text = @copy_scraps.map(scrap => scraps[scrap]).join("")
  choices = Map.of(@choices, ((gap, choice)) => (Int(gap) % (text.char_count() + 1), choice))
  Work { draft: Draft { text, choices }, names: [scraps[@name.0] + scraps[@name.1], "มะลิ"] }
}

const built_in = Dictionary([])

fn cells_for(made: Work) -> List<Cell> { division.divide(made.draft, made.names, built_in) }

test "no inserted mark stands between a vowel or a tone mark and its consonant" (sample: Sample) {
  var made = sample.work()
  made.draft = text_boundaries.drop_marks(made.draft)
  written = plain.write(cells_for(made), each(true, false)).char_list()
  for at, letter in written {
    if not plain.is_mark(letter) { continue }
    expect written[at - 1] is not 'เ'..='ไ'
    expect thai.kind_of(written[at + 1]) is not :mark | :following_vowel | :suffix
  }
}

test "each name is in the prepared copy as often as in the draft" (sample: Sample) {
  made = sample.work()
  written = plain.write(cells_for(made), true).replace("\u{2060}", "")
  expect written.count("มะลิ") == made.draft.text.count("มะลิ")
}

test "the preview holds just what the plain text does" (sample: Sample) {
  cells = cells_for(sample.work())
  options = galley.Options { locks_words: each(true, false), shows_every_gap: each(true, false) }
  words = galley.paragraphs(cells, options).flat_map(paragraph => paragraph.words)
  var drawn = ""
  for word in words {
    drawn.add(word.tick?.mark else "")
    for piece in word.pieces { drawn.add("{piece.tick?.mark else ""}{piece.text}") }
  }

  expect drawn == plain.write(cells, options.locks_words)
  expect words.map(word => word.original).join("") == sample.work().draft.text
}

// The preview only measures the words that must stay whole, so "No word cut" rests on this.
test "each gap of a name lies within a word that the preview measures" (sample: Sample) {
  made = sample.work()
  letters = made.draft.text.char_list()
  var is_measured = List<Bool>()
  for paragraph in galley.paragraphs(cells_for(made), galley.Options {}) {
    for word in paragraph.words {
      is_measured.push(false)
      is_measured.grow_by(word.original.char_count() - 1, word.must_stay_whole)
    }
  }

  for gap, is_in_name in name_search.name_gaps(letters, made.names, merge_tags.text_gaps(letters)) {
    if is_in_name and letters[gap - 1] != '\n' { expect is_measured[gap] }
  }
}

// Nor can it be trusted if some Thai is passed over in silence.
test "merge tags aside, all Thai is measured or is in a link that's pointed out" (
  before: Sample,
  link: Link,
  after: Sample,
) {
  text = "{before.work().draft.text}{link.text()}{after.work().draft.text}".replace(`{{`, "")
  cells = cells_for(Work { draft: Draft { text } })
  links = galley.links_with_thai(cells)
  unmeasured = galley.words(cells, galley.Options {}).filter(word => not word.must_stay_whole)
  expect links.sum(thai_count) == unmeasured.sum(word => thai_count(word.original))
  expect links.all(found => text.contains(found) and thai_count(found) > 0)
}

fn thai_count(text: Text) -> Int { text.char_list().count(thai.is_thai) }

type Verbatim = Int where 0 <= it <= 5

const verbatims: List<Text> = [
  "https://www.มะลิ.example/เมนูใหม่?ที่=มะลิ",
  `www.a.example/{{ ชื่อ มะลิ }}/ตากลม`,
  "ma-li@a-b.example",
  `{{ ร้านมะลิ }}`,
  "*|ร้านมะลิ|*",
  "%%ชื่อลูกค้า%%",
]

test "a link, an address or a tag is copied just as it is, whatever is around it" (
  before: Sample,
  verbatim: Verbatim,
  after: Sample,
) {
  var made = before.work()
  made.names.push("ma-li")
  made.draft.text.add("\nดูที่{verbatims[verbatim]} {after.work().draft.text}")
  expect plain.write(cells_for(made), true).contains(verbatims[verbatim])
  expect html.write(cells_for(made), true).contains(verbatims[verbatim])
}

const tag_styles: List<(Text, Text)> = [
  (`{{`, `}}`),
  (`{%`, `%}`),
  ("*|", "|*"),
  ("%%", "%%"),
  ("[[", "]]"),
]

// What a field or a condition may have in it.
const tag_scraps: List<Text> = [
  "ชื่อลูกค้า",
  "ตากลม",
  "มะลิ",
  "Ma-li",
  " ",
  "<",
  ">",
  "&",
  "&amp;",
  "</span>",
  `"`,
  "www.a.example/",
  "} ",
]

type TagStyle = Int where 0 <= it <= 4
type TagScrap = Int where 0 <= it <= 12
type Tag { style: TagStyle, inside: List<TagScrap> }

fn Tag.text(self) -> Text {
  (opening, closing) = tag_styles[@style]
  opening + @inside.map(scrap => tag_scraps[scrap]).join("") + closing
}

test "a tag of any style gets no marks, and isn't taken for a link" (tag: Tag) {
  cells = cells_for(Work { draft: Draft { text: "ไปมา{tag.text()}ไปมา" }, names: ["มะลิ", "Ma-li"] })
  expect plain.write(cells, true) == "ไป\u{200B}มา{tag.text()}ไป\u{200B}มา"
  expect galley.links_with_thai(cells) == []
}

// Copy that may be beside a tag, or around it, as it's typed and as HTML has it.
const surroundings: List<(Text, Text)> = [
  ("<b>", "&lt;b&gt;"),
  ("&", "&amp;"),
  (" ", " "),
  ("\n", "<br>\n"),
  ("www.a.example/?a&", "www.a.example/?a&amp;"),
  (`{<`, `{&lt;`),
  (">}", "&gt;}"),
  ("[<]>", "[&lt;]&gt;"),
  ("5%<", "5%&lt;"),
]

type Surrounding = Int where 0 <= it <= 8
type Stretch = tag(Tag) | other(Surrounding)

test "HTML has each tag as it was typed, and all else escaped" (stretches: List<Stretch>) {
  pairs = stretches.map(stretch => match stretch {
    :tag(tag) => (tag.text(), tag.text())
    :other(index) => surroundings[index]
  })

  text = pairs.map(pair => pair.0).join("")
  cells = cells_for(Work { draft: Draft { text }, names: ["มะลิ", "Ma-li"] })
  expect html.write(cells, true) == pairs.map(pair => pair.1).join("")
}

type Part = Int where 0 <= it <= 3
type Link { opening: Part, host: Part, ending: Part, path: Part }

fn Link.text(self) -> Text {
  opening = ["", "www.", "http://", "https://www."][@opening]
  host = ["ma-li", "Shop.Ma-li", "m.shop.co", "ma-li.shop"][@host]
  ending = [".com", ".co.th", ".ly", if opening == "" { ".me" } else { "มะลิ.com" }][@ending]
  path = ["", "/เมนูใหม่", "?ที่=มะลิ", `:8080/{{ ชื่อ }}/ตากลม`][@path]
  opening + host + ending + path
}

test "a link is copied just as it is, however it's put together" (link: Link, after: Sample) {
  var made = after.work()
  made.names.push("ma-li")
  made.draft.text = "ดูที่{link.text()} {made.draft.text}"
  expect plain.write(cells_for(made), true).contains(link.text())
  expect html.write(cells_for(made), true).contains(link.text())
}

test "accepting every doubt leaves none, and moves no break" (sample: Sample) {
  var made = sample.work()
  before = cells_for(made)
  for doubt in doubts.find(before) {
    for (gap, choice) in doubt.as_it_stands(before) { made.draft.choices[gap] = choice }
  }

  after = cells_for(made)
  expect doubts.find(after) == []
  expect after.map(cell => cell.gap is :split(_)) == before.map(cell => cell.gap is :split(_))
}
