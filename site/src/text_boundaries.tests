import ./helpers { parse, stretch, typing_over }

fn after_edit(before: Draft, change: Edit) -> Draft {
  Draft { text: Text.from_chars(change.after), choices: move_choices(before.choices, change) }
}

// The caret is left at the ^, or else at the end.
fn edited(marked: Str, text: Str, selection_start: Size = 0) -> Draft {
  (before, caret) = (parse(marked), text.cut('^').0.char_count())
  after_edit(before, Edit.between(before.text, text.replace("^", ""), selection_start, caret))
}

test "choices move with their letters" {
  expect edited("ตา|กลม+โต", "ดวง^ตากลมโต") == parse("ดวงตา|กลม+โต")
  expect edited("ดวงตา|กลม+โต", "^ตากลมโต") == parse("ตา|กลม+โต")
  expect edited("ตา|กลม+โต", "ตากลมโต😀") == parse("ตา|กลม+โต😀")
}

test "a choice goes when something is typed into its gap, or a neighbor is deleted" {
  expect edited("ตา|กลม+โต", "ตาดำ^กลมโต") == parse("ตาดำกลม+โต")
  expect edited("ตา|กลม+โต", "ตากล^โต") == parse("ตา|กลโต")
  expect edited("ตา|กลม+โต", "") == Draft {}
}

test "the caret says which of two like phrases was deleted" {
  expect edited("ตา|กลมตาก|ลม", "^ตากลม") == parse("ตาก|ลม")
  expect edited("ตา|กลมตาก|ลม", "ตากลม^") == parse("ตา|กลม")
}

test "choices survive a new version that's pasted over the old, with changes on both sides" {
  before = "ลด 10% ดวงตา|กลมโต และส่วน+ลดพิเศษ ถึงศุกร์"
  after = "ลดเลย 25% ดวงตากลมโต พร้อมส่วนลดพิเศษ ถึงเสาร์นี้"
  expect edited(before, after) == parse("ลดเลย 25% ดวงตา|กลมโต พร้อมส่วน+ลดพิเศษ ถึงเสาร์นี้")
}

test "a choice survives between two long rewrites" {
  before = "{"กขค".repeat(400)}ดวงตา|กลมโต{"งจฉ".repeat(400)}"
  after = "{"ชซญ".repeat(500)}ดวงตากลมโต{"ทธน".repeat(300)}"
  expect edited(before, after) == parse(after.replace("ตากลม", "ตา|กลม"))
}

test "choices survive a new version whose paragraphs are in another order" {
  (first, second) = ("แมวดวงตา|กลมโต", "รับส่วน+ลดพิเศษสำหรับสมาชิก")
  after = parse("{second}\n{first}")
  expect edited("{first}\n{second}", after.text) == after
}

test "phrases that are alike for a few letters don't trade choices when they trade places" {
  after = parse("นั่งตาก|ลมเย็น ดวงตา|กลมโต")
  expect edited("ดวงตา|กลมโต นั่งตาก|ลมเย็น", after.text) == after
}

test "a phrase that's repeated keeps its choices in their order" {
  (first, second) = ("เมื่อมองดูดวงตา|กลมโตของเธอ", "เมื่อมองดูดวงตาก|ลมโตของเธอ")
  after = parse("25% {first} 25% {second} 25%!")
  expect edited("10% {first} 10% {second} 10%", after.text) == after
}

const phrases: List<Text> = ["แมวดวงตา|กลมโต", "รับส่วน+ลดพิเศษ", "ชิมซูชิ|ฟรีนะ", "นั่งตาก|ลมเย็น"]

// Where a phrase comes in a version, and how much other copy is before it.
type Placing { rank: u8, filler: u8 }

fn version(placings: [Placing], filler: Str) -> Text {
  placing = List.filled_by(phrases.size, at => placings.get(at) else Placing { rank: 0, filler: 0 })
  List
    .filled_by(phrases.size, at => at)
    .sorted_by(at => placing[at].rank)
    .map(at => "{filler.repeat(placing[at].filler)}{phrases[at]}")
    .join("\n")
}

test "a phrase keeps its choices wherever a new version puts it" (
  before: List<Placing>,
  after: List<Placing>,
) {
  expected = parse(version(after, "25% "))
  expect edited(version(before, "10% "), expected.text) == expected
}

test "choices keep their places when old marks are removed" {
  expect drop_marks(parse("\u{200B}ตา|ก\u{2060}ลม\u{200B}\u{200B}ดี+มาก")) == parse("ตา|กลมดี+มาก")
}

test "a choice isn't carried into unrelated copy that has the same two letters" {
  expect edited("ดวงตา|กลมโต", "ฝากเงิน") == parse("ฝากเงิน")
}

test "a changed line keeps its choice when an unchanged one that's like it takes its place" {
  (changed, same) = ("ขอให้ทุกคนตาก|ลมริมแม่น้ำ", "ขอให้ทุกคนตากลมโตสดใส")
  after = parse("{same}\n{changed}นะคะ")
  expect edited("{changed}\n{same}", after.text) == after
}

test "a line that's only partly selected is still matched" {
  expect edited("ดี\nตา|กลมโต", "ดี\nตากลมเย็น\nตากลมโ^ต", selection_start: 1)
    == parse("ดี\nตากลมเย็น\nตา|กลมโต")
}

test "a line that isn't selected keeps its choices when an equal one is pasted ahead of it" {
  expect edited("ตา|กลม", "ตากลม\n^ตากลม") == parse("ตากลม\nตา|กลม")
}

fn after_paste(removed: Str, pasted: Str) -> Draft {
  recover_choices(stretch(pasted), stretch(removed))
}

// What `typed` takes out when it replaces what's selected, and what it puts in.
fn replacing(selected: Stretch, typed: Str) -> (Stretch, Stretch) {
  report = typing_over(selected.draft.text, selected.start, selected.end, typed)
  change = Edit.between(selected.draft.text, report.text, report.selection_start, report.caret)
  (change.removed_from(selected.draft), change.inserted_in(after_edit(selected.draft, change)))
}

test "pasted text gets its own choices back, and the rest of the copy gets none" {
  expect after_paste("ไป+มา[ตา|กลม]ดี+มาก", "ตากลมไป|มา[ตากลม]ดีมาก") == parse("ตากลมไป|มาตา|กลมดีมาก")
}

test "a choice at either end comes back only beside the same letter" {
  expect after_paste("โทร+[ทัศน์]+ดี", "ดูโทร[ทัศน์]ดี") == parse("ดูโทร+ทัศน์+ดี")
  expect after_paste("โทร+[ทัศน์]+ดี", "วิสัย[ทัศน์]ใหม่") == parse("วิสัยทัศน์ใหม่")
}

test "a part of what was removed gets its choices, and unrelated copy doesn't" {
  expect after_paste("[ไป+มา ดวงตา|กลมโต ดี+มาก]", "[แมวดวงตากลมโต]") == parse("แมวดวงตา|กลมโต")
  expect after_paste("[ดวงตา|กลมโต]", "[ฝากเงิน]") == parse("ฝากเงิน")
}

test "a choice that the paste has kept isn't replaced by an older one" {
  expect after_paste("[ตา|กลม+โต]", "[ตา+กลมโต]") == parse("ตา+กลม+โต")
}

// With so few of these, the texts of a test are often alike.
const scraps: List<Text> = ["ดวงตา|กลมโต", "ตาก|ลม", "ตากลม", "ส่วน+ลด", "ก", "😀", "\n"]

type Scrap = Int where 0 <= it <= 6

fn marked_text(chosen: [Scrap]) -> Text { chosen.map(scrap => scraps[scrap]).join("") }

test "a replacement is of just what was selected, however like it the new text is" (
  left: List<Scrap>,
  middle: List<Scrap>,
  right: List<Scrap>,
  typed: List<Scrap>,
) {
  selected = stretch("{marked_text(left)}[{marked_text(middle)}]{marked_text(right)}")
  text = parse(marked_text(typed)).text
  (removed, inserted) = replacing(selected, text)
  expect removed == selected
  expect (inserted.start, inserted.end) == (selected.start, selected.start + text.char_count())
}

test "removing text and then pasting there is the same as pasting over it" (
  left: List<Scrap>,
  middle: List<Scrap>,
  right: List<Scrap>,
  typed: List<Scrap>,
) {
  selected = stretch("{marked_text(left)}[{marked_text(middle)}]{marked_text(right)}")
  text = parse(marked_text(typed)).text
  (removed, emptied) = replacing(selected, "")
  expect recover_choices(replacing(emptied, text).1, removed) == replacing(selected, text).1.draft
}
