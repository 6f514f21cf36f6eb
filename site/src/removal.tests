import ./helpers { parse }

// The letters between [ and ].
fn stretch(marked: Str) -> Stretch {
  text = parse(marked).text
  Stretch {
    draft: parse(marked.replace("[", "").replace("]", "")),
    start: text.cut('[').0.char_count(),
    end: text.cut(']').0.char_count() - 1,
  }
}

fn after_paste(removed: Str, pasted: Str) -> Draft { restored(stretch(pasted), stretch(removed)) }

// The edit that puts `typed` in place of what's selected.
fn replacing(selected: Stretch, typed: Str) -> Replacement {
  letters = selected.draft.text.char_list()
  text = Text.from_chars(letters[..selected.start] + typed.char_list() + letters[selected.end..])
  caret = selected.start + typed.char_count()
  after = selected.draft.revised(text, selected.start, caret)
  Replacement.between(selected.draft, after, selected.start, caret)
}

test "pasted text gets its own choices back, and the rest of the copy gets none" {
  expect after_paste("ไป+มา[ตา|กลม]ดี+มาก", "ตากลมไป|มา[ตากลม]ดีมาก") == parse("ตากลมไป|มาตา|กลมดีมาก")
}

test "a choice at either end comes back only beside the same letter" {
  expect after_paste("โทร+[ทัศน์]+ดี", "ดูโทร[ทัศน์]ดี") == parse("ดูโทร+ทัศน์+ดี")
  expect after_paste("โทร+[ทัศน์]+ดี", "วิสัย[ทัศน์]ใหม่") == parse("วิสัยทัศน์ใหม่")
}

test "a part of what was removed gets its choices, and unrelated copy doesn't" {
  expect after_paste("[ไป+มา ดวงตา|กลมโต ดี+มาก]", "[แมวดวงตากลมโต]") == parse("แมวดวงตา|กลมโต")
  expect after_paste("[ดวงตา|กลมโต]", "[ฝากเงิน]") == parse("ฝากเงิน")
}

test "a choice that the paste has kept isn't replaced by an older one" {
  expect after_paste("[ตา|กลม+โต]", "[ตา+กลมโต]") == parse("ตา+กลม+โต")
}

test "a removal takes a boundary that's within it or at its end, unless the edit keeps that" {
  for selected in ["ไป[ตา|กลม]", "ตา|[ก]ลม", "[ตา]|กลม"] {
    expect replacing(stretch(selected), each("", "x")).took_a_boundary()
  }

  expect not replacing(stretch("[ไป]ตา|กลม"), "").took_a_boundary()
  expect not replacing(stretch("[ดวงตา|กลมโต]"), "แมวดวงตากลมโตมาก").took_a_boundary()
  expect not replacing(stretch("ตา|[]กลม"), "x").took_a_boundary()
}

// With so few of these, the texts of a test are often alike.
const phrases: List<Text> = ["ดวงตา|กลมโต", "ตาก|ลม", "ตากลม", "ส่วน+ลด", "ก", "😀", "\n"]

type Phrase = Int where 0 <= it <= 6

fn marked_text(chosen: [Phrase]) -> Text { chosen.map(phrase => phrases[phrase]).join("") }

test "a replacement is of just what was selected, however like it the new text is" (
  left: List<Phrase>,
  middle: List<Phrase>,
  right: List<Phrase>,
  typed: List<Phrase>,
) {
  selected = stretch("{marked_text(left)}[{marked_text(middle)}]{marked_text(right)}")
  text = parse(marked_text(typed)).text
  Replacement { removed, inserted } = replacing(selected, text)
  expect removed == selected
  expect (inserted.start, inserted.end) == (selected.start, selected.start + text.char_count())
}

test "removing text and then pasting there is the same as pasting over it" (
  left: List<Phrase>,
  middle: List<Phrase>,
  right: List<Phrase>,
  typed: List<Phrase>,
) {
  selected = stretch("{marked_text(left)}[{marked_text(middle)}]{marked_text(right)}")
  text = parse(marked_text(typed)).text
  cut = replacing(selected, "")
  paste = replacing(cut.inserted, text)
  expect restored(paste.inserted, cut.removed) == replacing(selected, text).inserted.draft
}
