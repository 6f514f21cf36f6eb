import ./helpers { parse, typing_over }

// The letters between [ and ].
fn stretch(marked: Str) -> Stretch {
  text = parse(marked).text
  Stretch {
    draft: parse(marked.replace("[", "").replace("]", "")),
    start: text.cut('[').0.char_count(),
    end: text.cut(']').0.char_count() - 1,
  }
}

fn after_paste(removed: Str, pasted: Str) -> Draft { restored(stretch(pasted), stretch(removed)) }

// What `typed` takes out when it replaces what's selected, and what it puts in.
fn replacing(selected: Stretch, typed: Str) -> (Stretch, Stretch) {
  change = typing_over(selected.draft.text, selected.start, selected.end, typed)
  (change.removed_from(selected.draft), change.inserted_in(selected.draft.revised(change)))
}

fn takes_a_boundary(marked: Str, typed: Str) -> Bool {
  Stretch { draft: before, start, end } = stretch(marked)
  change = typing_over(before.text, start, end, typed)
  took_a_boundary(before, change, before.revised(change))
}

test "pasted text gets its own choices back, and the rest of the copy gets none" {
  expect after_paste("ไป+มา[ตา|กลม]ดี+มาก", "ตากลมไป|มา[ตากลม]ดีมาก") == parse("ตากลมไป|มาตา|กลมดีมาก")
}

test "a choice at either end comes back only beside the same letter" {
  expect after_paste("โทร+[ทัศน์]+ดี", "ดูโทร[ทัศน์]ดี") == parse("ดูโทร+ทัศน์+ดี")
  expect after_paste("โทร+[ทัศน์]+ดี", "วิสัย[ทัศน์]ใหม่") == parse("วิสัยทัศน์ใหม่")
}

test "a part of what was removed gets its choices, and unrelated copy doesn't" {
  expect after_paste("[ไป+มา ดวงตา|กลมโต ดี+มาก]", "[แมวดวงตากลมโต]") == parse("แมวดวงตา|กลมโต")
  expect after_paste("[ดวงตา|กลมโต]", "[ฝากเงิน]") == parse("ฝากเงิน")
}

test "a choice that the paste has kept isn't replaced by an older one" {
  expect after_paste("[ตา|กลม+โต]", "[ตา+กลมโต]") == parse("ตา+กลม+โต")
}

test "a removal takes a boundary that's within it or at its end, unless the edit keeps that" {
  for selected in ["ไป[ตา|กลม]", "ตา|[ก]ลม", "[ตา]|กลม"] {
    expect takes_a_boundary(selected, each("", "x"))
  }

  expect not takes_a_boundary("[ไป]ตา|กลม", "")
  expect not takes_a_boundary("[ดวงตา|กลมโต]", "แมวดวงตากลมโตมาก")
  expect not takes_a_boundary("ตา|[]กลม", "x")
}

// With so few of these, the texts of a test are often alike.
const phrases: List<Text> = ["ดวงตา|กลมโต", "ตาก|ลม", "ตากลม", "ส่วน+ลด", "ก", "😀", "\n"]

type Phrase = Int where 0 <= it <= 6

fn marked_text(chosen: [Phrase]) -> Text { chosen.map(phrase => phrases[phrase]).join("") }

test "a replacement is of just what was selected, however like it the new text is" (
  left: List<Phrase>,
  middle: List<Phrase>,
  right: List<Phrase>,
  typed: List<Phrase>,
) {
  selected = stretch("{marked_text(left)}[{marked_text(middle)}]{marked_text(right)}")
  text = parse(marked_text(typed)).text
  (removed, inserted) = replacing(selected, text)
  expect removed == selected
  expect (inserted.start, inserted.end) == (selected.start, selected.start + text.char_count())
}

test "removing text and then pasting there is the same as pasting over it" (
  left: List<Phrase>,
  middle: List<Phrase>,
  right: List<Phrase>,
  typed: List<Phrase>,
) {
  selected = stretch("{marked_text(left)}[{marked_text(middle)}]{marked_text(right)}")
  text = parse(marked_text(typed)).text
  (removed, emptied) = replacing(selected, "")
  expect restored(replacing(emptied, text).1, removed) == replacing(selected, text).1.draft
}
