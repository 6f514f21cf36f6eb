import ./dictionary { Dictionary }
import ./division { Cell }
import ./draft { Draft }

// In `marked`, | stands for a split by hand and + for a join.
pub fn parse(marked: Str) -> Draft {
  var draft = Draft {}
  for letter in marked.chars {
    match letter {
      '|' => draft.choices[draft.text.char_count()] = :split
      '+' => draft.choices[draft.text.char_count()] = :join
      else => draft.text.push_char(letter)
    }
  }

  draft
}

pub fn cells_of(marked: Str, names: [Text] = [], words: [Text] = []) -> List<Cell> {
  division.divide(parse(marked), names, Dictionary(words))
}

// | stands for a break point, ~ for a joiner, and « and » for a span's two tags. ‹ begins one
// that takes a mark out of the layout.
pub fn shortened(written: Str) -> Text {
  written
    .replace("&#8203;", "|")
    .replace("&#8288;", "~")
    .replace(`<span style="white-space:nowrap;display:contents!important">`, "«")
    .replace(
      `<span style="white-space:nowrap;display:inline!important;margin:0;padding:0;border:0">`,
      "«",
    )
    .replace(`<span style="white-space:nowrap;position:absolute">`, "‹")
    .replace("</span>", "»")
}
