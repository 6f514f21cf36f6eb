// The tests write their copy and their results in this notation. division.tests adds signs of its
// own, to tell sure gaps from doubtful ones.
//
//     |    a break point, or in a draft, a split by hand
//     ~    a joiner
//     +    a join by hand
//     […]  a selection
//     «…»  the span of a name or of a pair's space
//     ‹…»  the span that takes a mark out of the layout
//     ∅    the empty span between two end tags
import ./dictionary { Dictionary }
import ./division { Cell }
import ./draft { Draft, Stretch }
import ./revision { Report }

// The draft that has a boundary at each | and +.
pub fn parse(marked: Str) -> Draft {
  var draft = Draft {}
  for letter in marked.chars {
    match letter {
      '|' => draft.choices[draft.text.char_count()] = :split
      '+' => draft.choices[draft.text.char_count()] = :join
      else => draft.text.push_char(letter)
    }
  }

  draft
}

// The letters between [ and ].
pub fn stretch(marked: Str) -> Stretch {
  text = parse(marked).text
  Stretch {
    draft: parse(marked.replace("[", "").replace("]", "")),
    start: text.cut('[').0.char_count(),
    end: text.cut(']').0.char_count() - 1,
  }
}

// What the field reports once `typed` has replaced the letters from `start` to `end`.
pub fn typing_over(text: Str, start: Int, end: Int, typed: Str) -> Report {
  letters = text.char_list()
  after = Text.from_chars(letters[..start] + typed.char_list() + letters[end..])
  Report { text: after, selection_start: start, caret: start + typed.char_count(), is_paste: false }
}

pub fn cells_of(marked: Str, names: [Text] = [], words: [Text] = []) -> List<Cell> {
  division.divide(parse(marked), names, Dictionary(words))
}

// Plain text in the notation. This and `noted_html` each read only their own form's marks, so that
// a mark in the wrong form shows.
pub fn noted_plain(written: Str) -> Text {
  written.replace("\u{200B}", "|").replace("\u{2060}", "~")
}

pub fn noted_html(written: Str) -> Text {
  written
    .replace("&#8203;", "|")
    .replace("&#8288;", "~")
    .replace(`<span style="white-space:nowrap;display:contents!important">`, "«")
    .replace(
      `<span style="white-space:nowrap;display:inline!important;margin:0;padding:0;border:0"></span>`,
      "∅",
    )
    .replace(`<span style="white-space:nowrap;position:absolute">`, "‹")
    .replace("</span>", "»")
}

// Each run of letters that flagged gaps tie together.
pub fn flagged_runs(letters: [Char], flags: [Bool]) -> List<Text> {
  var found = List<Text>()
  for gap in 1..letters.size {
    if not flags[gap] { continue }
    if not flags[gap - 1] { found.push(Text.from_chars([letters[gap - 1]])) }
    found[found.size - 1].push_char(letters[gap])
  }

  found
}
