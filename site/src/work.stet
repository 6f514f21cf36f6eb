// All that a person makes on the page. It's saved, and undone, as one value.
import json { Json }
import unicode
import ./draft { Draft }
import ./plain

pub data Work { draft: Draft = Draft {}, names: List<Text> = [], words: List<Text> = [] }
pub Work is Json

// A name or a word that was copied from prepared text has marks in it, and would never match.
pub fn tidy(entry: Str) -> Text {
  unicode.trim(Text.from_chars(plain.without_marks(entry.char_list())))
}

// The entries once they're tidied, without blanks or repeats.
pub fn tidy_all(entries: [Text]) -> List<Text> {
  var kept = List<Text>()
  for entry in entries.map(entry => tidy(entry)) {
    if not entry.is_empty() and not kept.has(entry) { kept.push(entry) }
  }

  kept
}

// The entry that some text in a dictionary field stands for. As in a spreadsheet's list, double
// quotes around it aren't part of it, and a quote within those is doubled.
pub fn unquoted(typed: Str) -> Text {
  if not typed.has('"') { return typed }
  trimmed = tidy(typed)
  inside = trimmed.strip_prefix(`"`)?.strip_suffix(`"`) else return typed
  if inside.replace(`""`, "").has('"') { typed } else { inside.replace(`""`, `"`) }
}

// How an entry has to be typed, so that the field neither splits it nor takes off its quotes.
pub fn as_typed(entry: Str) -> Text {
  needs_quotes = entry.chars.any(letter => letter is ',' | ';' | '\t') or unquoted(entry) != entry
  if needs_quotes { `"` + entry.replace(`"`, `""`) + `"` } else { entry }
}

const example_copy = """
  สวัสดีค่ะคุณ \{\{first_name}}

  สุดสัปดาห์นี้ขอชวนมานั่งตากลมริมแม่น้ำที่บ้านสวนกาแฟสาขาใหม่ พร้อมรับโปรโมชั่นพิเศษสำหรับสมาชิกเท่านั้น

  เพียงสั่งเครื่องดื่มครบ 200 บาท รับทีรามิสุสูตรของบ้านสวนกาแฟฟรีทันที และลุ้นคูปองส่วนลดสำหรับครัวซองต์อบใหม่ทุกเช้า

  แล้วพบกันนะคะ
  """

// An email from a made-up café, with a name, a merge tag and a few doubts to try things on.
pub fn example() -> Work {
  Work { draft: Draft { text: example_copy }, names: ["บ้านสวนกาแฟ"] }
}
