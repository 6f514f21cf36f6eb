// All that a person makes on the page. It's saved, and undone, as one value.
import json { Json }
import unicode
import ./draft { Draft }
import ./plain

pub data Work { draft: Draft = Draft {}, names: List<Text> = [], words: List<Text> = [] }
pub Work is Json

// A name or a word that was copied from prepared text has marks in it, and would never match.
pub fn tidy(entry: Str) -> Text {
  unicode.trim(Text.from_chars(plain.without_marks(entry.char_list())))
}

// The entries once they're tidied, without blanks or repeats.
pub fn tidy_all(entries: [Text]) -> List<Text> {
  var kept = List<Text>()
  for entry in entries.map(entry => tidy(entry)) {
    if not entry.is_empty() and not kept.has(entry) { kept.push(entry) }
  }

  kept
}

const example_copy = """
  สวัสดีค่ะคุณ \{\{first_name}}

  สุดสัปดาห์นี้ขอชวนมานั่งตากลมริมแม่น้ำที่บ้านสวนกาแฟสาขาใหม่ พร้อมรับโปรโมชั่นพิเศษสำหรับสมาชิกเท่านั้น

  เพียงสั่งเครื่องดื่มครบ 200 บาท รับทีรามิสุสูตรของบ้านสวนกาแฟฟรีทันที และลุ้นคูปองส่วนลดสำหรับครัวซองต์อบใหม่ทุกเช้า

  แล้วพบกันนะคะ
  """

// An email from a made-up café, with a name, a merge tag and a few doubts to try things on.
pub fn example() -> Work {
  Work { draft: Draft { text: example_copy }, names: ["บ้านสวนกาแฟ"] }
}
