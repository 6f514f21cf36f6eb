// All that a person makes on the page. It's saved, and undone, as one value.
import json { Json }
import ./draft { Draft }

pub data Work { draft: Draft = Draft {}, names: List<Text> = [], words: List<Text> = [] }
pub Work is Json

const example_copy = """
  สวัสดีค่ะคุณ \{\{first_name}}

  สุดสัปดาห์นี้ขอชวนมานั่งตากลมริมแม่น้ำที่บ้านสวนกาแฟสาขาใหม่ พร้อมรับโปรโมชั่นพิเศษสำหรับสมาชิกเท่านั้น

  เพียงสั่งเครื่องดื่มครบ 200 บาท รับทีรามิสุสูตรของบ้านสวนกาแฟฟรีทันที และลุ้นคูปองส่วนลดสำหรับครัวซองต์อบใหม่ทุกเช้า

  แล้วพบกันนะคะ
  """

// An email from a made-up café, with a name, a merge tag and a few doubts to try things on.
pub fn example() -> Work {
  Work { draft: Draft { text: example_copy }, names: ["บ้านสวนกาแฟ"] }
}
