// The text, with a bar wherever spelling allows a break.
fn cut(text: Str) -> Text {
  letters = text.char_list()
  var shown = ""
  for gap, letter in letters {
    if can_break(letters, gap) { shown.add("|") }
    shown.push_char(letter)
  }

  shown
}

test "vowels and tone marks stay with their consonants" {
  expect cut("น้ำไม่มีที่มา") == "น้ำ|ไม่|มี|ที่|มา"
  expect cut("โต๊ะและคู่") == "โต๊ะ|และ|คู่"
}

test "a vowel that's spelled with a consonant stays whole" {
  expect cut("วันนั้นตัวมือ") == "วัน|นั้น|ตัว|มือ"
  expect cut("เสียเที่ยวเพื่อเปลี่ยน") == "เสีย|เที่ย|ว|เพื่อ|เปลี่ย|น"
  expect cut("เป็นเก็บก็มา") == "เป็น|เก็บ|ก็|มา"
}

test "a ย that begins the next word isn't taken for part of a vowel" {
  expect cut("มียา") == "มี|ยา"
  expect cut("เคมียา") == "เค|มี|ยา"
}

test "two consonants that share a leading vowel stay together" {
  expect cut("เปล่าใหม่เพราะใคร") == "เปล่า|ใหม่|เพราะ|ใคร"
  expect cut("ไปรับ") == "ไป|รับ"
  expect cut("ไขว้ไขรูไขวัน") == "ไขว้|ไข|รู|ไข|วัน"
}

test "a vowel that goes around two consonants stays whole, even if they aren't a cluster" {
  expect cut("เสมือนเขมือบเขยื้อน") == "เสมือ|น|เขมือ|บ|เขยื้อ|น"
  expect cut("เฉลี่ยเสถียรเกษียณ") == "เฉลี่ย|เสถีย|ร|เกษีย|ณ"
  expect cut("เผชิญเสด็จเฉพาะเขย่า") == "เผชิ|ญ|เสด็จ|เฉพาะ|เขย่า"
}

test "a word that ends in เ and a consonant can still be parted from the next" {
  expect cut("ทะเลคือ") == "ทะ|เล|คือ" and cut("เจคือ") == "เจ|คือ" and cut("เจมี") == "เจ|มี"
  expect cut("ทะเลมียอด") == "ทะ|เล|มี|ย|อ|ด"
}

test "อ or ว is the vowel of a consonant that has a tone mark and no other" {
  expect cut("ก่อส่วน") == "ก่อ|ส่ว|น"
  expect cut("แม่วาดใหม่อีกที่อื่น") == "แม่|วา|ด|ใหม่|อี|ก|ที่|อื่น"
}

test "silent letters and suffixes stay with what they follow" {
  expect cut("ศุกร์สิทธิ์พันธุ์") == "ศุกร์|สิ|ทธิ์|พันธุ์"
  expect cut("ดีๆมาฯลฯนะ") == "ดีๆ|มาฯลฯ|นะ"
}

test "Thai can break from Latin letters and digits, but not from punctuation or emoji" {
  expect cut("มีiPhone15ใน๒๕ปี") == "มี|iPhone15|ใน|๒๕|ปี"
  expect cut("(มา) ดี!ไป👩‍👩‍👧ม.ค.") == "(มา) ดี!ไป👩‍👩‍👧ม.ค."
}

test "half-typed and misspelled text is no trouble" {
  expect cut("") == ""
  expect cut("มาเ") == "มา|เ"
  expect cut("\u{E48}\u{E48}าเเม") == "\u{E48}\u{E48}า|เเม"
}
