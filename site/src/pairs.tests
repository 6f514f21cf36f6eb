// ~ stands for a pair's gap, and _ for its space.
fn found(text: Str) -> Text {
  letters = text.char_list()
  var shown = ""
  for at, letter in letters {
    if is_pair_gap(letters, at) { shown.push('~') }
    shown.push_char(if is_pair_space(letters, at) { '_' } else { letter })
  }

  shown
}

test "any digit and any unit are a pair, whatever follows" {
  for digit in "0123456789๐๑๒๓๔๕๖๗๘๙".chars {
    for unit in "บาท ชิ้น แก้ว คน คะแนน นาที ชั่วโมง วัน เดือน ปี น.".words() {
      for after in ["", "แรก", "\u{E48}", "x"] {
        expect found("{digit}{unit}{after}") == "{digit}~{unit}{after}"
        expect found("{digit} {unit}{after}") == "{digit}_{unit}{after}"
      }
    }
  }
}

test "a Thai letter or mark, one space and ๆ are a pair" {
  expect found("มาก ๆ ๆ ดี ๆ ค่า ๆ ใช่ ๆเลย") == "มาก_ๆ_ๆ ดี_ๆ ค่า_ๆ ใช่_ๆเลย"
  expect found(" ๆ มากๆ มาก  ๆ มาก\nๆ ok ๆ ๒ ๆ ฿ ๆ มาก ฯ ")
    == " ๆ มากๆ มาก  ๆ มาก\nๆ ok ๆ ๒ ๆ ฿ ๆ มาก ฯ "
}

test "only one plain space may lie within a pair" {
  for text in [
    "2  บาท",
    "2\nบาท",
    "2\tบาท",
    "2\u{A0}บาท",
    "2 ",
    " บาท",
    "2 กล่อง",
    "ร้อย บาท",
    "10 น",
  ] {
    expect found(text) == text
  }
}

test "nothing else is a pair" {
  for text in [
    "", "2", "บาท", "2กล่อง", "ร้อยบาท", "บาท200", "2บา", "10น", "10นม", "5%บาท", "/ปี:ปี๏ปี๚ปี",
  ] {
    expect found(text) == text
  }
}
