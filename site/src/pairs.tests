// ~ stands for a pair's gap.
fn found(text: Str) -> Text {
  letters = text.char_list()
  var shown = ""
  for at, letter in letters {
    if is_pair_gap(letters, at) { shown.push('~') }
    shown.push_char(letter)
  }

  shown
}

test "any digit and any unit are a pair, whatever follows" {
  for digit in "0123456789๐๑๒๓๔๕๖๗๘๙".chars {
    for unit in "บาท ชิ้น แก้ว คน คะแนน นาที ชั่วโมง วัน เดือน ปี น.".words() {
      for after in ["", "แรก", "\u{E48}", "x"] {
        expect found("{digit}{unit}{after}") == "{digit}~{unit}{after}"
      }
    }
  }
}

test "nothing else is a pair" {
  for text in [
    "", "2", "บาท", "2กล่อง", "ร้อยบาท", "บาท200", "2บา", "10น", "10นม", "5%บาท", "/ปี:ปี๏ปี๚ปี",
  ] {
    expect found(text) == text
  }
}
