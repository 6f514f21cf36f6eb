import ./dictionary
import ./helpers { cells_of }

// | is a sure break, ? a doubtful break and ~ a doubtful join. ! and + were set by hand, and =
// is between a number and its unit.
fn shown(marked: Str, names: [Text] = [], words: [Text] = []) -> Text {
  var text = ""
  for cell in cells_of(marked, names, words) {
    text.add(match cell.gap {
      :split(:sure) => "|"
      :split(:doubtful) => "?"
      :join(:doubtful) => "~"
      :split(:by_hand) => "!"
      :join(:by_hand) => "+"
      :in_pair => "="
      else => ""
    })

    text.push_char(cell.letter)
  }

  text
}

test "ordinary copy is divided into its words" {
  expect shown("รับส่วนลดพิเศษเมื่อสั่งซื้อสินค้าผ่านแอป") == "รับ|ส่วนลด|พิเศษ|เมื่อ|สั่งซื้อ|สินค้า|ผ่าน|แอป"
  expect shown("ลด50บาท ซื้อiPhoneได้ง่ายๆทุกวัน") == "ลด|50=บาท ซื้อ|iPhone|ได้|ง่ายๆ|ทุก|วัน"
  expect shown("ง่าย ๆ ทุกวัน") == "ง่าย ๆ ทุก|วัน"
  expect shown("") == "" and shown("Hello, world") == "Hello, world"
}

test "the longest word is passed over if it would leave a piece unknown" {
  expect shown("มากรุงเทพ") == "มา|กรุงเทพ"
}

test "a phrase that can be read two ways is doubted at both places" {
  expect shown("นั่งตากลมเย็น") == "นั่ง|ตา~ก?ลม|เย็น"
}

test "an unknown word is kept whole, and is doubted within and beside it" {
  expect shown("ชิมทีรามิสุฟรี") == "ชิม?ที~รา~มิ~สุ?ฟรี"
  expect shown("ทีรามิสุ") == "ที~รา~มิ~สุ"
  expect cells_of("ชิมซูชิฟรี").filter(cell => cell.is_unknown).map(cell => cell.letter)
    == "ซูชิ".char_list()
}

test "a stray consonant stays with the word before it, or else the word after" {
  expect shown("เห็นชามใหม่") == "เห็น|ชา~ม?ใหม่"
  expect shown("ขยายใหญ่ ขลาย") == "ขยาย|ใหญ่ ข~ลาย"
}

test "a stray consonant goes with the word after it if the one before can't end in it" {
  expect shown("จะสลับที่ ทำสลับ ดีๆสลับ") == "จะ?ส~ลับ|ที่ ทำ?ส~ลับ ดีๆ?ส~ลับ"
  expect shown("และป") == "และ~ป"
}

test "known syllables within an unknown word don't break it up" {
  expect shown("ทั่วกรุงเทพฯและปริมณฑล") == "ทั่ว|กรุงเทพฯ|และ?ป~ริม~ณ~ฑ~ล"
  expect shown("เขตปริมณฑล") == "เขต~ป~ริม~ณ~ฑ~ล"
  expect shown("พบกันณห้าง") == "พบ|กัน|ณ|ห้าง"
}

test "an unknown piece isn't parted from what may be the rest of its vowel" {
  expect shown("แถลงข่าว แมลงวัน จะปลอบใจ") == "แถ~ลง|ข่าว แม~ลง|วัน จะ?ป~ล~อบ|ใจ"
  expect shown("เสมือนอยู่ เสมือนว่า") == "เสมือ~น?อยู่ เสมือ~น?ว่า"
  expect shown("ทะเลลึก กาแฟลดราคา ผลอบ") == "ทะเล|ลึก กาแฟ|ลด|ราคา ผล|อบ"
}

test "a known word doesn't take a consonant away from its vowel" {
  expect shown("หากรรไกร ขอบรรยาย สมรรถภาพ") == "หา?กร~ร~ไกร ขอ?บร~ร?ยาย ส~มร~รถ|ภาพ"
  expect shown("ตามหากฤษฎา") == "ตาม|หา?กฤ~ษ~ฎา"
  expect shown("มากอด รอบวก โตนด") == "มาก~อ~ด รอบ~ว~ก โต~น~ด"
  expect shown("ในนคร ไปนคร") == "ใน?น~ค~ร ไป?น~ค~ร"
}

test "รร, ฤ and the อ of อร์ can't be parted from their consonant, even by hand" {
  expect shown("ก|รรม อังก|ฤษ เบ|อร์") == "กร~ร~ม อังกฤษ เบอร์"
}

test "a silent ending of two consonants stays with its word, even by hand" {
  expect shown("มาสก์หน้า ดีมานด์ จัน|ทร์") == "มาสก์?หน้า ดี?มานด์ จันทร์"
}

test "a word that ends in a leading vowel and a consonant doesn't take the next word's first" {
  expect shown("เติบโตรวดเร็ว เติบโตร้อยละ แก้ไขว่า โตรายปี")
    == "เติบโต|รวดเร็ว เติบโต|ร้อย|ละ แก้ไข|ว่า โต|ราย|ปี"
  expect shown("เอ็มเควันนี้ โอเคลูกค้า", names: ["เอ็มเค"], words: ["โอเค"]) == "เอ็มเค|วันนี้ โอเค|ลูกค้า"
}

test "a word is still known when ฯลฯ follows it" {
  expect shown("กาแฟน้ำตาลฯลฯ ติดตามฯลฯได้เลย") == "กาแฟ|น้ำตาลฯลฯ ติดตามฯลฯ|ได้|เลย"
}

test "no built-in word is cut or doubted, whichever signs follow it" {
  signs = each("", "ๆ", "ฯ", "ฯลฯ") + each("", "ๆ", "ฯลฯ")
  text = dictionary.built_in_words().map(word => word + signs).join(" ")
  expect shown(text) == text
}

test "a word of one's own settles the doubt" {
  expect shown("ชิมทีรามิสุฟรี", words: ["ทีรามิสุ"]) == "ชิม|ทีรามิสุ|ฟรี"
}

test "a name is one word, even where it was split by hand" {
  expect shown("ที่บ้านสวนกาแฟนะ") == "ที่|บ้าน|สวน|กาแฟ|นะ"
  expect shown("ที่บ้าน|สวนกาแฟนะ", names: ["บ้านสวนกาแฟ"]) == "ที่|บ้านสวนกาแฟ|นะ"
  expect shown("ที่ร้านMaliมะลิ", names: ["ร้านMaliมะลิ"]) == "ที่|ร้านMaliมะลิ"
}

test "a short name doesn't cut up the words that happen to contain it" {
  expect shown("สวัสดีบริการดี", names: ["ดี", "กา"]) == "สวัสดี|บริการ|ดี"
}

test "a split by hand has the rest of the phrase read again" {
  expect shown("นั่งตา|กลมเย็น") == "นั่ง|ตา!กลม|เย็น"
}

test "a join by hand removes just that break" { expect shown("นั่ง+ตากลมเย็น") == "นั่ง+ตา~ก?ลม|เย็น" }

test "a split by hand can't part a vowel from its consonant" {
  expect shown("ไ|ปม|าน|\u{0e49}ำ") == "ไป|มา|น้ำ"
}

test "a vowel that's spelled around two consonants isn't parted, even by hand" {
  expect shown("เสมือนจริง เขมือบ") == "เสมือ~น?จริง เขมือ~บ"
  expect shown("เส|มื|อนจริง") == "เสมือ~น?จริง"
}

test "a number is kept with its unit, and the words around them are divided as ever" {
  expect shown("ส่งฟรี3วันแรก 3วันนี้ รับ2กล่อง") == "ส่ง|ฟรี|3=วัน|แรก 3=วันนี้ รับ|2|กล่อง"
  expect shown("2คน\u{E4C}") == "2=คน\u{E4C}"
}

test "a boundary that was set by hand between a number and its unit still counts" {
  expect shown("200|บาท 200+บาท") == "200!บาท 200+บาท"
}

test "links and merge tags aren't divided" {
  expect shown(`ดูที่https://a.example/เมนูใหม่ {{ชื่อลูกค้า}}ได้เลย`)
    == `ดู|ที่|https://a.example/เมนูใหม่ {{ชื่อลูกค้า}}ได้|เลย`
}

test "[[…]] is a merge tag, but […] and %…% are ordinary copy" {
  expect shown("เรียน[[ชื่อลูกค้า]] [ส่งฟรี] ลด50%และรับคืน10%")
    == "เรียน[[ชื่อลูกค้า]] [ส่ง|ฟรี] ลด|50%และ|รับ|คืน|10%"
}

test "the copy after a link with no path is divided, and a name in it is protected" {
  expect shown("ดูที่www.shop.co.thได้เลยวันนี้ที่บ้านสวนกาแฟ", names: ["บ้านสวนกาแฟ"])
    == "ดู|ที่|www.shop.co.th|ได้|เลย|วันนี้|ที่|บ้านสวนกาแฟ"
}

test "whole sentences from service emails are divided as a reader would" {
  for expected in [
    "เรียน|ลูกค้า|ทุก|ท่าน|เนื่องจาก|ระบบ|จะ|ปิด|ปรับปรุง|ชั่วคราว|ใน|วัน|เสาร์",
    "คำสั่งซื้อ|ของ|คุณ|ได้|รับ|การ|ยืนยัน|แล้ว|และ|จะ|ถูก|จัดส่ง|ภายใน|สาม|วัน|ทำการ",
    "กรุณา|แก้ไข|รหัสผ่าน|และ|แก้ไข|วันที่|ตาม|เงื่อนไข|ล่าสุด",
    "หาก|มี|ข้อ|สงสัย|กรุณา|ติดต่อ|ฝ่าย|บริการ|ลูกค้า|ได้|ตลอด|24=ชั่วโมง",
    "พักผ่อน|ท่ามกลาง|ธรรมชาติ|อัน|เงียบ|สงบ|พร้อม|สระ|ว่าย|น้ำ|ส่วนตัว",
  ] {
    expect shown(expected.replace("|", "").replace("=", "")) == expected
  }
}
