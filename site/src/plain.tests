import ./helpers { cells_of, noted_plain }

fn written(marked: Str, names: [Text] = [], locks_words: Bool = true) -> Text {
  noted_plain(write(cells_of(marked, names), locks_words))
}

test "break points go between words, and joiners within them" {
  expect written("รับโปรโมชั่น 50%\nวันนี้") == "รั~บ|โป~ร~โม~ชั่~น 50%\nวั~น~นี้"
  expect written("เปลี่ยน") == "เป~ลี่~ย~น"
}

test "without locks, only names, unknown words and joins by hand get joiners" {
  expect written("โปรโมชั่นซูชิที่บ้านสวนดี+มาก", names: ["บ้านสวน"], locks_words: false)
    == "โปรโมชั่น|ซู~ชิ|ที่|บ้า~น~ส~ว~น|ดี~มาก"
}

test "a name in another script gets joiners, but not within a Latin word or an emoji" {
  expect written("7-Mali Cafe", names: ["7-Mali Cafe"]) == "7~-~Mali ~Cafe"
  expect written("抹茶❤️👩‍👧🇹🇭", names: ["抹茶❤️👩‍👧🇹🇭"]) == "抹~茶~❤️~👩‍👧~🇹🇭"
}

test "a line break in a name gets no joiner, since nothing can stop it" {
  expect written("\n\n", names: ["\n\n"]) == "\n\n"
  expect written("มา\nดี", names: ["มา\nดี"]) == "มา\nดี"
}

test "a link is left just as it is, even with a name in it" {
  expect written("www.7-Mali.example/เมนู", names: ["7-Mali", "เมนู"]) == "www.7-Mali.example/เมนู"
}

test "so is a link with no www, and one whose host turns to Thai" {
  for link in ["facebook.com/บ้านสวนกาแฟ", "7-Mali.co.th", "https://my.shopไทย.com/เมนูใหม่"] {
    expect written(link, names: ["7-Mali"]) == link
  }
}

test "a number and its unit get one joiner, even in a name, but none in a link or a tag" {
  expect written("ทุก20บาท", names: ["20บาท"], locks_words: false) == "ทุก|20~บา~ท"
  expect written("A24วัน", names: ["A24"], locks_words: false) == "A24~วัน"
  expect written(`{{20บาท}} www.a.example/20บาท`) == `{{20บาท}} www.a.example/20บาท`
}

test "marks that the copy already had are kept, and aren't doubled" {
  expect written("ไป\u{200B}มา\u{2060}ดีมาก") == "ไป|มา~ดี|มา~ก"
}
