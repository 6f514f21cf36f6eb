import ./helpers { cells_of }

fn set_out(marked: Str, names: [Text] = []) -> List<Word> {
  words(cells_of(marked, names), Options {})
}

test "Thai words and names have to stay whole, and what's between them needn't" {
  found = set_out("Hi, all! ชิมซูชิที่ Mali Cafe รุ่น+Pro 2 www.a.example/ไป", names: ["Mali Cafe"])
  expect found.filter(word => word.must_stay_whole).map(word => word.original)
    == ["ชิม", "ซูชิ", "ที่", "Mali Cafe", "รุ่นPro"]
  expect found[0].original == "Hi, all! "
}

test "ticks stand at breaks and doubts, or at every gap if that's asked for" {
  cells = cells_of("ชิมซูชิฟรี\n\nไปมา")
  expect gaps_in(paragraphs(cells, Options {})) == [3, 5, 7, 14]
  expect gaps_in(paragraphs(cells, Options { shows_every_gap: true })) == [2, 3, 5, 7, 8, 14]
}

test "a tick says what a click will do" {
  found = set_out("ชิมซูชิ20 ที่")
  expect found[1].tick?.label == "Join ชิม and ซูชิ"
  expect found[1].pieces[1].tick?.label == "Split ซู from ชิ"
  expect found[2].tick?.label == "Join ซูชิ and 20"
}

test "a number and its unit are still two words, with no tick between them" {
  cells = cells_of("ลด200บาท")
  expect words(cells, Options {}).map(word => word.original) == ["ลด", "200", "บาท"]
  expect gaps_in(paragraphs(cells, Options { shows_every_gap: true })) == [1, 2, 7]
}

test "a link with Thai in it is listed, but not a merge tag, or a link that's measured as a name" {
  text = `{{ชื่อ}}www.a.example/เมนู www.b.example ที่www.c.example/มะลิดี %%ชื่อ%%`
  expect links_with_thai(cells_of(text, ["มะลิ"])) == ["www.a.example/เมนู"]
}
