import ./helpers { cells_of }

test "each doubt has the words around it, and names those that are unknown" {
  found = find(cells_of("มานั่งตากลมเย็น แล้วชิมซูชิกับซูชิฟรีนะ"))
  expect found.map(doubt => doubt.text) == ["ตากลม", "ชิมซูชิกับซูชิฟรี"]
  expect found[0].unknown_words == [] and found[1].unknown_words == ["ซูชิ"]
}

test "an unknown word takes in what's been joined to it" {
  expect find(cells_of("ครัว+ซองต์อบ"))[0].unknown_words == ["ครัวซองต์"]
}

test "sure copy has no doubts" {
  expect find(cells_of("ขอบคุณค่ะ Bye")) == [] and find([]) == []
}
