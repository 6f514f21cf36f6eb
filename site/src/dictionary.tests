fn lengths(text: Str, own_words: [Text] = []) -> List<Int> {
  Dictionary(own_words).word_lengths(text.char_list())
}

test "every word at the start is found" {
  expect lengths("ส่วนลดพิเศษ") == [4, 6]
  expect lengths("ทีรามิสุ") == [] and lengths("") == []
}

test "a word of one's own is found beside the built-in ones" {
  expect lengths("ชาเขียวเย็น", own_words: ["ชาเขียว"]) == [2, 7]
}

test "a word takes in its suffix" {
  expect lengths("ต่างๆกัน") == [5]
  expect lengths("กรุงเทพฯ") == [8]
}

test "only unspaced Thai counts as a word" {
  expect is_word("ทีรามิสุ")
  expect not is_word("") and not is_word("ชา เขียว") and not is_word("ชาB")
}

test "each built-in word is Thai, and is listed once" {
  words = built_in_words()
  expect words.filter(word => not is_word(word)) == []
  expect Set.of(words).size == words.size
}

fn can_stand_between_words(word: Str) -> Bool {
  letters = "มา{word}มา".char_list()
  thai.can_break(letters, 2) and thai.can_break(letters, letters.size - 2)
}

test "spelling allows a break on each side of every built-in word but ฯลฯ" {
  expect built_in_words().filter(word => not can_stand_between_words(word)) == ["ฯลฯ"]
}

// A pair that spelling won't part is shown as an unknown word, and can't be split even by hand.
// Those that are left look like the โตร of ไนโตรเจน.
test "spelling allows a break between any two built-in words, but for some after โต" {
  words = built_in_words().filter(word => word != "ฯลฯ").map(word => word.char_list())
  endings = Set.of(words.map(word => word[max(word.size - 5, 0)..].list()))
  beginnings = Set.of(words.map(word => word[..min(word.size, 4)].list()))
  var refused = Set<Text>()
  for ending in endings {
    for beginning in beginnings {
      if thai.can_break(ending + beginning, ending.size) { continue }
      refused.add(Text.from_chars(ending + ['|'] + beginning[..2]))
    }
  }

  expect refused
    == Set.of(["ระ", "รอ", "รว", "ร่", "ร้", "รห", "รถ", "รส", "รบ"].map(it => "โต|{it}"))
}
