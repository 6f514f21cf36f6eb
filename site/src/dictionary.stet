// The words that the page knows.
import ./thai

const built_in_list: Str = embed "words.txt"

pub type Dictionary {
  // A trie. Node 0 is the root, and each other node stands for the letters that lead to it.
  next: Map<(Int, Char), Int>,
  word_nodes: Set<Int>,
}

// The built-in words, and these as well.
pub fn Dictionary.new(own_words: [Text]) -> Dictionary {
  var dictionary = Dictionary { next: Map(), word_nodes: Set() }
  for word in built_in_words() + own_words { dictionary.add(word) }

  dictionary
}

pub fn built_in_words() -> List<Text> {
  var words = List<Text>()
  for line in built_in_list.lines() {
    if line.starts_with("#") { continue }
    for word in line.words() { words.push(word) }
  }

  words
}

// Only unspaced Thai is ever looked up, so nothing else is any use in the dictionary.
pub fn is_word(text: Str) -> Bool { not text.is_empty() and text.char_list().all(thai.is_thai) }

fn Dictionary.add(edit self, word: Str) {
  var node = 0
  for letter in word.chars {
    fresh = @next.size + 1
    node = @next.get_or_insert((node, letter), fresh)
  }

  @word_nodes.add(node)
}

// The length of each word that `letters` begin with, shortest first. A word takes in any ๆ or ฯ
// that follows it, so ต่างๆ is known because ต่าง is.
pub fn Dictionary.word_lengths(self, letters: [Char]) -> List<Int> {
  var lengths = List<Int>(), node = 0
  for at, letter in letters {
    node = @next.get((node, letter)) else break
    if @word_nodes.has(node) { lengths.push(at + 1 + suffix_length(letters[at + 1..])) }
  }

  lengths
}

fn suffix_length(letters: [Char]) -> Int {
  letters.find_where(letter => thai.kind_of(letter) != :suffix) else letters.size
}
