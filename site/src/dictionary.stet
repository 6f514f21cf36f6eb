// The words that the page knows.
import ./thai

const built_in_list: Str = embed "words.txt"

pub type Dictionary {
  // A trie. Node 0 is the root, and each other node stands for the letters that lead to it.
  next: Map<(Int, Char), Int>,
  word_nodes: Set<Int>,
  paths: ProofOnly<List<List<Char>>>,  // Those letters, for each node.
}
  claim @paths.size == @next.size + 1 and @paths[0].size == 0
  claim every node in @word_nodes { 0 <= node < @paths.size }
  claim every step, to in @next {
    0 <= step.0 < to < @paths.size and @paths[to] == @paths[step.0] + [step.1]
  }
  claim every node in 1..@paths.size {
    any _, to in @next { to == node }
  }

// The built-in words, and these as well.
pub fn Dictionary.new(own_words: [Text]) -> Dictionary {
  claim every word: List<Char> {
    result.knows(word) == (is_listed(word, built_in_words()) or is_listed(word, own_words))
  }

  var dictionary = Dictionary { next: Map(), word_nodes: Set(), paths: proof_only([[]]) }
  words = built_in_words() + own_words
  for at, word in words {
    invariant every other: List<Char> { dictionary.knows(other) == is_listed(other, words[..at]) }

    dictionary.add(word)
  }

  dictionary
}

pub fn built_in_words() -> List<Text> {
  var words = List<Text>()
  for line in built_in_list.lines() {
    if line.starts_with("#") { continue }
    for word in line.words() { words.push(word) }
  }

  words
}

// Only unspaced Thai is ever looked up, so nothing else is any use in the dictionary.
pub fn is_word(text: Str) -> Bool { not text.is_empty() and text.char_list().all(thai.is_thai) }

fn Dictionary.add(edit self, word: Str) {
  claim every other: List<Char> {
    @knows(other) == ((old self).knows(other) or other == word.char_list())
  }

  var node = 0
  letters = word.char_list()
  for at, letter in letters {
    invariant 0 <= node < @paths.size and @paths[node] == letters[..at]
    invariant (old @paths).size <= @paths.size
      and every earlier, path in old @paths { @paths[earlier] == path }

    node = @child(node, letter)
  }

  @word_nodes.add(node)
}

// The node that `letter` leads to, which is made if there's none yet.
fn Dictionary.child(edit self, node: Int, letter: Char) -> Int {
  proved require 0 <= node < @paths.size
  claim 0 <= result < @paths.size and @paths[result] == @paths[node] + [letter]
  claim (old @paths).size <= @paths.size
    and every earlier, path in old @paths { @paths[earlier] == path }
  claim identical(@word_nodes, old @word_nodes)

  if @next.get((node, letter)) is some(found) { return found }
  fresh = @next.size + 1
  @next[(node, letter)] = fresh
  @paths = proof_only(@paths + [@paths[node] + [letter]])
  fresh
}

// The length of each word that `letters` begin with, shortest first. A word takes in any ๆ, ฯ or
// ฯลฯ that follows it, so ต่างๆ is known because ต่าง is.
pub fn Dictionary.word_lengths(self, letters: [Char]) -> List<Int> {
  claim every length: Int { result.has(length) == @begins_word(letters, length) }

  var lengths = List<Int>(), node = 0
  for at, letter in letters {
    invariant @node_of(letters[..at]) == node
    invariant every length: Int {
      lengths.has(length) == any end in 1..=at { @is_word_to(letters, end, length) }
    }

    proof @knows_by_walking(letters[..at + 1])
    node = @next.get((node, letter)) else {
      prove every end in at + 1..=letters.size { not @knows(letters[..end]) } by {
        @stays_lost(letters, at + 1, end)
        @knows_by_walking(letters[..end])
      }

      break
    }

    if @word_nodes.has(node) { lengths.push(past_suffixes(letters, at + 1)) }
  }

  lengths
}

fn past_suffixes(letters: [Char], start: Int) -> Int {
  require 0 <= start <= letters.size
  claim start <= result <= letters.size and not is_sign(letters, result)
  claim every at in start..result { is_sign(letters, at) }

  var end = start
  while thai.is_in_suffix(letters, end) { end += 1 }

  end
}

// What the claims mean.

pub spec fn Dictionary.knows(self, word: [Char]) -> Bool {
  any node in @word_nodes { @paths[node] == word }
}

spec fn is_listed(word: [Char], list: [Text]) -> Bool {
  any listed in list { listed.char_list() == word }
}

// Whether the first `length` letters are a known word, with all the ๆ, ฯ and ฯลฯ that follow it.
pub spec fn Dictionary.begins_word(self, letters: [Char], length: Int) -> Bool {
  any end in 1..=letters.size { @is_word_to(letters, end, length) }
}

spec fn Dictionary.is_word_to(self, letters: [Char], end: Int, length: Int) -> Bool {
  0 < end <= length <= letters.size
    and @knows(letters[..end])
    and (every at in end..length { is_sign(letters, at) })
    and not is_sign(letters, length)
}

spec fn is_sign(letters: [Char], at: Int) -> Bool {
  0 <= at < letters.size
    and (letters[at] is 'ๆ' | 'ฯ'
      or (0 < at < letters.size - 1
        and (letters[at - 1], letters[at], letters[at + 1]) == ('ฯ', 'ล', 'ฯ')))
}

// The proof.

spec fn Dictionary.node_of(self, letters: [Char]) -> Int? {
  decreases letters.size
  claim if result is some(node) { 0 <= node < @paths.size and @paths[node] == letters }

  last = letters.last() else return 0
  @next.get((try @node_of(letters[..letters.size - 1]), last))
}

proof fn Dictionary.path_leads_to(self, node: Int) {
  require 0 <= node < @paths.size
  decreases node
  claim @node_of(@paths[node]) == node

  prove every step, to in @next {
    if to == node { @node_of(@paths[node]) == node }
  } by {
    @path_leads_to(step.0)
  }
}

proof fn Dictionary.knows_by_walking(self, word: [Char]) {
  claim @knows(word) == (@node_of(word) is some(node) and @word_nodes.has(node))

  prove every node in @word_nodes { @node_of(@paths[node]) == node } by { @path_leads_to(node) }
}

proof fn Dictionary.stays_lost(self, letters: [Char], lost: Int, end: Int) {
  require 0 <= lost <= end <= letters.size and @node_of(letters[..lost]) is none
  decreases end
  claim @node_of(letters[..end]) is none

  if end > lost { @stays_lost(letters, lost, end - 1) }
}
