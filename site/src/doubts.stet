// Gathers the doubtful gaps into phrases that a person can look over.
import ./division { Cell }
import ./draft { Choice }

// The letters from `start` to `end`, which are whole words with doubtful gaps among them.
pub data Doubt { start: Int, end: Int, text: Text, unknown_words: List<Text> }

pub fn find(cells: [Cell]) -> List<Doubt> {
  var found = List<Doubt>(), start = 0
  for end in 1..=cells.size {
    if division.is_within_word(cells, end) or cells.get(end)?.gap == :split(:doubtful) { continue }
    phrase = cells[start..end]
    if phrase.any(cell => cell.gap.basis() == :doubtful) {
      text = division.text_of(phrase)
      found.push(Doubt { start, end, text, unknown_words: unknown_words(phrase) })
    }

    start = end
  }

  found
}

// The choices that would keep a phrase as it is now.
pub fn Doubt.as_it_stands(self, cells: [Cell]) -> List<(Int, Choice)> {
  var choices = List<(Int, Choice)>()
  for gap in @start..@end {
    match cells[gap].gap {
      :split(:doubtful) => choices.push((gap, :split))
      :join(:doubtful) => choices.push((gap, :join))
      else => {}
    }
  }

  choices
}

fn unknown_words(phrase: [Cell]) -> List<Text> {
  var words = List<Text>(), start = 0
  for end in 1..=phrase.size {
    if division.is_within_word(phrase, end) { continue }
    word = division.text_of(phrase[start..end])
    if phrase[start..end].any(cell => cell.is_unknown) and not words.has(word) { words.push(word) }
    start = end
  }

  words
}
