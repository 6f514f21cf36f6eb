// Compares the page's gaps with what trying every split finds. This covers which ones are doubted,
// which no claim says in full.
import ./dictionary
import ./division
import ./draft { Draft }

// Many of these can be read in two ways when they meet, and the last few are unknown.
const scraps: List<Text> = [
  "ตา", "ตาก", "ลม", "กลม", "มา", "มาก", "ว่า", "กว่า", "ส่วน", "ลด", "มิ", "ณ", "ริม", "และ", "ซู", "ป",
  "แม", "อ",
]

type Scrap = Int where 0 <= it <= 17
type Phrase = List<Scrap> where 1 <= it.size <= 6

const built_in = Dictionary([])
const listed = Set.of(dictionary.built_in_words())

data Split { breaks: List<Int>, unknown_letters: List<Int>, unknown_pieces: Int }

fn Split.rank(self) -> (Int, Int) { (@unknown_pieces, @breaks.size) }

fn all_splits(letters: [Char], from: Int) -> List<Split> {
  if from == letters.size {
    return [Split { breaks: [], unknown_letters: [], unknown_pieces: 0 }]
  }

  var splits = List<Split>(), is_one_piece = true
  for to in from + 1..=letters.size {
    if to < letters.size and not thai.can_break(letters, to) { continue }
    is_listed = listed.has(Text.from_chars(letters[from..to]))
    if is_listed or is_one_piece {
      for rest in all_splits(letters, to) {
        var split = Split { ..rest, breaks: rest.breaks + [to] }
        if not is_listed {
          split.unknown_pieces += 1
          for at in from..to { split.unknown_letters.push(at) }
        }

        splits.push(split)
      }
    }

    is_one_piece = false
  }

  splits
}

test "a gap is sure only if every best split agrees, and unknown letters are shown" (
  phrase: Phrase,
) {
  text = phrase.map(scrap => scraps[scrap]).join("")
  splits = all_splits(text.char_list(), 0)
  least = splits.map(split => split.rank()).min()
  best = splits.filter(split => least == split.rank())
  cells = division.divide(Draft { text }, [], built_in)
  is_all_known = best[0].unknown_pieces == 0

  for at, cell in cells {
    votes = best.count(split => split.breaks.has(at))
    match cell.gap {
      :split(:sure) => expect votes == best.size
      :join(:sure) => expect votes == 0
      :split(_) | :join(_) => expect not is_all_known or 0 < votes < best.size
      else => expect votes == 0
    }

    if is_all_known { expect not cell.is_unknown }
  }

  expect best.any(split => split.unknown_letters.all(at => cells[at].is_unknown))
}
