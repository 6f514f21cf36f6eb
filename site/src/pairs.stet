// Finds the pairs that no line should end within: a number and its unit, or a word and its ๆ.
import ./thai

const units: List<Text> = [
  "บาท", "ชิ้น", "แก้ว", "คน", "คะแนน", "นาที", "ชั่วโมง", "วัน", "เดือน", "ปี", "น.",
]

const unit_letters = units.map(unit => unit.char_list())

// Whether a number ends at this gap and its unit begins, with no space.
pub fn is_pair_gap(letters: [Char], gap: Size) -> Bool {
  0 < gap < letters.size and is_digit(letters[gap - 1]) and begins_with_unit(letters[gap..])
}

// Whether `letters[at]` is the one space within a pair.
pub fn is_pair_space(letters: [Char], at: Size) -> Bool {
  if not (0 < at < letters.size - 1 and letters[at] == ' ') { return false }
  (last, rest) = (letters[at - 1], letters[at + 1..])
  (is_digit(last) and begins_with_unit(rest)) or (thai.is_thai(last) and rest[0] == 'ๆ')
}

fn is_digit(letter: Char) -> Bool { letter is '0'..='9' | '๐'..='๙' }

fn begins_with_unit(letters: [Char]) -> Bool { unit_letters.any(unit => letters.starts_with(unit)) }
