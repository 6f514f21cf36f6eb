// Finds the pairs that no line should end within: a number and its unit, or a word and its ๆ.
import ./thai

const units: List<Text> = [
  "บาท", "ชิ้น", "แก้ว", "คน", "คะแนน", "นาที", "ชั่วโมง", "วัน", "เดือน", "ปี", "น.",
]

const unit_letters = units.map(unit => unit.char_list())

// Whether a number ends at this gap and its unit begins, with no space.
pub fn is_pair_gap(letters: [Char], gap: Size) -> Bool {
  claim result == (0 < gap < letters.size and is_number_then_unit(letters, gap - 1, gap))

  0 < gap < letters.size and is_digit(letters[gap - 1]) and begins_with_unit(letters[gap..])
}

// Whether `letters[at]` is the one space within a pair.
pub fn is_pair_space(letters: [Char], at: Size) -> Bool {
  claim result
    == (0 < at < letters.size - 1
      and letters[at] == ' '
      and (is_number_then_unit(letters, at - 1, at + 1)
        or (thai.is_thai(letters[at - 1]) and u32(letters[at + 1]) == 0xE46)))

  if not (0 < at < letters.size - 1 and letters[at] == ' ') { return false }
  (last, rest) = (letters[at - 1], letters[at + 1..])
  (is_digit(last) and begins_with_unit(rest)) or (thai.is_thai(last) and rest[0] == 'ๆ')
}

fn is_digit(letter: Char) -> Bool { letter is '0'..='9' | '๐'..='๙' }

fn begins_with_unit(letters: [Char]) -> Bool { unit_letters.any(unit => letters.starts_with(unit)) }

// What the claims mean. The units are spelled out again, so that they share no slip with `units`.

spec fn is_number_then_unit(letters: [Char], digit: Int, unit: Int) -> Bool {
  if not (0 <= digit < unit < letters.size) { return false }
  if u32(letters[digit]) is not 0x30..=0x39 | 0xE50..=0xE59 { return false }
  match letters[unit..] {
    ['บ', 'า', 'ท', ..] => true
    ['ช', '\u{E34}', '\u{E49}', 'น', ..] => true
    ['แ', 'ก', '\u{E49}', 'ว', ..] => true
    ['ค', 'น', ..] => true
    ['ค', 'ะ', 'แ', 'น', 'น', ..] => true
    ['น', 'า', 'ท', '\u{E35}', ..] => true
    ['ช', '\u{E31}', '\u{E48}', 'ว', 'โ', 'ม', 'ง', ..] => true
    ['ว', '\u{E31}', 'น', ..] => true
    ['เ', 'ด', '\u{E37}', 'อ', 'น', ..] => true
    ['ป', '\u{E35}', ..] => true
    ['น', '.', ..] => true
    else => false
  }
}
