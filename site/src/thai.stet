// What Thai spelling says about where a line may break, before any dictionary is asked.
//
// A *gap* is a place between two letters. Gap 3 lies just before `letters[3]`.

pub type Kind =
  | consonant
  | leading_vowel    // It's written before its consonant, as in เก and ไก.
  | following_vowel  // It's written after its consonant, as in กา and กำ.
  | mark             // A vowel, tone mark or sign above or below its consonant, as in กิ, กุ and ก่.
  | suffix           // ๆ repeats the word before it, and ฯ shortens it.
  | alphanumeric     // A Latin letter, or a digit.
  | other

pub table kind_of(letter: Char) -> Kind {
  '\u{E01}'..='\u{E2E}'               => :consonant
  '\u{E40}'..='\u{E44}'               => :leading_vowel
  '\u{E30}' or '\u{E32}' or '\u{E33}' or '\u{E45}' => :following_vowel
  '\u{E31}' or '\u{E34}'..='\u{E3A}' or '\u{E47}'..='\u{E4E}' => :mark
  'ๆ' or 'ฯ'                          => :suffix
  'a'..='z' or 'A'..='Z' or '0'..='9' or '๐'..='๙' => :alphanumeric
  'À'..='Ö' or 'Ø'..='ö' or 'ø'..='ÿ' => :alphanumeric
  else                                => :other
}

pub fn is_thai(letter: Char) -> Bool {
  claim result == (0xE01 <= u32(letter) <= 0xE3A or 0xE40 <= u32(letter) <= 0xE4E)

  kind_of(letter) is not :alphanumeric | :other
}

// These two are copied from Unicode's chart for Thai, so that they share no slip with `kind_of`.
pub spec fn needs_letter_before(letter: Char) -> Bool {
  0xE30 <= u32(letter) <= 0xE3A or u32(letter) == 0xE45 or 0xE47 <= u32(letter) <= 0xE4E
}

pub spec fn needs_letter_after(letter: Char) -> Bool { 0xE40 <= u32(letter) <= 0xE44 }

// Whether a break here would leave every vowel and tone mark with its consonant.
pub spec fn is_harmless(letters: [Char], gap: Int) -> Bool {
  0 < gap < letters.size
    and not needs_letter_after(letters[gap - 1])
    and not needs_letter_before(letters[gap])
}

// Whether one word could end at this gap and another begin. Spaces and punctuation need no help,
// and nor does text with no Thai in it, so those gaps don't count.
pub fn can_break(letters: [Char], gap: Size) -> Bool {
  claim if result { is_harmless(letters, gap) }

  if gap == 0 or gap >= letters.size { return false }
  could_part(letters[gap - 1], letters[gap])
    and not is_within_syllable(letters[..gap], letters[gap..])
}

// Whether a program that looked at just these two letters might break between them.
pub fn could_part(last: Char, next: Char) -> Bool { can_meet(kind_of(last), kind_of(next)) }

table can_meet(last: Kind, first: Kind) -> Bool {
  :leading_vowel or :other | _             => false
  :alphanumeric            | :alphanumeric => false
  _                        | :consonant or :leading_vowel or :alphanumeric => true
  _                        | _             => false
}

// A vowel can be spelled with consonants, or shared by two, so some gaps before a consonant are
// still inside a syllable.
fn is_within_syllable(before: [Char], after: [Char]) -> Bool {
  next = after.first() else return false
  if kind_of(next) != :consonant { return false }

  awaits_consonant(before, next)
    or shares_vowel(before, next)
    or is_silenced(after)
    or (before.last() == 'ฯ' and after.starts_with(['ล', 'ฯ']))
}

// Whether the vowel at the end of `before` is unfinished without `next`, as in วัน, เรีย and มือ.
fn awaits_consonant(before: [Char], next: Char) -> Bool {
  stem = if before.last() is some('\u{E48}'..='\u{E4B}') {
    before[..before.size - 1]
  } else {
    before
  }

  vowel = stem.last() else return false
  is_after_e = letter_back(stem, 3) == 'เ' or letter_back(stem, 4) == 'เ'

  match vowel {
    '\u{E31}' | '\u{E37}' => true
    '\u{E35}' => next == 'ย' and is_after_e and is_onset(stem[..stem.size - 1])
    '\u{E47}' => letter_back(stem, 2) != 'ก' or letter_back(stem, 3) is some('เ' | 'แ')
    else => false
  }
}

// Whether these letters end with เ and all the consonants that it belongs to.
fn is_onset(letters: [Char]) -> Bool {
  last = letters.last() else return false
  letter_back(letters, 2) == 'เ' or shares_vowel(letters[..letters.size - 1], last)
}

// Whether `next` is the second of two consonants that share a leading vowel, as in เปล่า and ใหม่.
fn shares_vowel(before: [Char], next: Char) -> Bool {
  vowel = letter_back(before, 2) else return false
  first = before.last() else return false

  // ไป is so common a word that ไปรับ is far likelier than ไปรษณีย์.
  kind_of(vowel) == :leading_vowel and is_cluster(first, next) and (vowel, first) != ('ไ', 'ป')
}

table is_cluster(first: Char, second: Char) -> Bool {
  'ก' or 'ข' or 'ค' | 'ร' or 'ล' or 'ว' => true
  'ป' or 'พ'        | 'ร' or 'ล'        => true
  'ต'               | 'ร'               => true
  'ผ'               | 'ล'               => true
  'ห'               | 'ง' or 'ญ' or 'น' or 'ม' or 'ย' or 'ร' or 'ล' or 'ว' => true
  _                 | _                 => false
}

// Whether these letters begin with a silent consonant, which ends a word, as in ศุกร์ and สิทธิ์.
fn is_silenced(after: [Char]) -> Bool {
  after is [_, '\u{E4C}', ..] | [_, '\u{E34}' | '\u{E38}', '\u{E4C}', ..]
}

// The last letter is 1 back.
fn letter_back(letters: [Char], count: Int) -> Char? { letters.get(letters.size - count) }
