// What Thai spelling says about where a line may break, before any dictionary is asked.
//
// A *gap* is a place between two letters. Gap 3 lies just before `letters[3]`.

pub type Kind =
  | consonant
  | leading_vowel    // It's written before its consonant, as in เก and ไก.
  | following_vowel  // It's written after its consonant, as in กา and กำ.
  | mark             // A vowel, tone mark or sign above or below its consonant, as in กิ, กุ and ก่.
  | suffix           // ๆ repeats the word before it, and ฯ shortens it.
  | alphanumeric     // A Latin letter, or a digit.
  | other

pub table kind_of(letter: Char) -> Kind {
  '\u{E01}'..='\u{E2E}'               => :consonant
  '\u{E40}'..='\u{E44}'               => :leading_vowel
  '\u{E30}' or '\u{E32}' or '\u{E33}' or '\u{E45}' => :following_vowel
  '\u{E31}' or '\u{E34}'..='\u{E3A}' or '\u{E47}'..='\u{E4E}' => :mark
  'ๆ' or 'ฯ'                          => :suffix
  'a'..='z' or 'A'..='Z' or '0'..='9' or '๐'..='๙' => :alphanumeric
  'À'..='Ö' or 'Ø'..='ö' or 'ø'..='ÿ' => :alphanumeric
  else                                => :other
}

pub fn is_thai(letter: Char) -> Bool {
  claim result == (0xE01 <= u32(letter) <= 0xE3A or 0xE40 <= u32(letter) <= 0xE4E)

  kind_of(letter) is not :alphanumeric | :other
}

// These two are copied from Unicode's chart for Thai, so that they share no slip with `kind_of`.
pub spec fn needs_letter_before(letter: Char) -> Bool {
  0xE30 <= u32(letter) <= 0xE3A or u32(letter) == 0xE45 or 0xE47 <= u32(letter) <= 0xE4E
}

pub spec fn needs_letter_after(letter: Char) -> Bool { 0xE40 <= u32(letter) <= 0xE44 }

// Whether a break here would leave every vowel and tone mark with its consonant.
pub spec fn is_harmless(letters: [Char], gap: Int) -> Bool {
  0 < gap < letters.size
    and not needs_letter_after(letters[gap - 1])
    and not needs_letter_before(letters[gap])
    and not (is_consonant(letters[gap]) and any start in 0..gap { gap < vowel_end(letters, start) })
}

// Whether one word could end at this gap and another begin. Spaces and punctuation need no help,
// and nor does text with no Thai in it, so those gaps don't count.
pub fn can_break(letters: [Char], gap: Size) -> Bool {
  claim if result { is_harmless(letters, gap) }

  // No line begins with consonants that are silenced before any vowel comes, as in ร์ or สก์.
  claim every count in 1..=2 {
    is_silent = letter_at(letters, gap + count) == '\u{E4C}'
      and every at in gap..gap + count { is_consonant(letter_at(letters, at)) }
    not (result and is_silent)
  }

  // Between Thai letters, all that it refuses besides is a break before ๆ, ฯ, the ล of ฯลฯ or a
  // silent letter.
  claim if is_harmless(letters, gap) and is_thai(letters[gap - 1]) and is_thai(letters[gap]) {
    result
      or letters[gap] is 'ๆ' | 'ฯ'
      or (letters[gap - 1], letters[gap]) == ('ฯ', 'ล')
      or letters.get(gap + 1) == '\u{E4C}'
      or letters.get(gap + 2) == '\u{E4C}'
  }

  if gap == 0 or gap >= letters.size { return false }
  could_part(letters[gap - 1], letters[gap]) and not is_within_syllable(letters, gap)
}

// Whether a program that looked at just these two letters might break between them.
pub fn could_part(last: Char, next: Char) -> Bool { can_meet(kind_of(last), kind_of(next)) }

table can_meet(last: Kind, first: Kind) -> Bool {
  :leading_vowel or :other | _             => false
  :alphanumeric            | :alphanumeric => false
  _                        | :consonant or :leading_vowel or :alphanumeric => true
  _                        | _             => false
}

// Whether a break that spelling allows might still part a vowel from its consonant, as it would
// after the แม of แมลง or the ล of ลอบ. Only a dictionary can tell those from ทะเล|ลึก and ผล|อบ.
pub fn may_part_vowel(letters: [Char], gap: Int) -> Bool {
  has_sign = is_attached(letters.get(gap + 1)) or is_attached(letters.get(gap + 2))
  may_share_vowel(letters, gap) or (may_be_vowel(letters, gap) and not has_sign)
}

// Whether a lone letter after this gap might finish the vowel before it, even if a known word ends
// here. Only a cluster shares ใ, and ไป is far likelier to be a word by itself.
pub fn may_finish_vowel(letters: [Char], gap: Int) -> Bool {
  is_whole = (letters.get(gap - 2), letters.get(gap - 1)) is (some('ใ'), _) | (some('ไ'), some('ป'))
  may_be_vowel(letters, gap) or (may_share_vowel(letters, gap) and not is_whole)
}

// Whether the consonants on both sides of a gap might share a leading vowel.
fn may_share_vowel(letters: [Char], gap: Int) -> Bool {
  is_leading_vowel(letters.get(gap - 2))
    and has_kind(letters.get(gap - 1), :consonant)
    and has_kind(letters.get(gap), :consonant)
}

// Whether the letter after a gap might be the vowel of the consonant before it, as in กอด or อรรถ.
fn may_be_vowel(letters: [Char], gap: Int) -> Bool {
  (last, next) = (letters.get(gap - 1), letters.get(gap))
  has_kind(if is_tone(last) { letters.get(gap - 2) } else { last }, :consonant)
    and (next is some('อ' | 'ว' | 'ฤ') or (last == 'ร' and next == 'ร'))
}

// Whether a consonant could close a syllable that has come as far as this letter.
pub fn can_take_final(last: Char) -> Bool { last is not 'ะ' | '\u{E33}' | '\u{E4C}' | 'ๆ' | 'ฯ' }

// A vowel can be spelled with consonants, or shared by two, so some gaps before a consonant are
// still inside a syllable.
fn is_within_syllable(letters: [Char], gap: Size) -> Bool {
  if kind_of(letters[gap]) != :consonant { return false }

  awaits_consonant(letters, gap)
    or shares_vowel(letters, gap)
    or (has_kind(letters.get(gap - 1), :consonant) and is_bound_vowel(letters[gap..]))
    or is_silenced(letters[gap..])
    or is_in_suffix(letters, gap)
}

// Whether the letter at `at` is ๆ, ฯ or part of ฯลฯ.
pub fn is_in_suffix(letters: [Char], at: Int) -> Bool {
  letter = letters.get(at) else return false
  letter is 'ๆ' | 'ฯ'
    or (letters.get(at - 1) == 'ฯ' and letter == 'ล' and letters.get(at + 1) == 'ฯ')
}

// Whether the vowel before this gap is unfinished without the consonant after it, as in วัน, เรีย
// and มือ, or that consonant is the vowel, as in ก่อ and ส่วน.
fn awaits_consonant(letters: [Char], gap: Size) -> Bool {
  has_tone = is_tone(letters.get(gap - 1))
  at = if has_tone { gap - 2 } else { gap - 1 }
  last = letters.get(at) else return false

  match last {
    '\u{E31}' | '\u{E37}' => true
    '\u{E35}' => letters[gap] == 'ย' and follows_e(letters, at)
    '\u{E47}' => letters.get(at - 1) != 'ก' or letters.get(at - 2) is some('เ' | 'แ')
    else => has_tone
      and letters[gap] is 'อ' | 'ว'
      and kind_of(last) == :consonant
      and not is_leading_vowel(letters.get(at - 1))
      and not is_leading_vowel(letters.get(at - 2))
  }
}

// Whether these letters begin with a vowel that no word begins with, as in กรรม and อังกฤษ.
fn is_bound_vowel(after: [Char]) -> Bool {
  if after is ['ฤ', 'ด' | 'ท' | 'ก' | 'ๅ' | 'า', ..] { return false }
  after is ['ฤ', ..] | ['ร', 'ร', ..]
}

// Whether เ, and then all the consonants that it belongs to, come just before `at`.
fn follows_e(letters: [Char], at: Int) -> Bool {
  letters.get(at - 2) == 'เ' or (letters.get(at - 3) == 'เ' and shares_vowel(letters, at - 1))
}

// Whether the consonants on both sides of a gap share a leading vowel, as in เปล่า and เสมือน.
fn shares_vowel(letters: [Char], gap: Int) -> Bool {
  if gap < 2 or gap >= letters.size { return false }
  (vowel, first, second) = (letters[gap - 2], letters[gap - 1], letters[gap])
  if kind_of(vowel) != :leading_vowel or kind_of(second) != :consonant { return false }
  if has_own_vowel(letters, gap, vowel) { return false }

  // ไป is so common a word that ไปรับ is far likelier than ไปรษณีย์, and เติบโต never goes on to ร.
  if (vowel, first) == ('ไ', 'ป') { return false }
  if letters.get(gap - 3) == 'บ' and (vowel, first) == ('โ', 'ต') { return false }

  // Only ไขว่ and ไขว้ share the vowel of ไข, which ends แก้ไข and เงื่อนไข.
  if (vowel, first) == ('ไ', 'ข') { return second == 'ว' and is_tone(letters.get(gap + 1)) }
  if is_cluster(first, second) { return true }
  if vowel != 'เ' { return false }

  // Hardly any word ends in เ and a high consonant. Some end in a middle one, such as เจ, so there
  // it takes the rest of a vowel to show that they're one word, as in เกษียณ.
  match first {
    'ข' | 'ฉ' | 'ฐ' | 'ถ' | 'ผ' | 'ฝ' | 'ศ' | 'ษ' | 'ส' | 'ห' => true
    'ก' | 'จ' | 'ด' | 'ต' | 'บ' | 'ป' | 'อ' =>
      second is 'ง' | 'น' | 'ม' | 'ย' | 'ร' | 'ล' | 'ว' | 'ษ' and finishes_e(letters, gap + 1)
    else => false
  }
}

// Whether the consonant at `at` has a vowel that's never spelled together with `leading`.
fn has_own_vowel(letters: [Char], at: Int, leading: Char) -> Bool {
  match letters.get(if is_tone(letters.get(at + 1)) { at + 2 } else { at + 1 }) {
    some('\u{E31}' | '\u{E38}' | '\u{E39}') => true
    some('า' | '\u{E33}'..='\u{E37}') => leading != 'เ'
    else => false
  }
}

// Whether the rest of the vowel of เรีย or เรือ begins at `at`.
fn finishes_e(letters: [Char], at: Int) -> Bool {
  last = letters.get(if is_tone(letters.get(at + 1)) { at + 2 } else { at + 1 })
  (letters.get(at), last) is (some('\u{E35}'), some('ย')) | (some('\u{E37}'), some('อ'))
}

fn is_tone(letter: Char?) -> Bool { letter is some('\u{E48}'..='\u{E4B}') }

fn has_kind(letter: Char?, kind: Kind) -> Bool { letter is some(it) and kind_of(it) == kind }

fn is_leading_vowel(letter: Char?) -> Bool { has_kind(letter, :leading_vowel) }

fn is_attached(letter: Char?) -> Bool {
  letter is some(it) and kind_of(it) is :mark | :following_vowel
}

pub table is_cluster(first: Char, second: Char) -> Bool {
  'ก' or 'ข' or 'ค' | 'ร' or 'ล' or 'ว' => true
  'ป' or 'พ'        | 'ร' or 'ล'        => true
  'ต'               | 'ร'               => true
  'ผ'               | 'ล'               => true
  'ห'               | 'ง' or 'ญ' or 'น' or 'ม' or 'ย' or 'ร' or 'ล' or 'ว' => true
  _                 | _                 => false
}

// Whether these letters begin with the silent end of a word, as in ศุกร์, มาสก์ and สิทธิ์.
fn is_silenced(after: [Char]) -> Bool {
  after is [_, '\u{E4C}', ..] | [_, 'ก'..='ฮ' | '\u{E34}' | '\u{E38}', '\u{E4C}', ..]
}

// What the claims mean. The code looks back from a gap, and these read each vowel from its start.

// How far a vowel whose spelling begins at `start` is sure to reach.
spec fn vowel_end(letters: [Char], start: Int) -> Int {
  claim result <= start + 6

  letter = letter_at(letters, start)

  // The signs in กั, กื and เก็ each need one more letter, apart from the word ก็.
  is_gaw = letter_at(letters, start - 1) == 'ก' and letter_at(letters, start - 2) is not 'เ' | 'แ'
  if letter is '\u{E31}' | '\u{E37}' or (letter == '\u{E47}' and not is_gaw) {
    return past_tone(letters, start + 1) + 1
  }

  // The vowel of เรีย goes around its consonants. So does that of เรือ, whose อ is covered above.
  if needs_letter_after(letter) {
    rest = start + (if has_two_consonants(letters, start) { 3 } else { 2 })
    is_ia = letter == 'เ' and is_spelled(letters, rest, '\u{E35}', 'ย')
    return if is_ia { past_tone(letters, rest + 1) + 1 } else { rest }
  }

  if is_consonant(letter) and begins_no_word(letters, start + 1) { return start + 2 }

  // A consonant that has a tone mark, and can have no leading vowel, takes อ or ว for its vowel.
  is_bare = is_consonant(letter)
    and past_tone(letters, start + 1) == start + 2
    and not needs_letter_after(letter_at(letters, start - 1))
    and not needs_letter_after(letter_at(letters, start - 2))
  if is_bare and letter_at(letters, start + 2) is 'อ' | 'ว' { start + 3 } else { start }
}

// Whether the letters from `at` are a vowel that has to follow a consonant, as in กรรม, อังกฤษ and
// เบอร์. The ฤ of ฤดู, ฤทธิ์, ฤกษ์ and ฤๅ needn't.
spec fn begins_no_word(letters: [Char], at: Int) -> Bool {
  match (letter_at(letters, at), letter_at(letters, at + 1)) {
    ('ร', 'ร') => true
    ('ฤ', next) => next is not 'ด' | 'ท' | 'ก' | 'ๅ' | 'า'
    ('อ', 'ร') => letter_at(letters, at + 2) == '\u{E4C}'
    else => false
  }
}

// Whether spelling alone shows that the leading vowel at `start` belongs to two consonants.
spec fn has_two_consonants(letters: [Char], start: Int) -> Bool {
  vowel = letter_at(letters, start)
  pair = (letter_at(letters, start + 1), letter_at(letters, start + 2))
  goes_around =
    is_spelled(letters, start + 3, '\u{E35}', 'ย') or is_spelled(letters, start + 3, '\u{E37}', 'อ')

  // The second consonant shares no vowel if it has one of its own, as in โควิด and เปรู. Nor does the
  // ร after เติบโต.
  sign = letter_at(letters, past_tone(letters, start + 3))
  if sign is '\u{E31}' | '\u{E38}' | '\u{E39}' { return false }
  if vowel != 'เ' and 0xE32 <= u32(sign) <= 0xE37 { return false }
  if (letter_at(letters, start - 1), vowel, pair.0) == ('บ', 'โ', 'ต') { return false }

  match pair {
    ('ป', 'ร' | 'ล') => vowel != 'ไ'
    ('ข', 'ร' | 'ล') => vowel != 'ไ'
    ('ข', 'ว') => vowel != 'ไ' or past_tone(letters, start + 3) > start + 3
    ('ก' | 'ค', 'ร' | 'ล' | 'ว') | ('พ', 'ร' | 'ล') | ('ต', 'ร') | ('ผ', 'ล') => true
    ('ห', 'ง' | 'ญ' | 'น' | 'ม' | 'ย' | 'ร' | 'ล' | 'ว') => true
    ('ข' | 'ฉ' | 'ฐ' | 'ถ' | 'ผ' | 'ฝ' | 'ศ' | 'ษ' | 'ส' | 'ห', 'ก'..='ฮ') => vowel == 'เ'
    ('ก' | 'จ' | 'ด' | 'ต' | 'บ' | 'ป' | 'อ', 'ง' | 'น' | 'ม' | 'ย' | 'ร' | 'ล' | 'ว' | 'ษ') =>
      vowel == 'เ' and goes_around
    else => false
  }
}

// Whether `sign` is at `at`, and `last` comes after it and any tone mark.
spec fn is_spelled(letters: [Char], at: Int, sign: Char, last: Char) -> Bool {
  letter_at(letters, at) == sign and letter_at(letters, past_tone(letters, at + 1)) == last
}

spec fn past_tone(letters: [Char], at: Int) -> Int {
  if 0xE48 <= u32(letter_at(letters, at)) <= 0xE4B { at + 1 } else { at }
}

pub spec fn is_consonant(letter: Char) -> Bool { 0xE01 <= u32(letter) <= 0xE2E }

spec fn letter_at(letters: [Char], at: Int) -> Char {
  if 0 <= at < letters.size { letters[at] } else { ' ' }
}
