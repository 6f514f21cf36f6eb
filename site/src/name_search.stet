// Finds the protected names in the copy. A name has to match exactly, apart from its spaces.
import ./scan { flag_within }

const no_break_space = '\u{A0}'

// A no-break space counts as a space, in the name or in the copy.
fn as_matched(letter: Char) -> Char {
  if letter == no_break_space { ' ' } else { letter }
}

fn with_plain_spaces(text: Str) -> Text { text.replace("{no_break_space}", " ") }

pub fn has_space(name: Str) -> Bool { with_plain_spaces(name).has(' ') }

// The visible text, with its spaces as names are matched against them.
pub type Searched { text: Text, is_template: Bool }

pub fn Searched.new(visible_text: Str, is_template: Bool) -> Searched {
  Searched { text: with_plain_spaces(visible_text), is_template }
}

// The forms of a name that have to be looked for. Text has just the one. In a template, a run of
// spaces counts as one space, but its no-break spaces stay in the visible text, so there's a form
// for each way that the name is spaced there.
pub fn Searched.forms_of(self, name: Str) -> List<Text> {
  if not @is_template { return [name] }
  single = with_plain_spaces(name).words().list().join(" ")
  if not single.has(' ') { return [single] }

  (letters, sought) = (@text.char_list(), single.char_list())
  var found = List<Text>()
  for start in 0..letters.size {
    length = spaced_length(letters[start..], sought) else continue
    form = Text.from_chars(letters[start..start + length])
    if not found.has(form) { found.push(form) }
  }

  found
}

// How many letters a name takes up at the start of these, with a run for each of its spaces.
fn spaced_length(letters: [Char], name: [Char]) -> Int? {
  var length = 0
  for letter in name {
    if letters.get(length) != letter { return none }
    length += 1
    while letter == ' ' and letters.get(length) == ' ' { length += 1 }
  }

  length
}

pub fn Searched.times_used(self, name: Str) -> Int {
  @forms_of(name).sum(form => @text.count(with_plain_spaces(form)))
}

// The gaps within protected names, wherever those occur and however they overlap. But a name
// inside a merge tag belongs to the tag, and doesn't count.
pub fn name_gaps(letters: [Char], names: [Text], in_merge_tag: [Bool]) -> List<Bool> {
  require in_merge_tag.size == letters.size
  claim result.size == letters.size
  claim every gap in 0..letters.size {
    result[gap] == is_in_a_name(letters, names, in_merge_tag, gap)
  }

  var flags = List.filled(letters.size, false)
  for name in names {
    flag_name(edit flags, letters, name.char_list(), in_merge_tag)
  }

  flags
}

pub spec fn is_in_a_name(letters: [Char], names: [Text], in_merge_tag: [Bool], gap: Int) -> Bool {
  any name in names { is_in_name(letters, name.char_list(), in_merge_tag, gap) }
}

pub spec fn is_in_name(letters: [Char], name: [Char], in_merge_tag: [Bool], gap: Int) -> Bool {
  any start in 0..letters.size { covers(letters, name, in_merge_tag, start, gap) }
}

spec fn covers(letters: [Char], name: [Char], in_merge_tag: [Bool], start: Int, gap: Int) -> Bool {
  start < gap < start + name.size
    and occurs_at(letters, name, start)
    and any outside in start + 1..start + name.size { in_merge_tag.get(outside) == false }
}

spec fn occurs_at(letters: [Char], name: [Char], start: Int) -> Bool {
  0 <= start
    and start + name.size <= letters.size
    and every at, letter in name { are_alike(letters[start + at], letter) }
}

// A no-break space counts as a space, on either side.
spec fn are_alike(first: Char, second: Char) -> Bool {
  first == second or (u32(first) is 0x20 | 0xA0 and u32(second) is 0x20 | 0xA0)
}

// From any gap of a name, the name leads on to a gap that's in no merge tag.
pub proof fn names_leave_merge_tags(
  letters: [Char],
  names: [Text],
  in_merge_tag: [Bool],
  gap: Int,
) {
  require is_in_a_name(letters, names, in_merge_tag, gap)
  claim any outside in 1..letters.size {
    in_merge_tag.get(outside) == false and every between in min(gap, outside)..=max(gap, outside) {
      is_in_a_name(letters, names, in_merge_tag, between)
    }
  }
}

fn flag_name(edit flags: [Bool], letters: [Char], name: [Char], in_merge_tag: [Bool]) {
  require flags.size == letters.size == in_merge_tag.size
  claim every gap in 0..letters.size {
    flags[gap] == ((old flags)[gap] or is_in_name(letters, name, in_merge_tag, gap))
  }

  for start in 0..letters.size {
    // The gaps of each earlier occurrence have been flagged, and no others.
    invariant every gap in 0..letters.size {
      flags[gap]
        == ((old flags)[gap]
          or any earlier in 0..start { covers(letters, name, in_merge_tag, earlier, gap) })
    }

    end = start + name.size
    counts = has_name_at(letters, name, start) and not are_flagged(in_merge_tag, start, end)
    prove every gap in 0..letters.size {
      covers(letters, name, in_merge_tag, start, gap) == (counts and start < gap < end)
    }

    if counts { flag_within(edit flags, start, end) }
  }
}

// Whether a name is inside a merge tag anywhere. One of a single letter has no gap to hold, and
// doesn't count.
pub fn occurs_in_merge_tag(letters: [Char], name: [Char], in_merge_tag: [Bool]) -> Bool {
  require in_merge_tag.size == letters.size
  claim result
    == (name.size > 1 and any start in 0..letters.size {
      occurs_at(letters, name, start)
        and every gap in start + 1..start + name.size { in_merge_tag[gap] }
    })

  if name.size < 2 { return false }
  for start in 0..=letters.size - name.size {
    if are_flagged(in_merge_tag, start, start + name.size) and has_name_at(letters, name, start) {
      return true
    }
  }

  false
}

fn has_name_at(letters: [Char], name: [Char], start: Size) -> Bool {
  claim result == occurs_at(letters, name, start)

  if start + name.size > letters.size { return false }
  for at, letter in name {
    if as_matched(letters[start + at]) != as_matched(letter) { return false }
  }

  true
}

fn are_flagged(flags: [Bool], start: Int, end: Int) -> Bool {
  for gap in start + 1..end {
    if not flags[gap] { return false }
  }

  true
}
