import ./helpers { flagged_runs }
import ./merge_tags

fn names_in(text: Str, names: [Text]) -> List<Text> {
  letters = text.char_list()
  flagged_runs(letters, name_gaps(letters, names, merge_tags.text_gaps(letters)))
}

test "a name is found each time, even twice in a row" {
  expect names_in("บ้านสวนบ้านสวนและ Mali Cafe", ["บ้านสวน", "Mali Cafe", ""])
    == ["บ้านสวน", "บ้านสวน", "Mali Cafe"]
}

test "names that overlap are held as one" {
  expect names_in("ที่บ้านสวนกาแฟนะ", ["บ้านสวน", "สวนกาแฟ"]) == ["บ้านสวนกาแฟ"]
}

test "a name has a form for each way that a template spaces it, and only its own in Text" {
  visible = "ชา ไทย ชา\u{A0} ไทย ชา\u{A0}ไทย ชาไทย"
  (template, text) = (Searched(visible, true), Searched(visible, false))
  expect template.forms_of("ชา\u{A0}ไทย") == ["ชา ไทย", "ชา  ไทย"]
    and template.times_used("ชา ไทย") == 3
  expect text.forms_of("ชา\u{A0}ไทย") == ["ชา\u{A0}ไทย"] and text.times_used("ชา ไทย") == 2
}
