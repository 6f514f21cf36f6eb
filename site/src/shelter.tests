// Each run of letters that flagged gaps tie together.
fn stretches(letters: [Char], flags: [Bool]) -> List<Text> {
  var found = List<Text>()
  for gap in 1..letters.size {
    if not flags[gap] { continue }
    if not flags[gap - 1] { found.push(Text.from_chars([letters[gap - 1]])) }
    found[found.size - 1].push_char(letters[gap])
  }

  found
}

fn names_in(text: Str, names: [Text]) -> List<Text> {
  stretches(text.char_list(), name_gaps(text.char_list(), names))
}

fn verbatim_in(text: Str) -> List<Text> {
  stretches(text.char_list(), verbatim_gaps(text.char_list()))
}

test "a name is found each time, even twice in a row" {
  expect names_in("บ้านสวนบ้านสวนและ Mali Cafe", ["บ้านสวน", "Mali Cafe", ""])
    == ["บ้านสวน", "บ้านสวน", "Mali Cafe"]
}

test "names that overlap are held as one" {
  expect names_in("ที่บ้านสวนกาแฟนะ", ["บ้านสวน", "สวนกาแฟ"]) == ["บ้านสวนกาแฟ"]
}

test "a link runs to the next space" {
  expect verbatim_in("ดูที่HTTPS://a.example/เมนูใหม่ หรือwww.b.example")
    == ["HTTPS://a.example/เมนูใหม่", "www.b.example"]
}

test "merge tags are found in each style" {
  expect verbatim_in(`คุณ{{ ชื่อเล่น }}มี{แต้ม}ที่*|สาขา|*ถึง%%วันที่%%นะ`)
    == [`{{ ชื่อเล่น }}`, `{แต้ม}`, "*|สาขา|*", "%%วันที่%%"]
}

test "a tag that isn't closed on its line is ordinary text" {
  expect verbatim_in("ลด 50%% คุณ\{\{ชื่อ\nเล่น}}") == []
}

test "an email address is found, but not a handle" {
  expect verbatim_in("ส่งถึงhi@Mali-Cafe.exampleหรือ @mali.cafe") == ["hi@Mali-Cafe.example"]
}
