expect tidy_all([" มะ\u{200B}ลิ ", "", "มะลิ", "\u{2060}", "Mali"]) == ["มะลิ", "Mali"]

type EntryScrap = Int where 0 <= it <= 5

test "any entry reads back from how it has to be typed" (picks: List<EntryScrap>) {
  entry = tidy(picks.map(pick => [`"`, ",", ";", " ", "\t", "ชา"][pick]).join(""))
  expect unquoted(as_typed(entry)) == entry
}
