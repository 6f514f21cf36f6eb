type EntryScrap = Int where 0 <= it <= 5

test "any entry reads back from how it has to be typed" (picks: List<EntryScrap>) {
  entry = work.tidy(picks.map(pick => [`"`, ",", ";", " ", "\t", "ชา"][pick]).join(""))
  expect unquoted(quoted_if_needed(entry)) == entry
}
