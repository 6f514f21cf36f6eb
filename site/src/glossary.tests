import test_tabs { css, wait }
import ./helpers { shortened }
import ./page_helpers { copy_result, divided, enter, entries, open_with }

with test_tabs

test "a name is kept whole and counted, until it's removed" {
  tab = open_with("ร้านลมเย็นและร้านลมเย็น")
  enter(tab, "Protected names", "ร้านลมเย็น")
  expect divided(tab) == "ร้านลมเย็น|และ|ร้านลมเย็น"
  expect tab.texts(css(".chip small")) == ["used 0 times", "used 2 times"]
  tab.click(css(".chip:nth-of-type(2) .chip-remove"))
  expect divided(tab) == "ร้าน|ลม|เย็น|และ|ร้าน|ลม|เย็น"
}

test "a pasted list of words is tidied, used and saved" {
  tab = open_with("ชิมชาเขียวกับซูชิ")
  expect tab.texts(css("#prepared .unknown")) == ["ซู", "ชิ"]
  tab.paste("Your words", "ชา\u{200B}เขียว\n ซูชิ \nชาเขียว\nsushi\n")
  tab.reload()
  expect tab.texts(css(".glossary-field:has(#words) .chip [lang]")) == ["ชาเขียว", "ซูชิ", "sushi"]
  expect tab.texts(css(".chip .danger")) == ["not one Thai word"]
  expect divided(tab) == "ชิม|ชาเขียว|กับ|ซูชิ" and tab.count(css("#prepared .unknown")) == 0
}

test "what's selected in the copy can be protected, once" {
  tab = open_with("ที่ลมทะเล")
  for _ in 0..6 { tab.press("shift+left") }
  wait(100ms)
  tab.click("Protect ลมทะเล")
  expect divided(tab) == "ที่|ลมทะเล" and tab.is_disabled("Protect ลมทะเล")
}

test "a name that's typed in double quotes is protected without them" {
  tab = open_with("ที่ร้านชา, กาแฟและขนมวันนี้")
  tab.click("Lock every word")
  enter(tab, "Protected names", `"ร้านชา, กาแฟและขนม"`)
  expect entries(tab) == ["บ้านสวนกาแฟ", "ร้านชา, กาแฟและขนม"]
  expect shortened(copy_result(tab)) == "ที่|«ร้า~น~ชา~, ~กา~แฟ~และ~ข~น~ม»|วันนี้"
  tab.paste("Protected names", `"Steins;Gate", ชาไทย`)
  expect entries(tab)[2..] == ["Steins;Gate", "ชาไทย"]
}
