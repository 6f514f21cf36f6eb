import test_tabs { css, open_blank_tab, wait }
import ./page_helpers { divided, enter, entries, open_unlocked, open_with, result }

with test_tabs

test "a name is kept whole and counted, until it's removed" {
  tab = open_with("ร้านลมเย็นและร้านลมเย็น")
  enter(tab, "Protected names", "ร้านลมเย็น")
  expect divided(tab) == "ร้านลมเย็น|และ|ร้านลมเย็น"
  expect tab.texts(css(".chip small")) == ["used 0 times", "used 2 times"]
  tab.click(css(".chip:nth-of-type(2) .chip-remove"))
  expect divided(tab) == "ร้าน|ลม|เย็น|และ|ร้าน|ลม|เย็น"
}

test "a word stays when the same entry is removed from the names" {
  tab = open_unlocked(:text, "ชิมทีรามิสุฟรี")
  for field in ["Your words", "Protected names"] { enter(tab, field, "ทีรามิสุ") }
  expect result(tab) == "ชิม|«ที~รา~มิ~สุ»|ฟรี"
  tab.click(css(".glossary-field:has(#names) .chip:nth-of-type(2) .chip-remove"))
  expect entries(tab) == ["บ้านสวนกาแฟ", "ทีรามิสุ"] and result(tab) == "ชิม|ทีรามิสุ|ฟรี"
}

test "a pasted list of words is tidied, used and saved" {
  tab = open_with("ชิมชาเขียวกับซูชิ")
  expect tab.texts(css("#prepared .unknown")) == ["ซู", "ชิ"]
  tab.paste("Your words", "ชา\u{200B}เขียว\n ซูชิ \nชาเขียว\nsushi\n")
  tab.reload()
  expect tab.texts(css(".glossary-field:has(#words) .chip [lang]")) == ["ชาเขียว", "ซูชิ", "sushi"]
  expect tab.texts(css(".chip .danger")) == ["not one Thai word"]
  expect divided(tab) == "ชิม|ชาเขียว|กับ|ซูชิ" and tab.count(css("#prepared .unknown")) == 0
}

test "what's selected in the copy can be protected, once" {
  tab = open_with("ที่ลมทะเล")
  for _ in 0..6 { tab.press("shift+left") }
  wait(100ms)
  tab.click("Protect ลมทะเล")
  expect divided(tab) == "ที่|ลมทะเล" and tab.is_disabled("Protect ลมทะเล")
}

test "a name that's typed in double quotes is protected without them" {
  tab = open_with("ที่ร้านชา, กาแฟและขนมวันนี้")
  tab.click("Lock every word")
  enter(tab, "Protected names", `"ร้านชา, กาแฟและขนม"`)
  expect entries(tab) == ["บ้านสวนกาแฟ", "ร้านชา, กาแฟและขนม"]
  expect result(tab) == "ที่|«ร้า~น~ชา~, ~กา~แฟ~และ~ข~น~ม»|วันนี้"
  tab.paste("Protected names", `"Steins;Gate", ชาไทย`)
  expect entries(tab)[2..] == ["Steins;Gate", "ชาไทย"]
}

// Each entry, and how it's typed.
const spellings: List<(Text, Text)> = [
  ("มะลิ", `"มะลิ"`),
  ("ชา, ขนม; นม", `" ชา, ขนม; นม "`),
  (`ร้าน "ดี"`, `ร้าน "ดี"`),
  (`"A" and "B"`, `"A" and "B"`),
  (`ร้าน "ดี", ขนม`, `"ร้าน ""ดี"", ขนม"`),
  (`"ลมเย็น"`, `"""ลมเย็น"""`),
]

test "each entry is the same whether it's typed, pasted, in a list or put back after a correction" {
  set_time_limit(120s)
  field = each("Protected names", "Your words")
  tab = open_with("ไปมา")
  tab.click("Remove: บ้านสวนกาแฟ")
  for (entry, typed) in spellings {
    enter(tab, field, typed)
    expect entries(tab) == [entry]
    for key in ["backspace", "enter"] { tab.press(key) }
    expect entries(tab) == [entry]
    tab.click("Undo")
    tab.paste(field, typed)
    tab.press("enter")
    expect entries(tab) == [entry]
    tab.click("Undo")
  }

  for separator in [", ", ";", "\t", "\n"] {
    tab.paste(field, spellings.map(pair => pair.1).join(separator))
    expect entries(tab) == spellings.map(pair => pair.0)
    tab.click("Undo")
  }
}

test "a name that was saved with its quotes stays as it is, and can be entered without them" {
  tab = open_blank_tab()
  tab.store(:local, "thai-line-breaks.work", `{"names":["\"ชา, ขนม\""]}`)
  tab.visit("/")
  enter(tab, "Protected names", `"ชา, ขนม"`)
  expect entries(tab) == [`"ชา, ขนม"`, "ชา, ขนม"]
}
