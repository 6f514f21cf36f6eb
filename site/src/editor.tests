import test_tabs { BrowserTab, becomes_true, css, open_tab, wait }
import ./page_helpers {
  divided, enter, entries, marked_lines, open_unlocked, open_with, paste_over, press_in_copy,
  result, tick,
}

with test_tabs

test "Undo takes back a click, a name and a burst of typing, and Redo repeats them" {
  tab = open_with("นั่งตากลม")
  tab.click(tick("Split ตา from ก"))
  enter(tab, "Protected names", "นั่งตา")
  expect divided(tab) == "นั่งตา|กลม"
  tab.click("Undo")
  expect divided(tab) == "นั่ง|ตา|กลม"
  tab.click("Undo")
  expect divided(tab) == "นั่ง|ตาก|ลม"
  tab.click("Undo")
  expect tab.value("Email copy") == work.example().draft.text and tab.is_disabled("Undo")
  for _ in 0..3 { tab.click("Redo") }
  expect divided(tab) == "นั่งตา|กลม" and tab.is_disabled("Redo")
}

test "Undo leaves the format and the width alone, and a new word leaves nothing to redo" {
  tab = open_unlocked(:text, "ไปมาดี")
  tab.click(tick("Join ไป and มา"))
  for label in ["Plain text", "240", "Undo"] { tab.click(label) }
  expect result(tab) == "ไป|มา|ดี" and tab.is_enabled("Redo")
  for label in ["Plain text", "240"] { expect tab.attribute(label, "aria-pressed") == "true" }
  enter(tab, "Your words", "มาดี")
  expect result(tab) == "ไป|มาดี" and tab.is_disabled("Redo")
}

test "the keys undo a deletion in the field, with its boundary and its caret" {
  tab = open_with("ตากลม ดี")
  tab.click(tick("Split ตา from ก"))
  tab.press_in("Email copy", "ctrl+home")
  for _ in 0..3 { tab.press("delete") }
  expect divided(tab) == "ลม ดี"
  tab.press("ctrl+z")
  expect divided(tab) == "ตา|กลม ดี"
  tab.press("ๆ")
  expect tab.value("Email copy") == "ตากๆลม ดี"
}

test "a pause in typing begins a new step" {
  tab = open_with("ไป")
  wait(2s)
  tab.press("ม")
  tab.press("า")
  tab.press("ctrl+z")
  expect tab.value("Email copy") == "ไป"
  tab.press("ctrl+shift+z")
  expect tab.value("Email copy") == "ไปมา"
}

test "typing can be undone even if it began by retyping a selected letter" {
  tab = open_with("ไป")
  tab.reload()
  press_in_copy(tab, "ctrl+end shift+left ป backspace backspace ctrl+z")
  expect tab.value("Email copy") == "ไป"
}

// Typing ป over a selection may change nothing.
const key_runs: List<Text> = ["ป", "shift+left ป", "ctrl+a ป", "backspace", "ctrl+z", "ctrl+y"]

test "whatever is typed, Undo leads back to the copy that was opened" {
  set_time_limit(120s)
  tab = open_with("ป")
  tab.reload()
  for first in key_runs {
    for second in key_runs {
      press_in_copy(tab, "ctrl+end {first} {second} า")
      while tab.is_enabled("Undo") { tab.click("Undo") }

      expect tab.value("Email copy") == "ป"
    }
  }
}

test "the shortcuts work from a tick" {
  tab = open_with("ตากลม")
  tab.click(tick("Split ตา from ก"))
  tab.press("ctrl+z")
  tab.press("ctrl+enter")
  expect tab.copied() == "ตา&#8288;ก&#8203;ล&#8288;ม"
}

test "Ctrl+Z brings back a name that was removed, and leaves an earlier edit to the copy" {
  tab = open_with("บ้านสวนกาแฟลด 200 บาท")
  press_in_copy(tab, "left", times: 6)
  press_in_copy(tab, "shift+left 3")
  tab.click(css(".chip-remove"))
  tab.press("ctrl+z")
  expect entries(tab) == ["บ้านสวนกาแฟ"] and tab.value("Email copy") == "บ้านสวนกาแฟลด 300 บาท"
}

test "Ctrl+Z takes back a pasted list of words, and leaves an earlier paste of the copy" {
  tab = open_tab("/")
  press_in_copy(tab, "ctrl+a")
  tab.paste("Email copy", "ลดราคาทีรามิสุ")
  tab.paste("Your words", "ทีรามิสุ\nครัวซองต์")
  expect entries(tab) == ["บ้านสวนกาแฟ", "ทีรามิสุ", "ครัวซองต์"]
  tab.press("ctrl+z")
  expect entries(tab) == ["บ้านสวนกาแฟ"] and tab.value("Email copy") == "ลดราคาทีรามิสุ"
}

// The copy, its ticks and the dictionary.
fn work_shown(tab: BrowserTab) -> List<Text> {
  entries(tab) + [tab.value("Email copy"), divided(tab)]
}

// Each of these changes the work in a way of its own.
type Change = typing | flip | new_name | new_words | removed_name

fn make(tab: BrowserTab, change: Change) {
  match change {
    :typing => press_in_copy(tab, "ctrl+end 5")
    :flip => tab.press_in(css("#prepared [tabindex='0']"), "enter")
    :new_name => enter(tab, "Protected names", "มะลิ")
    :new_words => tab.paste("Your words", "ซูชิ\nชาเขียว")
    :removed_name => tab.click("Remove: บ้านสวนกาแฟ")
  }
}

// One of each kind of thing that can have the focus.
const controls: List<Text> = [
  "#copy",
  "#names",
  "#words",
  ".chip:first-child:has(~ #names) .chip-remove",
  "#prepared [tabindex='0']",
  "[aria-label='Prepared text']",
  "[aria-label='Text size']",
  "[aria-label='Column width']",
  ".toggle:first-of-type input",
  "#copy-result",
]

test "wherever the focus is, the keys undo the newest change and no other, and redo it" {
  set_time_limit(120s)
  tab = open_with("ไปมาดี")
  enter(tab, "Protected names", "ลมเย็น")
  for label in ["Plain text", "Show it"] { tab.click(label) }
  for change in Change.all {
    before = work_shown(tab)
    make(tab, change)
    after = work_shown(tab)
    expect after != before
    for index, control in controls {
      tab.press_in(css(control), "ctrl+z")
      expect work_shown(tab) == before
      tab.press_in(css(control), if index % 2 == 0 { "ctrl+y" } else { "ctrl+shift+z" })
      expect work_shown(tab) == after
    }
  }
}

test "while an entry is unfinished, the keys change nothing else, however it was begun" {
  set_time_limit(120s)
  field = each("Protected names", "Your words")
  tab = open_with("ไปมา")
  enter(tab, field, "มะลิ")
  press_in_copy(tab, "ctrl+end 5")
  before = tab.stored(:local, "thai-line-breaks.work")

  // Backspace in the empty field takes the last entry out to be corrected.
  for keys in ["backspace", "ก", "backspace ก", "backspace ctrl+a delete"] {
    tab.focus(field)
    for key in keys.words() { tab.press(key) }
    typed = tab.value(field)
    for key in ["ctrl+z", "ctrl+y"] {
      tab.press(key)
      expect tab.stored(:local, "thai-line-breaks.work") == before and tab.is_focused(field)
      if key == "ctrl+z" and keys != "backspace" { expect tab.value(field) != typed }
    }

    expect tab.value(field) == typed
    tab.press(if keys == "ก" { "backspace" } else { "escape" })
  }

  tab.press("ctrl+z")
  expect tab.value("Email copy") == "ไปมา"
}

test "once Undo has emptied an entry, the keys go on to the rest of the work" {
  tab = open_with("ไปมา")
  tab.click("Clear")
  tab.type("Protected names", "มะลิ")
  for _ in 0..2 { tab.press("ctrl+z") }
  expect tab.value("Protected names") == "" and tab.value("Email copy") == "ไปมา"
  tab.press("ctrl+y")
  expect tab.value("Protected names") == "" and tab.value("Email copy") == ""
}

test "the keys don't bring an earlier entry into one that's being corrected" {
  tab = open_with("ไปมา")
  tab.type("Protected names", "ลม,")
  enter(tab, "Protected names", "มะลิ")
  tab.press("backspace")
  for key in ["ctrl+z", "ctrl+y"] {
    for _ in 0..4 { tab.press(key) }
  }

  tab.press("enter")
  expect entries(tab) == ["บ้านสวนกาแฟ", "ลม", "มะลิ"]
}

test "an entry is entered as Undo left it" {
  tab = open_with("ไปมา")
  tab.type("Protected names", "มะลิ")
  for key in ["backspace", "backspace", "ctrl+z", "enter"] { tab.press(key) }
  expect entries(tab) == ["บ้านสวนกาแฟ", "มะลิ"]
}

test "clearing can be undone, and the example keeps one's own names" {
  tab = open_with("ตากลม")
  tab.click(tick("Split ตา from ก"))
  enter(tab, "Protected names", "มะลิ")
  tab.click("Clear")
  expect tab.value("Email copy") == "" and tab.is_focused("Email copy")
  tab.click("Show the example")
  expect tab.texts(css(".chip [lang]")) == ["บ้านสวนกาแฟ", "มะลิ"]
  tab.click("Undo")
  tab.click("Undo")
  expect divided(tab) == "ตา|กลม"
}

test "a new version that's pasted after Clear gets the old one's boundaries" {
  tab = open_with("เปิดตัวโทรทัศน์รุ่นใหม่")
  tab.click(tick("Join โทร and ทัศน์"))
  tab.click("Clear")
  tab.paste("Email copy", "ขอบคุณค่ะ เปิดตัวโทรทัศน์รุ่นใหม่")
  expect divided(tab) == "ขอบคุณ|ค่ะ เปิดตัว|โทรทัศน์|รุ่น|ใหม่"
  expect tab.attribute(css("#prepared .tick.by_hand"), "aria-label") == "Split โทร from ทัศน์"
  tab.click("Undo")
  expect tab.value("Email copy") == ""
  tab.click("Undo")
  expect divided(tab) == "เปิดตัว|โทรทัศน์|รุ่น|ใหม่"
}

test "a join in Text that's deleted comes back in a template that has a tag in its gap" {
  tab = open_unlocked(:text, "เปิดตัวโทรทัศน์รุ่นใหม่")
  tab.click(tick("Join โทร and ทัศน์"))
  press_in_copy(tab, "ctrl+a backspace")
  tab.click("HTML template")
  tab.paste("Email copy", "<p>เปิดตัวโทร<b>ทัศน์</b>รุ่นใหม่</p>")
  expect result(tab) == "<p>เปิดตัว|โทร~<b>ทัศน์</b>|รุ่น|ใหม่</p>"
}

test "a line keeps its join when a new version adds one like it" {
  (is_template, clears) = (each(false, true), each(false, true))
  (start, end) = if is_template { ("<p>", "</p>") } else { ("", "") }
  (hello, mine) = ("{start}สวัสดีค่ะ{end}", "{start}เปิดตัวโทรทัศน์รุ่นใหม่{end}")
  tab = open_with("")
  tab.click("Lock every word")
  if is_template { tab.click("HTML template") }
  tab.paste("Email copy", "{hello}\n{mine}")
  tab.click(tick("Join โทร and ทัศน์"))
  paste_over(tab, "{hello}\n{start}เปิดตัวโทรทัศน์จอใหญ่{end}\n{mine}", clears)
  expect marked_lines(tab) == ["สวัสดี|ค่ะ", "เปิดตัว|โทร|ทัศน์|จอ|ใหญ่", "เปิดตัว|โทร~ทัศน์|รุ่น|ใหม่"]
}

test "two lines that begin alike don't trade boundaries when they trade places" {
  (first, second) = ("ขอให้ทุกคนตากลมริมแม่น้ำ", "ขอให้ทุกคนตากลมโตสดใส")
  tab = open_with(first)
  tab.click("Lock every word")
  tab.click("Looks right: ตากลม")
  press_in_copy(tab, "ctrl+end")
  tab.paste("Email copy", "\n{second}")
  tab.click(css("#prepared .paragraph:last-child [aria-label='Split ตา from ก']"))
  expect marked_lines(tab)[0].contains("ตา~ก|ลม|ริม") and marked_lines(tab)[1].contains("ตา|กลม|โต")
  paste_over(tab, "{second}\n{first}")
  expect marked_lines(tab)[0].contains("ตา|กลม|โต") and marked_lines(tab)[1].contains("ตา~ก|ลม|ริม")
}

test "a line that a paste leaves unchanged gets no boundary from an earlier removal" {
  tab = open_with("เปิดตัวโทรทัศน์รุ่นใหม่")
  tab.click(tick("Join โทร and ทัศน์"))
  paste_over(tab, "เปิดตัวโทรทัศน์รุ่นใหม่", clears: true)
  tab.press_in(tick("Split โทร from ทัศน์"), "delete")
  paste_over(tab, each("เปิดตัวโทรทัศน์รุ่นใหม่", "เปิดตัวโทรทัศน์รุ่นใหม่\nไปมา"), each(false, true))
  expect divided(tab).starts_with("เปิดตัว|โทร|ทัศน์|รุ่น|ใหม่")
}

test "a line that's cut and pasted takes its boundaries with it" {
  tab = open_with("")
  tab.paste("Email copy", "เปิดตัวโทรทัศน์รุ่นใหม่\nส่งฟรีทั่วประเทศ")
  tab.click(tick("Join โทร and ทัศน์"))
  tab.click(tick("Join ส่ง and ฟรี"))
  press_in_copy(tab, "ctrl+home shift+end shift+right ctrl+x ctrl+end enter")
  expect tab.value("Email copy") == "ส่งฟรีทั่วประเทศ\n"
  tab.press("ctrl+v")
  expect tab.value("Email copy") == "ส่งฟรีทั่วประเทศ\nเปิดตัวโทรทัศน์รุ่นใหม่\n"
  expect divided(tab) == "ส่งฟรี|ทั่ว|ประเทศ เปิดตัว|โทรทัศน์|รุ่น|ใหม่"
}

// Each of these takes out what's selected. The last pastes a line that's like it over it.
const removing_keys: List<Text> = ["ctrl+x", "delete", "backspace", "x", "enter", "ctrl+v"]

// The keys that go to a place, and how the copy ends after a paste there. The second selects a line
// that begins and ends like the removed one.
const landings: List<(Text, Text)> = [
  ("ctrl+end home", "ไปมา โทรทัศน์|ใหม่|โทร|มา|ใหม่"),
  ("ctrl+end shift+home", "ไปมา โทรทัศน์|ใหม่"),
  ("ctrl+end enter", "ไปมา โทร|มา|ใหม่ โทรทัศน์|ใหม่"),
]

test "however a line is removed, and wherever it's pasted, it gets its boundaries back" {
  set_time_limit(120s)
  tab = open_with("")
  tab.paste("Email copy", "โทรทัศน์ใหม่\nไปมา\nโทรมาใหม่")
  tab.click(tick("Join โทร and ทัศน์"))
  tab.click(tick("Join ไป and มา"))
  press_in_copy(tab, "ctrl+end shift+home ctrl+c")
  press_in_copy(tab, "ctrl+home shift+end {removing_keys[each(0..removing_keys.size)]}")

  for (keys, ending) in landings {
    press_in_copy(tab, keys)
    tab.paste("Email copy", "โทรทัศน์ใหม่")
    expect divided(tab).ends_with(ending)
    tab.press("ctrl+z")
  }
}

test "a line that's pasted over one like it gets its boundaries back, with the real clipboard" {
  tab = open_with("")
  tab.paste("Email copy", "โทรทัศน์ใหม่\nโทรมาใหม่")
  tab.click(tick("Join โทร and ทัศน์"))
  press_in_copy(tab, "ctrl+home shift+end ctrl+x ctrl+end shift+home ctrl+v")
  expect divided(tab) == "โทรทัศน์|ใหม่"
}

test "a line that's dragged to another place takes its boundaries with it" {
  tab = open_with("")
  tab.paste("Email copy", "โทรทัศน์ใหม่\nไปมา\n")
  tab.click(tick("Join โทร and ทัศน์"))
  press_in_copy(tab, "ctrl+home shift+end")
  tab.point_at("Email copy", 40.0, 22.0)
  tab.pointer_down()
  wait(300ms)
  for y in [50.0, 100.0, 120.0] { tab.point_at("Email copy", 60.0, y) }
  tab.pointer_up()
  expect becomes_true(2s, () => divided(tab) == "ไป|มา โทรทัศน์|ใหม่")
}

test "only the last removal that took a boundary is remembered, and only until a reload" {
  tab = open_with("")
  tab.paste("Email copy", "โทรทัศน์\nส่งฟรี\nไปมา")
  tab.click(tick("Join โทร and ทัศน์"))
  tab.click(tick("Join ส่ง and ฟรี"))
  press_in_copy(tab, "ctrl+home shift+end shift+right ctrl+x", times: 3)
  tab.paste("Email copy", "โทรทัศน์ ")
  tab.paste("Email copy", "ส่งฟรี")
  expect divided(tab) == "โทร|ทัศน์ ส่งฟรี"
  tab.reload()
  press_in_copy(tab, "ctrl+end space")
  tab.paste("Email copy", "ส่งฟรี")
  expect divided(tab) == "โทร|ทัศน์ ส่งฟรี ส่ง|ฟรี"
}

test "a paste over a boundary gets the old ones back before it becomes the last removal" {
  tab = open_with("")
  tab.paste("Email copy", "โทรทัศน์\nส่งฟรี")
  tab.click(tick("Join โทร and ทัศน์"))
  tab.click(tick("Join ส่ง and ฟรี"))
  press_in_copy(tab, "ctrl+home shift+end ctrl+x ctrl+end shift+home ctrl+v ctrl+home")
  tab.paste("Email copy", "ส่งฟรี")
  expect divided(tab) == "ส่งฟรี โทรทัศน์"
}

test "Redo repeats a paste with its boundaries, but typing the text again doesn't bring them back" {
  tab = open_with("ไปมา")
  tab.click(tick("Join ไป and มา"))
  tab.click("Clear")
  tab.type("Email copy", "ไปมา ")
  tab.paste("Email copy", "ไปมา")
  press_in_copy(tab, "ctrl+z")
  expect divided(tab) == "ไป|มา"
  tab.press("ctrl+y")
  expect divided(tab) == "ไป|มา ไปมา"
}

test "two tabs share the work, and neither can undo the other's" {
  first = open_with("ตากลม")
  second = open_tab("/")
  second.click(tick("Split ตา from ก"))
  wait(100ms)
  expect divided(first) == "ตา|กลม" and first.is_disabled("Undo")
  first.press_in("Email copy", "end")
  first.press("ๆ")
  wait(100ms)
  expect divided(second) == "ตา|กลมๆ" and second.is_disabled("Undo")
}

test "the page still works when the browser has no room to save" {
  tab = open_tab("/")
  tab.set_storage_full(true)
  tab.type("Email copy", "ตากลม")
  tab.click(tick("Split ตา from ก"))
  expect divided(tab) == "ตา|กลม"
}
