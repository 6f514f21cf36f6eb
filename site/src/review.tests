import test_tabs { BrowserTab, css, open_tab }
import ./helpers { noted_plain }
import ./page_helpers { divided, open_with, tick }

with test_tabs

fn phrases(tab: BrowserTab) -> List<Text> {
  tab.texts(css(".phrase")).map(text => noted_plain(text).replace("~", ""))
}

test "each of the example's doubts can be settled in its own way" {
  tab = open_tab("/")
  expect phrases(tab) == ["ตาก|ลม", "รับ|ทีรามิสุ|สูตร", "ครัว|ซองต์|อบ"]
  expect tab.texts(css("#review .badge")) == ["3"]

  tab.click("Looks right: ตากลม")
  tab.click("Protect ทีรามิสุ")
  tab.click(css(".phrase [aria-label='Join ครัว and ซองต์']"))
  expect phrases(tab) == ["ครัวซองต์|อบ"]
  tab.click("Add word ครัวซองต์")

  expect tab.is_visible("No doubtful boundaries.")
  expect divided(tab).contains("นั่ง|ตาก|ลม|ริม") and divided(tab).contains("สำหรับ|ครัวซองต์|อบ")
  expect tab.texts(css(".chip [lang]")) == ["บ้านสวนกาแฟ", "ทีรามิสุ", "ครัวซองต์"]
}

test "a double click on Looks right doesn't also pass the phrase that moves up" {
  tab = open_with("ตากลม มากว่า")
  tab.double_click("Looks right: ตากลม")
  expect phrases(tab) == ["มาก|ว่า"]
}

test "a double click on a tick doesn't also flip one in the phrase that moves up" {
  tab = open_with("ตากลม มากว่า")
  tab.double_click(css(".phrase [aria-label='Split ตา from ก']"))
  expect divided(tab) == "ตา|กลม มาก|ว่า" and phrases(tab) == ["มาก|ว่า"]
}

test "one gesture on any control of a phrase is one change" {
  set_time_limit(120s)
  (text, control) = each(
    ("ตากลม มากว่า", ".tick:not(.break)"),
    ("ตากลม มากว่า", ".tick.break"),
    ("ตากลม มากว่า", "[aria-label^='Looks right']"),
    ("ซูชิ ซูโม่", ".tick"),
    ("ซูชิ ซูโม่", "[aria-label^='Add word']"),
    ("ซูชิ ซูโม่", "[aria-label^='Protect']"),
  )
  tab = open_with(text)
  tab.reload()
  target = css(".doubt:first-child {control}")
  held_key: Str? = each(none, "enter", "space")
  if held_key is some(key) {
    tab.focus(target)
    tab.key_down(key)
    tab.key_repeat(key)
    tab.key_up(key)
  } else {
    tab.double_click(target)
  }

  tab.click("Undo")
  expect tab.is_disabled("Undo")
}

test "the boundaries set by hand are counted, and can be cleared" {
  tab = open_with("นั่งตากลม")
  tab.click(tick("Join นั่ง and ตาก"))
  tab.click(tick("Split นั่งตา from ก"))
  tab.click("Clear 2 set by hand")
  expect divided(tab) == "นั่ง|ตาก|ลม"
}

test "a long list is cut short, and says how many more there are" {
  tab = open_with("")
  tab.paste("Email copy", "ตากลม ".repeat(23))
  expect phrases(tab).size == 20 and tab.texts(css("#review .badge")) == ["23"]
  expect tab.is_visible("3 more will follow as these are settled.")
}
