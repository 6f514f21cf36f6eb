import test_tabs { css, open_tab }
import ./page_helpers { copy_result, divided, open_with, tick }
import ./work

with test_tabs

test "the page opens on an example, with its name whole" {
  tab = open_tab("/")
  expect divided(tab).contains("ริม|แม่น้ำ|ที่|บ้านสวนกาแฟ|สาขา|ใหม่")
  expect tab.count(css("#prepared .name")) == 2
}

test "the README's example runs as it's shown" {
  tab = open_tab("/")
  for label in ["Clear", "Lock every word"] { tab.click(label) }
  tab.type("Email copy", "ส่งฟรีที่บ้านสวนกาแฟ ลด 200 บาท")
  expect copy_result(tab)
    == `ส่ง&#8203;ฟรี&#8203;ที่&#8203;<span style="white-space:nowrap;display:contents!important">`
      + `บ้า&#8288;น&#8288;ส&#8288;ว&#8288;น&#8288;กา&#8288;แฟ</span>`
      + ` ลด 200<span style="white-space:nowrap;display:contents!important"> </span>บาท`
}

test "typed copy is divided, with a tick of the right kind at each boundary" {
  tab = open_with("นั่งตากลมเย็น")
  expect divided(tab) == "นั่ง|ตาก|ลม|เย็น"
  expect tab.count(css("#prepared .tick.sure.break")) == 2
  expect tab.attribute(css("#prepared .tick.doubtful.break"), "aria-label") == "Join ตาก and ลม"
  expect tab.attribute(css("#prepared .tick.doubtful:not(.break)"), "aria-label")
    == "Split ตา from ก"
}

test "a click splits or joins, and a second click reverses it" {
  tab = open_with("นั่งตากลมเย็น")
  tab.click(tick("Split ตา from ก"))
  expect divided(tab) == "นั่ง|ตา|กลม|เย็น"
  tab.click(tick("Join กลม and เย็น"))
  expect divided(tab) == "นั่ง|ตา|กลมเย็น"
  tab.click(tick("Split กลม from เย็น"))
  expect divided(tab) == "นั่ง|ตา|กลม|เย็น"
  expect tab.count(css("#prepared .tick.by_hand")) == 2
}

test "a boundary set by hand survives typing before it, and a reload" {
  tab = open_with("นั่งตากลมเย็น")
  tab.click(tick("Split ตา from ก"))
  tab.press_in("Email copy", "ctrl+home")
  tab.press("ม")
  tab.press("า")
  expect divided(tab) == "มา|นั่ง|ตา|กลม|เย็น"
  tab.reload()
  expect divided(tab) == "มา|นั่ง|ตา|กลม|เย็น"
}

test "typing a phrase again in front of itself leaves the boundary in the old one" {
  tab = open_with("ดี ตากลม ")
  tab.click(tick("Split ตา from ก"))
  tab.press_in("Email copy", "ctrl+home")
  for _ in 0..2 { tab.press("right") }
  tab.paste("Email copy", "ตากลม ")
  expect divided(tab) == "ดี ตาก|ลม ตา|กลม"
}

test "the keys move between ticks, flip one and give it back to the dictionary" {
  tab = open_with("นั่งตากลมเย็น")
  tab.press_in(tick("Join นั่ง and ตาก"), "right")
  tab.press("enter")
  expect divided(tab) == "นั่ง|ตา|กลม|เย็น" and tab.is_focused(tick("Join ตา and กลม"))
  tab.press("delete")
  expect divided(tab) == "นั่ง|ตาก|ลม|เย็น" and tab.is_focused(tick("Split ตา from ก"))
  expect tab.count(css("#prepared [tabindex='0']")) == 1
}

test "when Delete takes a tick away, the focus goes on to the next" {
  tab = open_with("ส่วนลดพิเศษ")
  tab.click("Every gap")
  tab.click(tick("Split ส่วน from ลด"))
  tab.click("Every gap")
  tab.press_in(tick("Join ส่วน and ลด"), "delete")
  expect divided(tab) == "ส่วนลด|พิเศษ" and tab.is_focused(tick("Join ส่วนลด and พิเศษ"))
}

test "ticks in a later paragraph are reached and flipped in the right place" {
  tab = open_with("")
  tab.paste("Email copy", "ไปมา\n\nนั่งตากลม")
  tab.press_in(tick("Join ไป and มา"), "right")
  tab.press("space")
  expect divided(tab) == "ไป|มา นั่งตาก|ลม" and tab.is_focused(tick("Split นั่ง from ตาก"))
}

test "with no copy, the preview says what to do" {
  expect open_with("").is_visible("Type or paste some Thai, and its words will show here.")
}

test "each tip is on a control that can have the focus" {
  tab = open_tab("/")
  control = ":is(button, input, select, [tabindex])[data-tip]"
  expect tab.count(css(control)) > 0
  expect tab.texts(css("[data-tip]:not({control}, :has({control}))")) == []
}

test "the page fits a phone, even with the widest column and the result showing" {
  tab = open_tab("/")
  tab.resize(360, 740)
  tab.click("600")
  tab.click("Show it")
  expect not tab.overflows_horizontally(css("html"))
}

test "nothing goes wrong when someone clicks and types at random" {
  set_time_limit(120s)
  open_tab("/").run_random_steps(80)
}

test "a newsletter of ten thousand letters can be edited" {
  set_time_limit(120s)
  tab = open_with("")
  tab.paste("Email copy", work.example().draft.text.repeat(40))
  tab.press("ctrl+home")
  for _ in 0..5 {
    tab.press("ม")
    tab.press("า")
  }

  expect divided(tab).starts_with("มา|มา|มา|มา|มา|สวัสดี|ค่ะ")
  expect tab.count(css("#prepared .name")) == 80
}
