import test_tabs { BrowserTab, css, open_tab, wait }
import ./dictionary
import ./page_helpers { divided, enter, open_with, tick }

with test_tabs

fn column_width(tab: BrowserTab) -> F64 { tab.bounding_boxes(css(".sheet"))[0].width }

// Takes hold of the handle and moves it, without letting go.
fn pull_handle(tab: BrowserTab, distance: F64) {
  tab.point_at("Column width", 10.0, 40.0)
  tab.pointer_down()
  tab.point_at("Column width", 10.0 + distance, 40.0)
}

test "the column follows the handle, and keeps its width after a reload" {
  tab = open_tab("/")
  pull_handle(tab, -70.0)
  tab.pointer_up()
  expect tab.texts(css("output")) == ["250 px"] and column_width(tab) == 250.0
  tab.reload()
  expect column_width(tab) == 250.0
}

test "the column stops at its narrowest, and Escape takes a drag back" {
  tab = open_tab("/")
  pull_handle(tab, -300.0)
  expect column_width(tab) == 120.0
  tab.press("escape")
  tab.pointer_up()
  expect column_width(tab) == 320.0
}

test "the width can be set by a button or the keys, and the text's size by a list" {
  tab = open_with("ไปมา")
  tab.click("240")
  tab.press_in("Column width", "left")
  expect tab.texts(css("output")) == ["235 px"]
  tab.type("Text size", "20 px text")
  expect tab.bounding_box(css("#prepared")).height == 36.0
}

test "a word that the dictionary is sure of can be split once every gap shows" {
  tab = open_with("รับส่วนลด")
  expect not tab.is_visible(tick("Split ส่วน from ลด"))
  tab.click("Every gap")
  tab.click(tick("Split ส่วน from ลด"))
  expect divided(tab) == "รับ|ส่วน|ลด"
}

test "a switch's tip shows when the keyboard reaches it" {
  tab = open_with("ไปมา")
  tab.press_in("Text size", "shift+tab")
  wait(2s)
  expect tab.texts(css("[role=tooltip]"))
    == ["Adds ticks inside words, so that any word can be split"]
}

fn verdicts(tab: BrowserTab) -> List<Text> {
  wait(200ms)
  tab.texts(css("figcaption .status"))
}

// Only one of these fits on a line, with room for a part of the next.
test "a name that the browser would cut is shown cut as typed, and whole once prepared" {
  tab = open_with("ที่บ้านสวนกาแฟบ้านสวนกาแฟ")
  tab.click("240")
  expect verdicts(tab) == ["No word cut", "1 word cut"]
  expect tab.texts(css("#untouched .cut")) == ["บ้านสวนกาแฟ"]
  tab.click("600")
  expect verdicts(tab) == ["No word cut", "No word cut"]
  tab.click("Compare")
  expect verdicts(tab) == ["No word cut"]
}

test "a name with spaces is too wide in HTML, and is cut in plain text" {
  tab = open_with("The Riverside Garden Cafe")
  enter(tab, "Protected names", "The Riverside Garden Cafe")
  tab.click("180")
  expect verdicts(tab) == ["1 too wide", "1 word cut"]
  tab.click("Plain text")
  expect verdicts(tab) == ["1 word cut", "1 word cut"]
  expect tab.count(css("#prepared .cut")) == 1
}

fn make_narrowest(tab: BrowserTab) {
  pull_handle(tab, -300.0)
  tab.pointer_up()
}

// Whether the last word of the prepared column is on a later line than its first.
fn is_wrapped(tab: BrowserTab) -> Bool {
  boxes = tab.bounding_boxes(css("#prepared .run"))
  boxes[boxes.size - 1].y > boxes[0].y + 10.0
}

test "a pair that's too wide for its line is only parted in plain text, and is never a cut word" {
  tab = open_with(each("1,000,000 บาท", "ประสบการณ์ ๆ"))
  tab.type("Text size", "24 px text")
  make_narrowest(tab)
  expect not is_wrapped(tab) and verdicts(tab)[0].ends_with("too wide")
  expect tab.count(css("#prepared :is(.name, .cut)")) == 0
  tab.click("Plain text")
  expect is_wrapped(tab) and tab.count(css("#prepared :is(.name, .cut)")) == 0
}

test "a pair that's parted as typed isn't counted as a word that's cut" {
  tab = open_with("ราคา 1,290 บาท")
  make_narrowest(tab)
  expect tab.bounding_box(css("#untouched")).height > 40.0
  expect verdicts(tab) == ["No word cut", "No word cut"]
}

test "a name after a link with no path stays on one line" {
  tab = open_with("ดูที่www.shop.co.thได้เลยวันนี้ที่บ้านสวนกาแฟ")
  tab.click(each("HTML", "Plain text"))
  tab.click("320")
  for _ in 0..4 { tab.press_in("Column width", "left") }
  expect column_width(tab) == 300.0 and verdicts(tab) == ["No word cut", "1 word cut"]
  expect tab.texts(css("#untouched .cut")) == ["บ้านสวนกาแฟ"]
}

test "a name within a link's path is too wide in HTML, and is cut in plain text" {
  tab = open_with("www.shop.co.th/บ้านสวนกาแฟ")
  tab.click("240")
  expect verdicts(tab) == ["1 too wide", "1 word cut"]
  tab.click("Plain text")
  expect verdicts(tab) == ["1 word cut", "1 word cut"]
}

test "copy that runs on from a link's path is pointed out, and isn't said to be whole" {
  link = "www.shop.co.th/saleรับโปรโมชั่นพิเศษ"
  tab = open_with("ดูที่{link} นะคะ")
  tab.click("180")
  expect verdicts(tab) == ["Links not checked", "Links not checked"]
  expect tab.texts(css(".unchecked [lang]")) == [link]
  tab.type("Email copy", "ดูที่www.shop.co.th/sale รับโปรโมชั่นพิเศษ")
  expect verdicts(tab)[0] == "No word cut" and tab.count(css(".unchecked")) == 0
}

test "no word of the example is cut as the column narrows, though some are as it was typed" {
  set_time_limit(120s)
  tab = open_tab("/")
  tab.click(each("HTML", "Plain text"))
  tab.click("375")
  var was_ever_cut = false
  for _ in 0..23 {
    tab.press_in("Column width", "left")
    tab.press("left")
    found = verdicts(tab)
    expect found[0] == "No word cut"
    if found[1] != "No word cut" { was_ever_cut = true }
  }

  expect was_ever_cut
}

// At its narrowest, a line of this size holds only a few letters, so most words meet a line's end.
test "this browser cuts no word of the dictionary once it's locked" {
  set_time_limit(120s)
  tab = open_with("")
  tab.type("Text size", "32 px text")
  width = each(120.0, 320.0)
  if width == 120.0 { make_narrowest(tab) }
  tab.paste("Email copy", dictionary.built_in_words().join(""))
  wait(200ms)
  expect column_width(tab) == width
  expect tab.count(css("#prepared .cut")) == 0 and tab.count(css("#untouched .cut")) > 0
}
