import test_tabs { BrowserTab, css, open_tab }
import ./page_helpers { divided, open_with, tick }

with test_tabs

fn column_width(tab: BrowserTab) -> F64 { tab.bounding_boxes(css(".sheet"))[0].width }

// Takes hold of the handle and moves it, without letting go.
fn pull_handle(tab: BrowserTab, distance: F64) {
  tab.point_at("Column width", 10.0, 40.0)
  tab.pointer_down()
  tab.point_at("Column width", 10.0 + distance, 40.0)
}

test "the column follows the handle, and keeps its width after a reload" {
  tab = open_tab("/")
  pull_handle(tab, -70.0)
  tab.pointer_up()
  expect tab.texts(css("output")) == ["250 px"] and column_width(tab) == 250.0
  tab.reload()
  expect column_width(tab) == 250.0
}

test "the column stops at its narrowest, and Escape takes a drag back" {
  tab = open_tab("/")
  pull_handle(tab, -300.0)
  expect column_width(tab) == 120.0
  tab.press("escape")
  tab.pointer_up()
  expect column_width(tab) == 320.0
}

test "the width can be set by a button or the keys, and the text's size by a list" {
  tab = open_with("ไปมา")
  tab.click("240")
  tab.press_in("Column width", "left")
  expect tab.texts(css("output")) == ["235 px"]
  tab.type("Text size", "20 px text")
  expect tab.bounding_box(css("#prepared")).height == 36.0
}

test "a word that the dictionary is sure of can be split once every gap shows" {
  tab = open_with("รับส่วนลด")
  expect not tab.is_visible(tick("Split ส่วน from ลด"))
  tab.click("Every gap")
  tab.click(tick("Split ส่วน from ลด"))
  expect divided(tab) == "รับ|ส่วน|ลด"
}
