import test_tabs { BrowserTab, css, open_tab }
import ./helpers { noted_html, noted_plain }

// The page, with this copy in place of the example's.
pub fn open_with(text: Str) -> BrowserTab {
  tab = open_tab("/")
  tab.type("Email copy", text)
  tab
}

// The preview's text, with a | at each break point.
pub fn divided(tab: BrowserTab) -> Text {
  noted_plain(tab.texts(css("#prepared")).join("")).replace("~", "")
}

pub fn enter(tab: BrowserTab, field: Str, entry: Str) {
  tab.type(field, entry)
  tab.press("enter")
}

// The names, and then the words.
pub fn entries(tab: BrowserTab) -> List<Text> { tab.texts(css(".chip [lang]")) }

// A tick in the preview.
pub fn tick(label: Str) -> Text { css("#prepared [aria-label='{label}']") }

pub fn copy_result(tab: BrowserTab) -> Text {
  tab.click("Copy result")
  tab.copied() else panic("nothing was copied")
}

// What "Copy result" copies, in the notation of the format that's chosen.
pub fn result(tab: BrowserTab) -> Text {
  is_html = tab.attribute("HTML", "aria-pressed") == "true"
  if is_html { noted_html(copy_result(tab)) } else { noted_plain(copy_result(tab)) }
}
