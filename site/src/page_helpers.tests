import test_tabs { BrowserTab, css, open_tab }

// The page, with this copy in place of the example's.
pub fn open_with(text: Str) -> BrowserTab {
  tab = open_tab("/")
  tab.type("Email copy", text)
  tab
}

// | stands for a break point, and + for a joiner.
pub fn visible(text: Str) -> Text { text.replace("\u{200B}", "|").replace("\u{2060}", "+") }

// The preview's text, with a | at each break point.
pub fn divided(tab: BrowserTab) -> Text {
  visible(tab.texts(css("#prepared")).join("")).replace("+", "")
}

pub fn enter(tab: BrowserTab, field: Str, entry: Str) {
  tab.type(field, entry)
  tab.press("enter")
}

// The names, and then the words.
pub fn entries(tab: BrowserTab) -> List<Text> { tab.texts(css(".chip [lang]")) }

// A tick in the preview.
pub fn tick(label: Str) -> Text { css("#prepared [aria-label='{label}']") }

pub fn copy_result(tab: BrowserTab) -> Text {
  tab.click("Copy result")
  tab.copied() else panic("nothing was copied")
}
