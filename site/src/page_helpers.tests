import test_tabs { BrowserTab, css, open_tab }
import ./helpers { noted_html, noted_plain }

// The page, with this copy in place of the example's.
pub fn open_with(text: Str) -> BrowserTab {
  tab = open_tab("/")
  tab.type("Email copy", text)
  tab
}

// The two sides of the switch above the copy.
pub table Kind | label: Str {
  text         | "Text"
  template     | "HTML template"
}

// The page with "Lock every word" off, and this copy pasted in. บ้านสวนกาแฟ is still protected.
pub fn open_unlocked(kind: Kind, text: Str) -> BrowserTab {
  tab = open_with("")
  tab.click(kind.label)
  tab.click("Lock every word")
  tab.paste("Email copy", text)
  tab
}

// The keys are parted by spaces, as in "ctrl+home shift+end ctrl+x".
pub fn press_in_copy(tab: BrowserTab, keys: Str, times: Int = 1) {
  tab.focus("Email copy")
  for _ in 0..times {
    for key in keys.words() { tab.press(key) }
  }
}

// Pastes over all of the copy, or else into the field once Clear has emptied it.
pub fn paste_over(tab: BrowserTab, text: Str, clears: Bool = false) {
  if clears { tab.click("Clear") } else { press_in_copy(tab, "ctrl+a") }
  tab.paste("Email copy", text)
}

// The preview's lines, with both kinds of mark.
pub fn marked_lines(tab: BrowserTab) -> List<Text> {
  tab.texts(css("#prepared .paragraph")).map(line => noted_plain(line))
}

// The preview's lines, with only their break points.
pub fn divided_lines(tab: BrowserTab) -> List<Text> {
  marked_lines(tab).map(line => line.replace("~", ""))
}

// All of the preview's text, with only its break points.
pub fn divided(tab: BrowserTab) -> Text {
  noted_plain(tab.texts(css("#prepared")).join("")).replace("~", "")
}

pub fn enter(tab: BrowserTab, field: Str, entry: Str) {
  tab.type(field, entry)
  tab.press("enter")
}

// The names, and then the words.
pub fn entries(tab: BrowserTab) -> List<Text> { tab.texts(css(".chip [lang]")) }

// A tick in the preview.
pub fn tick(label: Str) -> Text { css("#prepared [aria-label='{label}']") }

pub fn copy_result(tab: BrowserTab) -> Text {
  tab.click("Copy result")
  tab.copied() else panic("nothing was copied")
}

// What "Copy result" copies, in the notation of the format that's chosen.
pub fn result(tab: BrowserTab) -> Text {
  is_html = tab.attribute("HTML", "aria-pressed") == "true"
  if is_html { noted_html(copy_result(tab)) } else { noted_plain(copy_result(tab)) }
}
