// How the copy is read, previewed and written out. These are saved, but Undo leaves them alone.
import json { Json }
import storage

pub const narrowest = 120
pub const widest = 640

pub type Width = Int where narrowest <= it <= widest
pub type TextSize = Int where 14 <= it <= 32

pub table Format | label: Str {
  html           | "HTML"
  plain          | "Plain text"
}

pub Format is Json

pub data Settings {
  width: Width = 320,
  text_size: TextSize = 18,
  compares: Bool = true,
  shows_every_gap: Bool = false,
  format: Format = :html,
  locks_words: Bool = true,
  is_template: Bool = false,
}

pub Settings is Json

live saved = storage.slot("thai-line-breaks.settings", Settings {})

pub live now = @saved.value
pub live is_template = @now.is_template

// A template is only written as HTML. The format that was chosen is kept for Text.
pub live format = if @is_template { Format.html } else { @now.format }

pub fn set(changed: Settings) { @saved.set(changed) }

pub fn set_width(pixels: Int) {
  set(Settings { ..@now, width: pixels.clamp(narrowest, widest) })
}
