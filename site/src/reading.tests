// Reads a drawn staff back, for the page tests.
import test_tabs { BrowserTab, css }
import ./rules/pitch { Accidental }
import ./staff/glyphs

// The sign that's drawn at a note, such as "sharp", "(natural)" or "".
pub fn sign_at(tab: BrowserTab, staff: Str, note: Int) -> Text {
  head = "{staff} [data-note='{note}']"
  expect tab.count(css(head)) == 1
  if tab.count(css("{head} .sign")) == 0 { return "" }
  outline = tab.attribute(css("{head} .sign"), "d")
  sign =
    Accidental.all.first_where(one => outline == glyphs.sign(one)) else panic("an unknown sign")
  if tab.count(css("{head} .bracket")) == 2 { "({sign.word})" } else { sign.word }
}
