// Helpers for the page tests.
import json
import test_tabs { BrowserTab, css, open_tab }
import ./rules/pitch { Accidental }
import ./staff/glyphs

// The sign that's drawn at a note, such as "sharp", "(natural)" or "".
pub fn sign_at(tab: BrowserTab, staff: Str, note: Int) -> Text {
  head = "{staff} [data-note='{note}']"
  expect tab.count(css(head)) == 1
  if tab.count(css("{head} .sign")) == 0 { return "" }
  outline = tab.attribute(css("{head} .sign"), "d")
  sign =
    Accidental.all.first_where(one => outline == glyphs.sign(one)) else panic("an unknown sign")
  if tab.count(css("{head} .bracket")) == 2 { "({sign.word})" } else { sign.word }
}

// Opens the page on a part that has no verdicts yet.
pub fn open_part(source: Str) -> BrowserTab {
  tab = open_tab("/")
  tab.store(:local, "work", json.fill(`{"source": ?}`, source))
  tab
}

// Likewise, but the part is typed into the editor and applied.
pub fn open_applied(source: Str) -> BrowserTab {
  tab = open_part("")
  tab.click("Notes")
  tab.type("The part's notes", source)
  tab.click("Apply and review")
  tab
}

pub fn in_three_four(notes: Str) -> BrowserTab { open_part("time: 3/4\n{notes}") }

pub fn open_file(tab: BrowserTab, content: [u8]) {
  tab.add_file("kept.json", "application/json", content)
  for step in ["Part", "Open a saved review"] { tab.click(step) }
  tab.type("Choose a file", "kept.json")
}

pub fn queue(tab: BrowserTab) -> List<Text> {
  topics = tab.texts(css(".queue small"))
  places = tab.texts(css(".queue .place"))
  List.filled_by(places.size, at => "{places[at]}: {topics[at]}")
}

pub fn heading(tab: BrowserTab) -> Text { tab.texts(css(".spot h2")).join("") }

pub fn statuses(tab: BrowserTab) -> List<Text> { tab.texts(css(".queue .tag")) }

pub fn click_note(tab: BrowserTab, note: Int) { tab.click(css(".overview [data-note='{note}']")) }
