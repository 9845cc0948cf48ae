// What the page's tests share: ways to set the page up, and to read it back.
import json
import test_tabs { BrowserTab, css, open_tab }
import ../rules/pitch { Accidental }
import ../rules/review { Decision }
import ../staff/glyphs
import ../work { Work }

// The label of the editor's text field.
pub const field = "The part's notes"

// In 3/4, bars 2 and 4 have the same approach, and bars 4 and 6 the same surroundings.
pub const chain =
  "d''4 cis'' d'' | c''2 r4 | d''4 cis'' d'' | c''4 h' a' | a'4 cis'' e'' | c''4 h' a' |"

// Opens the page on this saved text, as some version of the page might have left it.
pub fn open_stored(work: Str) -> BrowserTab {
  tab = open_tab("/")
  tab.store(:local, "work", work)
  tab
}

// Opens the page on a part that has no verdicts yet.
pub fn open_part(source: Str) -> BrowserTab { open_stored(json.fill(`{"source": ?}`, source)) }

pub fn in_three_four(notes: Str) -> BrowserTab { open_part("time: 3/4\n{notes}") }

// Opens the page on a part with a decision for each note.
pub fn open_reviewed(source: Str, decisions: [Decision]) -> BrowserTab {
  open_stored(json.encode(Work { source, decisions }))
}

// Opens the page, types a part into the editor, and applies it.
pub fn open_applied(source: Str) -> BrowserTab {
  tab = open_part("")
  tab.click("Notes")
  tab.type(field, source)
  tab.click("Apply and review")
  tab
}

pub fn stored_work(tab: BrowserTab) -> Work {
  json.decode<Work>(tab.stored(:local, "work") else "")
}

// Returns what's in the file.
pub fn save_file(tab: BrowserTab) -> List<u8> {
  earlier = tab.downloads().size
  for step in ["Part", "Save this review to a file"] { tab.click(step) }
  tab.downloads()[earlier].body
}

pub fn open_file(tab: BrowserTab, content: [u8]) {
  tab.add_file("kept.json", "application/json", content)
  for step in ["Part", "Open a saved review"] { tab.click(step) }
  tab.type("Choose a file", "kept.json")
}

// Takes the tab's review to a fresh page in another browser, by way of a file.
pub fn open_elsewhere(tab: BrowserTab) -> BrowserTab {
  file = save_file(tab)
  other = open_tab("/", browser: "another")
  open_file(other, file)
  other
}

pub fn click_note(tab: BrowserTab, note: Int) { tab.click(css(".overview [data-note='{note}']")) }

// Each spot, such as "Bar 2, beat 1: Lapsed sign".
pub fn queue(tab: BrowserTab) -> List<Text> {
  topics = tab.texts(css(".queue small"))
  places = tab.texts(css(".queue .place"))
  List.filled_by(places.size, at => "{places[at]}: {topics[at]}")
}

pub fn queued_bars(tab: BrowserTab) -> List<Text> {
  tab.texts(css(".queue .place")).map(place => "{place.cut(',').0}")
}

pub fn statuses(tab: BrowserTab) -> List<Text> { tab.texts(css(".queue .tag")) }

pub fn heading(tab: BrowserTab) -> Text { tab.texts(css(".spot h2")).join("") }

// The note that the spot's staff shows in blue.
pub fn cause(tab: BrowserTab) -> Text? { tab.attribute(css(".excerpt .tint-cause"), "data-around") }

pub fn offered(tab: BrowserTab) -> List<Text> { tab.texts(css(".offer label")) }

// The sign that's drawn at a note, such as "sharp", "(natural)" or "".
pub fn sign_at(tab: BrowserTab, staff: Str, note: Int) -> Text {
  head = "{staff} [data-note='{note}']"
  expect tab.count(css(head)) == 1
  if tab.count(css("{head} .sign")) == 0 { return "" }
  outline = tab.attribute(css("{head} .sign"), "d")
  sign =
    Accidental.all.first_where(one => outline == glyphs.sign(one)) else panic("an unknown sign")
  if tab.count(css("{head} .bracket")) == 2 { "({sign.word})" } else { sign.word }
}
