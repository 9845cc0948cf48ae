import json
import test_tabs { BrowserTab, css, open_tab }
import ./helpers { field, heading, open_applied, open_part, queue, sign_at, statuses }

with test_tabs

fn with_three_verdicts() -> BrowserTab {
  tab = open_part("fis gis ais | f g a")
  for verdict in ["Add reminder", "Bracket it", "Leave it out"] { tab.click(verdict) }
  tab.click("Notes")
  tab
}

test "an edit says what it will reopen, and then reopens just that" {
  tab = with_three_verdicts()
  tab.type(field, "c | fis ges ais | f g a")
  expect tab.texts(css(".impact")) == ["This edit keeps 2 verdicts and reopens 1, in bar 3."]
  expect sign_at(tab, ".preview", 2) == "flat"
  tab.click("Apply and review")
  expect statuses(tab) == ["added", "reopened", "left out"] and heading(tab) == "Bar 3, beat 2: g"
  expect tab.has_text(css(".reasons"), "The reminder was bracketed")
  expect [4, 5].map(note => sign_at(tab, ".overview", note)) == ["natural", ""]
}

test "a new line and a corrected note leave each repeat with its own verdict" {
  line = "fis | f g a |\n"
  tab = open_part(line + line)
  for step in ["Add reminder", "Only here", "Bracket it", "Notes"] { tab.click(step) }
  tab.type(field, "c | d e d |\n{line}fis | f g h")
  expect tab.texts(css(".impact")) == ["This edit keeps 2 verdicts and reopens none."]
  tab.click("Apply and review")
  expect [5, 9].map(note => sign_at(tab, ".overview", note)) == ["natural", "(natural)"]
}

test "a sign that was left out is printed once an edit makes it needed" {
  tab = with_three_verdicts()
  tab.type(field, "fis gis ais | f g as a")
  expect tab.has_text(css(".impact"), "keeps 2 verdicts and reopens none. It drops 1,")
  tab.click("Apply and review")
  expect sign_at(tab, ".overview", 6) == "natural" and statuses(tab) == ["added", "bracketed"]
}

test "typing something and taking it back costs no verdict" {
  tab = with_three_verdicts()
  tab.type(field, "")
  tab.type(field, "fis gis ais |\nf g a % as before")
  tab.click("Apply and review")
  expect statuses(tab) == ["added", "bracketed", "left out"]
}

test "a draft with a mistake can't be applied, outlasts a reload, and can be discarded" {
  tab = with_three_verdicts()
  tab.type(field, "c |\nFis")
  expect tab.texts(css(".problems li"))
    == ["Line 2: “Fis” isn't a note. Write names in small letters."]
  expect tab.is_disabled("Apply and review")
  tab.reload()
  tab.click("Back to the notes")
  expect tab.value(field) == "c |\nFis"
  tab.click("Discard changes")
  tab.click("Discard")
  expect tab.value(field) == "fis gis ais | f g a"
}

test "Edit note puts the caret after that note" {
  tab = open_part("title: Ländler\nfis | f g")
  tab.click("Edit note")
  tab.press("2")
  expect tab.value(field) == "title: Ländler\nfis | f2 g"
}

test "undoing an edit brings back its notes and their verdicts" {
  tab = with_three_verdicts()
  tab.type(field, "c d e")
  tab.click("Apply and review")
  expect tab.is_visible("Nothing in this part looks risky.")
  tab.click("Undo")
  expect statuses(tab) == ["added", "bracketed", "left out"]
}

test "clicking a note in the preview puts the caret there, and rings the note" {
  tab = open_part("c d e")
  tab.click("Notes")
  tab.click(css(".preview [data-note='1']"))
  tab.press("8")
  expect tab.value(field) == "c d8 e"

  expect tab.attribute(css(".preview .cursor"), "data-around") == "1"
}

const storage_size = 5 * 1024 * 1024
const long_draft = "fis | f g % {"Trio ".repeat(4000)}"

// The storage then has room for a small change, but not for a second copy of the draft.
fn with_storage_nearly_full() -> BrowserTab {
  tab = open_part("fis | f")
  tab.store(:local, "draft", json.fill(`{"text": ?}`, long_draft))
  tab.store(:local, "filler", "x".repeat(storage_size - long_draft.size * 3 / 2))
  tab.click("Notes")
  tab
}

type Afterward = nothing | typed_and_deleted | typed_and_discarded

test "a saved draft outlasts a reload, even if there was no room to save it as the part" {
  set_time_limit(120s)
  tab = with_storage_nearly_full()
  tab.click("Apply and review")
  expect tab.is_visible("Your changes couldn't be saved on this device.")

  // These are all the ways in which a draft comes to equal the part, and is cleared.
  tab.click("Notes")
  match each(Afterward.all) {
    :nothing => {}
    :typed_and_deleted => for key in ["x", "backspace"] { tab.press_in(field, key) }
    :typed_and_discarded => {
      tab.press_in(field, "x")
      for step in ["Discard changes", "Discard"] { tab.click(step) }
    }
  }

  tab.reload()
  tab.click("Notes")
  expect tab.value(field) == long_draft
}

test "work goes on in the tab while nothing can be saved" {
  tab = open_part("fis | f")
  tab.set_storage_full(true)
  tab.click("Notes")
  tab.type(field, "fis gis | f g")
  for step in ["Apply and review", "Add reminder", "Bracket it", "Undo"] { tab.click(step) }
  expect statuses(tab) == ["added", "open"]
}

test "the editor lists six errors, and counts the rest" {
  tab = open_tab("/")
  tab.click("Notes")
  tab.type(field, List.filled(8, "x").join("\n"))
  error = "“x” isn't a note. Write a name, its octave marks and then its length, as in fis'4."
  expect tab.texts(css(".problems li"))
    == List.filled_by(6, at => "Line {at + 1}: {error}") + ["And 2 more."]
  expect tab.is_disabled("Apply and review")
}

test "the guide to typing follows the names in the editor, even before they're applied" {
  tab = open_tab("/")
  tab.click("Notes")
  expect tab.texts(css("dt"))[..2] == ["c cis es fis b h", "key: Es-Dur"]
  tab.type(field, "names: english\nf#'1 | f' |")
  expect tab.texts(css("dt"))[..2] == ["c c# eb f# bb b", "key: Eb major"]
}

const theme = "g'4 a' cis'' | c''4 h' a' |"

test "an extended verdict stays when the passage that it came from is edited" {
  rest = "d'2. | g'2. |\n{theme}"
  tab = open_applied("time: 3/4\n{theme}\n{rest}")
  for step in ["Bracket it", "Extend to 1 passage", "Notes"] { tab.click(step) }
  tab.type(field, "time: 3/4\ng'4 a' d'' | c''4 h' a' |\n{rest}")
  expect tab.texts(css(".impact")) == ["This edit keeps 1 verdict and reopens 1, in bar 2."]
  tab.click("Apply and review")
  expect queue(tab) == ["Bar 2, beat 1: No risk found", "Bar 6, beat 1: Lapsed sign"]
  expect statuses(tab) == ["reopened", "bracketed"]
}

test "a passage that's moved loses its verdict, and Undo brings that back" {
  other = "d'2 e'4 | d'8 e' f' g' a' h' | e''2. | d''4 h'2 |"
  tab = open_applied("time: 3/4\n{theme}\n{other}")
  for step in ["Add reminder", "Notes"] { tab.click(step) }
  tab.type(field, "time: 3/4\n{other}\n{theme}")
  expect tab.has_text(css(".impact"), "This edit keeps 0 verdicts and reopens none. It drops 1,")
  tab.click("Apply and review")
  expect queue(tab) == ["Bar 6, beat 1: Lapsed sign"] and statuses(tab) == ["open"]
  tab.click("Undo")
  expect queue(tab) == ["Bar 2, beat 1: Lapsed sign"] and statuses(tab) == ["added"]
}
