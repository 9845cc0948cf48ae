// Applying or discarding an edit, and what that does to the verdicts.
import test_tabs { BrowserTab, css }
import ./helpers { field, heading, open_applied, open_part, queue, sign_at, statuses }

with test_tabs

fn with_three_verdicts() -> BrowserTab {
  tab = open_part("fis gis ais | f g a")
  for verdict in ["Add reminder", "Bracket it", "Leave it out"] { tab.click(verdict) }
  tab.click("Notes")
  tab
}

test "an edit says what it will reopen, and then reopens just that" {
  tab = with_three_verdicts()
  tab.type(field, "c | fis ges ais | f g a")
  expect tab.texts(css(".impact")) == ["This edit keeps 2 verdicts and reopens 1, in bar 3."]
  expect sign_at(tab, ".preview", 2) == "flat"
  tab.click("Apply and review")
  expect statuses(tab) == ["added", "reopened", "left out"] and heading(tab) == "Bar 3, beat 2: g"
  expect tab.has_text(css(".reasons"), "The reminder was bracketed")
  expect [4, 5].map(note => sign_at(tab, ".overview", note)) == ["natural", ""]
}

test "a new line and a corrected note leave each parallel passage with its own verdict" {
  line = "fis | f g a |\n"
  tab = open_part(line + line)
  for step in ["Add reminder", "Only here", "Bracket it", "Notes"] { tab.click(step) }
  tab.type(field, "c | d e d |\n{line}fis | f g h")
  expect tab.texts(css(".impact")) == ["This edit keeps 2 verdicts and reopens none."]
  tab.click("Apply and review")
  expect [5, 9].map(note => sign_at(tab, ".overview", note)) == ["natural", "(natural)"]
}

test "a sign that was left out is printed once an edit makes it needed" {
  tab = with_three_verdicts()
  tab.type(field, "fis gis ais | f g as a")
  expect tab.has_text(css(".impact"), "keeps 2 verdicts and reopens none. It drops 1,")
  tab.click("Apply and review")
  expect sign_at(tab, ".overview", 6) == "natural" and statuses(tab) == ["added", "bracketed"]
}

test "typing something and taking it back costs no verdict" {
  tab = with_three_verdicts()
  tab.type(field, "")
  tab.type(field, "fis gis ais |\nf g a % as before")
  tab.click("Apply and review")
  expect statuses(tab) == ["added", "bracketed", "left out"]
}

test "a draft with a mistake can't be applied, outlasts a reload, and can be discarded" {
  tab = with_three_verdicts()
  tab.type(field, "c |\nFis")
  expect tab.texts(css(".problems li"))
    == ["Line 2: “Fis” isn't a note. Write names in small letters."]
  expect tab.is_disabled("Apply and review")
  tab.reload()
  tab.click("Back to the notes")
  expect tab.value(field) == "c |\nFis"
  tab.click("Discard changes")
  tab.click("Discard")
  expect tab.value(field) == "fis gis ais | f g a"
}

test "undoing an edit brings back its notes and their verdicts" {
  tab = with_three_verdicts()
  tab.type(field, "c d e")
  tab.click("Apply and review")
  expect tab.is_visible("Nothing in this part looks risky.")
  tab.click("Undo")
  expect statuses(tab) == ["added", "bracketed", "left out"]
}

const theme = "g'4 a' cis'' | c''4 h' a' |"

test "an extended verdict stays when the passage that it came from is edited" {
  rest = "d'2. | g'2. |\n{theme}"
  tab = open_applied("time: 3/4\n{theme}\n{rest}")
  for step in ["Bracket it", "Extend to 1 passage", "Notes"] { tab.click(step) }
  tab.type(field, "time: 3/4\ng'4 a' d'' | c''4 h' a' |\n{rest}")
  expect tab.texts(css(".impact")) == ["This edit keeps 1 verdict and reopens 1, in bar 2."]
  tab.click("Apply and review")
  expect queue(tab) == ["Bar 2, beat 1: No risk found", "Bar 6, beat 1: Lapsed sign"]
  expect statuses(tab) == ["reopened", "bracketed"]
}

test "a passage that's moved loses its verdict, and Undo brings that back" {
  other = "d'2 e'4 | d'8 e' f' g' a' h' | e''2. | d''4 h'2 |"
  tab = open_applied("time: 3/4\n{theme}\n{other}")
  for step in ["Add reminder", "Notes"] { tab.click(step) }
  tab.type(field, "time: 3/4\n{other}\n{theme}")
  expect tab.has_text(css(".impact"), "This edit keeps 0 verdicts and reopens none. It drops 1,")
  tab.click("Apply and review")
  expect queue(tab) == ["Bar 6, beat 1: Lapsed sign"] and statuses(tab) == ["open"]
  tab.click("Undo")
  expect queue(tab) == ["Bar 2, beat 1: Lapsed sign"] and statuses(tab) == ["added"]
}
