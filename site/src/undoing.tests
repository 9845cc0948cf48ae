// What Undo and Redo do to the editor's text.
import test_tabs { BrowserTab, css, open_tab }
import ./helpers { open_file, open_part, statuses }
import ./samples

with test_tabs

const field = "The part's notes"
const own = "time: 3/4\ng'4 a' cis'' | c''4 h' a' |"

fn is_unapplied(tab: BrowserTab) -> Bool { tab.is_visible("Discard changes") }

test "undoing and redoing a new part brings back what was typed in each" {
  set_time_limit(120s)
  tab = open_part(own)
  for step in ["Add reminder", "Notes"] { tab.click(step) }
  tab.type(field, "{own} d''2. |")
  for step in ["Part", "New part", "Replace"] { tab.click(step) }
  tab.type(field, "{samples.blank}c'1 |")

  tab.click("Undo")
  expect tab.value(field) == "{own} d''2. |" and is_unapplied(tab)
  tab.click("Review")
  expect statuses(tab) == ["added"]

  tab.click("Redo")
  expect tab.is_visible("There are no notes to review yet.")
  tab.click("Notes")
  expect tab.value(field) == "{samples.blank}c'1 |" and is_unapplied(tab)
}

test "undoing an opened file takes its unapplied text away too" {
  tab = open_part(own)
  open_file(tab, `{"source": "fis | f", "unapplied": "fis | f g"}`)
  tab.click("Replace")
  expect tab.value(field) == "fis | f g" and is_unapplied(tab)
  tab.click("Undo")
  expect tab.value(field) == own and not is_unapplied(tab)
}

test "a sample that replaced only the editor's text can be undone" {
  set_time_limit(120s)
  tab = open_tab("/")
  tab.click("Notes")
  tab.type(field, "c'1 |")
  for step in ["Part", "Sample: Ländler", "Replace", "Undo", "Notes"] { tab.click(step) }
  expect tab.value(field) == "c'1 |" and is_unapplied(tab)
}
