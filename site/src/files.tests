// Saving a review to a file, and opening it again.
import test_tabs { BrowserTab, css }
import ./helpers { open_part, statuses }

with test_tabs

const field = "The part's notes"

fn save_and_start_anew(tab: BrowserTab) -> List<u8> {
  for step in ["Part", "Save this review to a file", "Part", "New part", "Replace"] {
    tab.click(step)
  }

  tab.downloads()[0].body
}

fn open_file(tab: BrowserTab, content: [u8]) {
  tab.add_file("kept.json", "application/json", content)
  for step in ["Part", "Open a saved review"] { tab.click(step) }
  tab.type("Choose a file", "kept.json")
}

test "text with a mistake comes back from the file, still unapplied" {
  source = "fis'1 | f' | e' | d' | fis' | f' | e' | d' |"
  tab = open_part("")
  tab.click("Notes")
  tab.type(field, source)
  for step in ["Apply and review", "Bracket it", "Only here", "Notes"] { tab.click(step) }
  tab.type(field, "{source} x")
  open_file(tab, save_and_start_anew(tab))
  expect tab.is_visible(field) and tab.value(field) == "{source} x"
  expect tab.has_text(css(".problems"), "Line 1: “x” isn't a note.")
  for step in ["Discard changes", "Discard"] { tab.click(step) }
  expect tab.value(field) == source
  tab.click("Review")
  expect statuses(tab) == ["bracketed", "open"]
}
