// Saving a review to a file, and opening it again.
import test_tabs { BrowserTab, css, open_tab }
import ./helpers { field, open_applied, open_file, open_part, open_stored, save_file, statuses }

with test_tabs

test "text with a mistake comes back from the file, still unapplied" {
  source = "fis'1 | f' | e' | d' | fis' | f' | e' | d' |"
  tab = open_applied(source)
  for step in ["Bracket it", "Only here", "Notes"] { tab.click(step) }
  tab.type(field, "{source} x")
  file = save_file(tab)
  for step in ["Part", "New part", "Replace"] { tab.click(step) }
  open_file(tab, file)
  expect tab.is_visible(field) and tab.value(field) == "{source} x"
  expect tab.has_text(css(".problems"), "Line 1: “x” isn't a note.")
  for step in ["Discard changes", "Discard"] { tab.click(step) }
  expect tab.value(field) == source
  tab.click("Review")
  expect statuses(tab) == ["bracketed", "open"]
}

const reviewed = "fis gis ais cis' dis' | f g a c' d'"

// This is also how a file was written before it could hold unapplied text.
const work = """
  \{
    "source": "{reviewed}",
    "decisions": [
      "open", "open", "open", "open", "open",
      \{"settled": "add"}, \{"settled": "bracket"}, \{"settled": "omit"}, \{"reopened": "add"}, "open"
    ]
  }
  """

const verdicts: List<Text> = ["added", "bracketed", "left out", "reopened", "open"]

// The editor may be unchanged, emptied, changed in no note, ready to apply, or full of mistakes.
const typed_texts: List<Text> = [
  reviewed,
  "",
  "{reviewed}\n",
  "fes ges | f g",
  "title: \"Größe\" \\ 𝄞\n\tFis null |\n\nkey: ~",
]

fn with_other_typing() -> BrowserTab {
  tab = open_tab("/", browser: "another")
  tab.click("Notes")
  tab.type(field, "c d y")
  tab
}

test "a file restores each verdict and whatever was in the editor, in place of other work" {
  set_time_limit(120s)
  typed = each(typed_texts)
  first = open_stored(work)
  first.click("Notes")
  first.type(field, typed)
  file = save_file(first)

  second = with_other_typing()
  open_file(second, file)
  second.click("Replace")
  expect second.is_visible(field) == (typed != reviewed)
  if typed != reviewed { expect second.value(field) == typed }
  second.reload()
  expect statuses(second) == verdicts
  second.click("Notes")
  expect second.value(field) == typed
}

test "a file from before unapplied text was saved opens on its review, with no changes" {
  tab = with_other_typing()
  open_file(tab, work)
  tab.click("Replace")
  expect statuses(tab) == verdicts
  tab.click("Notes")
  expect tab.value(field) == reviewed and not tab.is_visible("Discard changes")
}

test "saving unapplied text brings no warning" {
  tab = with_other_typing()
  shown = tab.screen()
  _ = save_file(tab)
  expect tab.downloads().size == 1 and tab.screen() == shown
}

test "work isn't replaced without asking, and comes back from its file" {
  tab = open_part("fis | f")
  for step in ["Bracket it", "Part", "New part", "Cancel"] { tab.click(step) }
  expect statuses(tab) == ["bracketed"]
  file = save_file(tab)
  for step in ["Part", "New part", "Replace"] { tab.click(step) }
  open_file(tab, file)
  expect statuses(tab) == ["bracketed"]
}

test "a file that isn't a review is refused" {
  tab = open_part("fis | f")
  open_file(tab, each("[1]", `{"source": "x"}`).bytes)
  expect tab.is_visible("That file isn't a saved review.") and statuses(tab) == ["open"]
}
