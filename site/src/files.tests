// Saving a review to a file, and opening it again.
import test_tabs { BrowserTab, css, open_tab }
import ./helpers { open_file, open_part, statuses }

with test_tabs

const field = "The part's notes"

fn save_and_start_anew(tab: BrowserTab) -> List<u8> {
  for step in ["Part", "Save this review to a file", "Part", "New part", "Replace"] {
    tab.click(step)
  }

  tab.downloads()[0].body
}

test "text with a mistake comes back from the file, still unapplied" {
  source = "fis'1 | f' | e' | d' | fis' | f' | e' | d' |"
  tab = open_part("")
  tab.click("Notes")
  tab.type(field, source)
  for step in ["Apply and review", "Bracket it", "Only here", "Notes"] { tab.click(step) }
  tab.type(field, "{source} x")
  open_file(tab, save_and_start_anew(tab))
  expect tab.is_visible(field) and tab.value(field) == "{source} x"
  expect tab.has_text(css(".problems"), "Line 1: “x” isn't a note.")
  for step in ["Discard changes", "Discard"] { tab.click(step) }
  expect tab.value(field) == source
  tab.click("Review")
  expect statuses(tab) == ["bracketed", "open"]
}

const reviewed = "fis gis ais cis' dis' | f g a c' d'"

// This is also how a file was written before it could hold unapplied text.
const work = """
  \{
    "source": "{reviewed}",
    "decisions": [
      "open", "open", "open", "open", "open",
      \{"settled": "add"}, \{"settled": "bracket"}, \{"settled": "omit"}, \{"reopened": "add"}, "open"
    ]
  }
  """

const verdicts: List<Text> = ["added", "bracketed", "left out", "reopened", "open"]

// The editor may be unchanged, emptied, changed in no note, ready to apply, or full of mistakes.
const typed_texts: List<Text> = [
  reviewed,
  "",
  "{reviewed}\n",
  "fes ges | f g",
  "title: \"Größe\" \\ 𝄞\n\tFis null |\n\nkey: ~",
]

fn with_other_typing() -> BrowserTab {
  tab = open_tab("/", browser: "another")
  tab.click("Notes")
  tab.type(field, "c d y")
  tab
}

test "a file restores each verdict and whatever was in the editor, in place of other work" {
  set_time_limit(120s)
  typed = each(typed_texts)
  first = open_tab("/")
  first.store(:local, "work", work)
  first.click("Notes")
  first.type(field, typed)
  for step in ["Part", "Save this review to a file"] { first.click(step) }

  second = with_other_typing()
  open_file(second, first.downloads()[0].body)
  second.click("Replace")
  expect second.is_visible(field) == (typed != reviewed)
  if typed != reviewed { expect second.value(field) == typed }
  second.reload()
  expect statuses(second) == verdicts
  second.click("Notes")
  expect second.value(field) == typed
}

test "a file from before unapplied text was saved opens on its review, with no changes" {
  tab = with_other_typing()
  open_file(tab, work)
  tab.click("Replace")
  expect statuses(tab) == verdicts
  tab.click("Notes")
  expect tab.value(field) == reviewed and not tab.is_visible("Discard changes")
}

test "saving unapplied text brings no warning" {
  tab = with_other_typing()
  shown = tab.screen()
  for step in ["Part", "Save this review to a file"] { tab.click(step) }
  expect tab.downloads().size == 1 and tab.screen() == shown
}
