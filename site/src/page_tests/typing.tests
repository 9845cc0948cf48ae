// The editor itself: its errors, its guide and its caret.
import test_tabs { css, open_tab }
import ./helpers { field, open_part }

with test_tabs

test "the editor lists six errors, and counts the rest" {
  tab = open_tab("/")
  tab.click("Notes")
  tab.type(field, List.filled(8, "x").join("\n"))
  error = "“x” isn't a note. Write a name, its octave marks and then its length, as in fis'4."
  expect tab.texts(css(".problems li"))
    == List.filled_by(6, at => "Line {at + 1}: {error}") + ["And 2 more."]
  expect tab.is_disabled("Apply and review")
}

test "the guide to typing follows the names in the editor, even before they're applied" {
  tab = open_tab("/")
  tab.click("Notes")
  expect tab.texts(css("dt"))[..2] == ["c cis es fis b h", "key: Es-Dur"]
  tab.type(field, "names: english\nf#'1 | f' |")
  expect tab.texts(css("dt"))[..2] == ["c c# eb f# bb b", "key: Eb major"]
}

test "Edit note puts the caret after that note" {
  tab = open_part("title: Ländler\nfis | f g")
  tab.click("Edit note")
  tab.press("2")
  expect tab.value(field) == "title: Ländler\nfis | f2 g"
}

test "clicking a note in the preview puts the caret there, and rings the note" {
  tab = open_part("c d e")
  tab.click("Notes")
  tab.click(css(".preview [data-note='1']"))
  tab.press("8")
  expect tab.value(field) == "c d8 e"

  expect tab.attribute(css(".preview .cursor"), "data-around") == "1"
}
