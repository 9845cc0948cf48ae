import test_tabs { css, open_tab }
import ./page_tests/helpers { open_file, open_part, save_file, statuses }
import ./samples
import ./text/parse { parse }

with test_tabs

test "the samples have no mistakes" {
  expect parse(each(samples.blank, samples.laendler, samples.barcarolle)).problems.is_empty()
}

test "a new part starts in the editor, and its review says that it's empty" {
  tab = open_tab("/")
  for step in ["Part", "New part"] { tab.click(step) }
  expect tab.is_visible("The staff appears here as you type.")
  for step in ["Marked part", "Review"] { tab.click(step) }
  expect tab.is_visible("There are no notes to review yet.")
}

test "work isn't replaced without asking, and comes back from its file" {
  tab = open_part("fis | f")
  for step in ["Bracket it", "Part", "New part", "Cancel"] { tab.click(step) }
  expect statuses(tab) == ["bracketed"]
  file = save_file(tab)
  for step in ["Part", "New part", "Replace"] { tab.click(step) }
  open_file(tab, file)
  expect statuses(tab) == ["bracketed"]
}

test "a file that isn't a review is refused" {
  tab = open_part("fis | f")
  open_file(tab, each("[1]", `{"source": "x"}`).bytes)
  expect tab.is_visible("That file isn't a saved review.") and statuses(tab) == ["open"]
}

test "every screen fits a phone" {
  tab = open_tab("/")
  tab.resize(360, 740)
  for step in ["Bracket it", "Notes", "Marked part"] {
    tab.click(step)
    expect not tab.overflows_horizontally(css("html"))
  }
}

test "random use never breaks the page" {
  set_time_limit(120s)
  open_tab("/").run_random_steps(100)
}
