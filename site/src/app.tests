// The page as a whole. Each subject has its own file in page_tests/.
import test_tabs { css, open_tab }

with test_tabs

test "a new part starts in the editor, and its review says that it's empty" {
  tab = open_tab("/")
  for step in ["Part", "New part"] { tab.click(step) }
  expect tab.is_visible("The staff appears here as you type.")
  for step in ["Marked part", "Review"] { tab.click(step) }
  expect tab.is_visible("There are no notes to review yet.")
}

test "every screen fits a phone" {
  tab = open_tab("/")
  tab.resize(360, 740)
  for step in ["Bracket it", "Notes", "Marked part"] {
    tab.click(step)
    expect not tab.overflows_horizontally(css("html"))
  }
}

test "random use never breaks the page" {
  set_time_limit(120s)
  open_tab("/").run_random_steps(100)
}
