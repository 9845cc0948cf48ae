// A tab that's frozen, or in the back/forward cache, doesn't hear what other tabs save.
import test_tabs { BrowserTab }
import ./helpers { open_part, statuses }

with test_tabs

const newer_work =
  `{"source": "fis gis ais | f g a", "decisions": ["open", "open", "open", {"settled": "bracket"}]}`

test "a verdict in a tab that has missed a save doesn't erase that work" {
  tab = open_part("fis | f")
  tab.store(:local, "work", newer_work, is_heard: false)
  tab.click("Add reminder")
  expect statuses(tab) == ["bracketed", "open", "open"]
}
