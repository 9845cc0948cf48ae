// Several tabs on one part. One that's frozen, or in the back/forward cache, doesn't hear what the
// others save.
import test_tabs { BrowserTab, open_tab }
import ../samples
import ./helpers { field, open_part, statuses }

with test_tabs

test "two tabs share their verdicts, and neither can undo the other's" {
  first = open_part("fis gis | f g")
  second = open_tab("/")
  first.click("Add reminder")
  second.click("Leave it out")
  expect statuses(first) == ["added", "left out"] and first.is_disabled("Undo")
}

const newer_work =
  `{"source": "fis gis ais | f g a", "decisions": ["open", "open", "open", {"settled": "bracket"}]}`

const newer_draft = `{"text": "c d e"}`
const warning = "Another tab had changed this part, so that wasn't done. Here it is as it stands."

test "a verdict in a tab that has missed a save doesn't erase that work" {
  tab = open_part("fis | f")
  tab.store(:local, "work", newer_work, is_heard: false)
  tab.click("Add reminder")
  expect statuses(tab) == ["bracketed", "open", "open"]
}

// Everything that saves the part or its verdicts, as the steps that lead up to it and the last one.
const saves: List<(List<Text>, Text)> = [
  (["Add reminder"], "Extend to 1 passage"),
  (["Add reminder"], "Clear verdict"),
  (["Add reminder"], "Undo"),
  (["Add reminder", "Undo"], "Redo"),
  (["Add reminder", "Only here", "Bracket it", "Marked part"], "Match this: Bar 2, beat 1"),
  (["Part", "New part"], "Replace"),
]

test "nor does anything else that saves, and the page says so" {
  set_time_limit(120s)
  (steps, last) = each(saves)
  tab = open_part("fis | f g a | fis | f g a")
  for step in steps { tab.click(step) }
  tab.store(:local, "work", newer_work, is_heard: false)
  tab.click(last)
  expect tab.stored(:local, "work") == newer_work and tab.is_visible(warning)
  tab.click("Review")
  expect statuses(tab) == ["bracketed", "open", "open"] and tab.is_disabled("Undo")
}

fn with_draft() -> BrowserTab {
  tab = open_part("fis | f")
  tab.click("Notes")
  tab.type(field, "fis | f g")
  tab
}

test "applying a draft doesn't erase work that the tab has missed" {
  tab = with_draft()
  tab.store(:local, "work", newer_work, is_heard: false)
  tab.click("Apply and review")
  expect tab.stored(:local, "work") == newer_work and tab.is_visible(warning)
  tab.click("Notes")
  expect tab.value(field) == "fis | f g"
}

type DraftStep = typing | applying | discarding

test "nothing in the editor erases a draft that the tab has missed" {
  set_time_limit(120s)
  tab = with_draft()
  tab.store(:local, "draft", newer_draft, is_heard: false)
  match each(DraftStep.all) {
    :typing => tab.press_in(field, "a")
    :applying => tab.click("Apply and review")
    :discarding => for step in ["Discard changes", "Discard"] { tab.click(step) }
  }

  expect tab.stored(:local, "draft") == newer_draft and tab.is_visible(warning)
  tab.click("Notes")
  expect tab.value(field) == "c d e"
}

test "nor does undoing or redoing a new part, which can be tried again" {
  set_time_limit(120s)
  (step, back) = each(("Undo", "Redo"), ("Redo", "Undo"))
  tab = with_draft()
  for label in ["Part", "New part", "Replace"] { tab.click(label) }
  if step == "Redo" { tab.click("Undo") }
  work = tab.stored(:local, "work")
  tab.store(:local, "draft", newer_draft, is_heard: false)
  tab.click(step)
  expect tab.stored(:local, "draft") == newer_draft and tab.is_visible(warning)
  expect tab.stored(:local, "work") == work and tab.is_disabled(back)

  tab.click(step)
  expect tab.value(field) == (if step == "Undo" { "fis | f g" } else { samples.blank })
  tab.click(back)
  expect tab.value(field) == "c d e"
}
