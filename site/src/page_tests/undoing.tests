// What Undo and Redo do to the editor's text.
import json
import random
import test_tabs { BrowserTab, css, open_tab }
import ../samples
import ../text/review_file { ReviewFile }
import ../work { Work }
import ./helpers { field, open_file, open_part, statuses, stored_work }

with test_tabs

const own = "time: 3/4\ng'4 a' cis'' | c''4 h' a' |"

fn is_unapplied(tab: BrowserTab) -> Bool { tab.is_visible("Discard changes") }

test "undoing and redoing a new part brings back what was typed in each" {
  set_time_limit(120s)
  tab = open_part(own)
  for step in ["Add reminder", "Notes"] { tab.click(step) }
  tab.type(field, "{own} d''2. |")
  for step in ["Part", "New part", "Replace"] { tab.click(step) }
  tab.type(field, "{samples.blank}c'1 |")

  tab.click("Undo")
  expect tab.value(field) == "{own} d''2. |" and is_unapplied(tab)
  tab.click("Review")
  expect statuses(tab) == ["added"]

  tab.click("Redo")
  expect tab.is_visible("There are no notes to review yet.")
  tab.click("Notes")
  expect tab.value(field) == "{samples.blank}c'1 |" and is_unapplied(tab)
}

test "undoing an opened file takes its unapplied text away too" {
  tab = open_part(own)
  open_file(tab, `{"source": "fis | f", "unapplied": "fis | f g"}`)
  tab.click("Replace")
  expect tab.value(field) == "fis | f g" and is_unapplied(tab)
  tab.click("Undo")
  expect tab.value(field) == own and not is_unapplied(tab)
}

test "a sample that replaced only the editor's text can be undone" {
  set_time_limit(120s)
  tab = open_tab("/")
  tab.click("Notes")
  tab.type(field, "c'1 |")
  for step in ["Part", "Sample: Ländler", "Replace", "Undo", "Notes"] { tab.click(step) }
  expect tab.value(field) == "c'1 |" and is_unapplied(tab)
}

type Step = typing | applying | deciding | new_part | opening | opening_typed | undo | redo

const likely_steps: List<Step> = Step.all + [:typing, :typing, :undo, :undo, :undo, :redo, :redo]

// What a step left behind. Only one that replaced the part leaves the editor's text.
type Left { work: Work, text: Text? }

test "in any session, just the steps that replace the part take the editor's text along" {
  set_time_limit(240s)
  var rng = random.new(each(0..4))
  tab = open_part(own)
  tab.click("Notes")
  var unapplied: Text? = none, past = List<Left>(), future = List<Left>()
  for count in 0..30 {
    work = stored_work(tab)
    text: Text = unapplied else work.source
    step = likely_steps[rng.below(likely_steps.size)]
    (fresh, other) = ("fis | f % {count}", "gis | g % {count}")
    match step {
      :typing => {
        tab.type(field, fresh)
        unapplied = fresh
      }
      :applying | :deciding => {
        if step == :applying {
          if unapplied.take() is none { continue }
          tab.click("Apply and review")
        } else {
          tab.click("Review")
          tab.press(["a", "b", "l"][count % 3])
        }

        if stored_work(tab) != work { (past, future) = (past + [Left { work, text: none }], []) }
      }
      :new_part | :opening | :opening_typed => {
        unapplied = if step == :opening_typed { other } else { none }
        if step == :new_part {
          for label in ["Part", "New part"] { tab.click(label) }
        } else {
          open_file(tab, json.encode(ReviewFile { source: fresh, unapplied }))
        }

        if tab.is_visible("Replace") { tab.click("Replace") }
        if stored_work(tab) != work or text != work.source {
          (past, future) = (past + [Left { work, text }], [])
        }
      }
      :undo | :redo => {
        left = (if step == :undo { past.pop() } else { future.pop() }) else continue
        here = Left { work, text: if left.text is none { none } else { some(text) } }
        if step == :undo { future.push(here) } else { past.push(here) }
        tab.click(if step == :undo { "Undo" } else { "Redo" })
        expect stored_work(tab) == left.work
        if left.text is some(typed) {
          unapplied = if typed == left.work.source { none } else { some(typed) }
        }
      }
    }

    if not tab.is_visible(field) { tab.click("Notes") }
    expect tab.value(field) == (unapplied else stored_work(tab).source)
    expect tab.is_disabled("Undo") == past.is_empty()
    expect tab.is_disabled("Redo") == future.is_empty()
  }
}
