// Giving verdicts, with the mouse and the keyboard.
import test_tabs { css }
import ./helpers { click_note, heading, open_part, open_reviewed, sign_at, statuses }

with test_tabs

test "each verdict is drawn, moves on to the next spot, and outlasts a reload" {
  tab = open_part("fis gis ais | f g a")
  tab.click("Add reminder")
  expect heading(tab) == "Bar 2, beat 2: g" and tab.texts(css(".tally")) == ["1 of 3 decided"]
  tab.click("Bracket it")
  tab.click("Leave it out")
  tab.reload()
  expect statuses(tab) == ["added", "bracketed", "left out"]
  expect [3, 4, 5].map(note => sign_at(tab, ".overview", note)) == ["natural", "(natural)", ""]
  click_note(tab, 4)
  tab.click("Clear verdict")
  expect statuses(tab) == ["added", "open", "left out"] and sign_at(tab, ".excerpt", 4) == ""
}

test "a needed sign can't be left out or bracketed" {
  tab = open_part("fis | fis")
  click_note(tab, 1)
  expect tab.is_disabled("Leave it out") and tab.is_disabled("Bracket it")
  expect tab.has_text(css(".reasons"), "Without its sharp this note would be f,")
}

test "a saved verdict can't remove a needed sign either" {
  tab = open_reviewed("fis | f", [:settled(:omit), :settled(:add)])
  expect [0, 1].map(note => sign_at(tab, ".overview", note)) == ["sharp", "natural"]
}

test "a note that isn't risky can be given a reminder" {
  tab = open_part("key: F-Dur\nb c")
  click_note(tab, 0)
  tab.click("Bracket it")
  expect sign_at(tab, ".overview", 0) == "(flat)" and statuses(tab) == ["bracketed"]
}

test "keys give no verdict to a needed sign, behind the help, or on another screen" {
  tab = open_part("fis | f")
  for key in ["shift+k", "l", "shift+j", "?", "a", "escape"] { tab.press(key) }
  tab.click("Marked part")
  tab.press("a")
  expect tab.is_disabled("Undo")
    and [0, 1].map(note => sign_at(tab, ".sheet", note)) == ["sharp", ""]
}

test "listening decides nothing, and a double click decides just one spot" {
  tab = open_part("fis gis | f g")
  for step in ["Listen", "Hear it misread"] { tab.click(step) }
  tab.double_click("Add reminder")
  expect statuses(tab) == ["added", "open"]
}
