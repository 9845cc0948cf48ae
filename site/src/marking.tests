import test_tabs { css }
import ./helpers { heading, open_part, sign_at }

with test_tabs

test "inconsistent choices are listed, and can be made to match" {
  tab = open_part("fis | f g a | fis | f g a | cis c'")
  for step in ["Add reminder", "Only here", "Bracket it", "Only here", "Leave it out"] {
    tab.click(step)
  }

  expect tab.is_visible("Every spot has a verdict. 1 passage is marked inconsistently.")
  tab.click("See the marked part")
  expect tab.texts(css(".clash h3")) == ["One passage, in bars 2 and 4"]
  expect tab.texts(css(".clash .tag")) == ["added", "bracketed"]
  expect tab.texts(css(".habits li"))
    == ["Lapsed sign: 1 added, 1 bracketed", "Octave clash: 1 left out"]
  tab.click("Match this: Bar 4, beat 1")
  expect tab.is_visible("No two parallel passages disagree.")
  expect [0, 1, 5, 9].map(note => sign_at(tab, ".sheet", note))
    == ["sharp", "(natural)", "(natural)", ""]
}

test "open spots are counted, and aren't called inconsistent" {
  tab = open_part("fis | f g a | fis | f g a")
  tab.click("Add reminder")
  tab.click("Marked part")
  expect tab.is_visible("1 spot is still open, and printed with no reminder.")
  expect tab.is_visible("No two parallel passages disagree.") and sign_at(tab, ".sheet", 5) == ""
  tab.click("Go on reviewing")
  expect heading(tab) == "Bar 4, beat 1: f"
}
