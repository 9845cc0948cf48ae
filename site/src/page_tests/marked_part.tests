// The marked part, and what stands beside it.
import test_tabs { css, open_tab }
import ../staff/glyphs
import ./helpers { click_note, heading, open_part, sign_at }

with test_tabs

test "inconsistent choices are listed, and can be made to match" {
  tab = open_part("fis | f g a | fis | f g a | cis c'")
  for step in ["Add reminder", "Only here", "Bracket it", "Only here", "Leave it out"] {
    tab.click(step)
  }

  expect tab.is_visible(
    "Every spot has a verdict. 1 spot is marked differently in parallel passages."
  )
  tab.click("See the marked part")
  expect tab.texts(css(".clash h3")) == ["One spot, in bars 2 and 4"]
  expect tab.texts(css(".clash .tag")) == ["added", "bracketed"]
  expect tab.texts(css(".habits li"))
    == ["Lapsed sign: 1 added, 1 bracketed", "Octave clash: 1 left out"]
  tab.click("Match this: Bar 4, beat 1")
  expect tab.is_visible("No two parallel passages disagree.")
  expect [0, 1, 5, 9].map(note => sign_at(tab, ".sheet", note))
    == ["sharp", "(natural)", "(natural)", ""]
}

test "open spots are counted, and aren't called inconsistent" {
  tab = open_part("fis | f g a | fis | f g a")
  tab.click("Add reminder")
  tab.click("Marked part")
  expect tab.is_visible("1 spot is still open, and printed with no reminder.")
  expect tab.is_visible("No two parallel passages disagree.") and sign_at(tab, ".sheet", 5) == ""
  tab.click("Go on reviewing")
  expect heading(tab) == "Bar 4, beat 1: f"
}

test "a reminder on a safe note is inconsistent with a repeat that was never queued" {
  tab = open_part("key: F-Dur\nb c d | b c d")
  click_note(tab, 0)
  for step in ["Bracket it", "Only here", "Marked part"] { tab.click(step) }
  expect [0, 3].map(note => sign_at(tab, ".sheet", note)) == ["(flat)", ""]
  expect tab.texts(css(".clash .tag")) == ["bracketed", "left out"]
  choice = each(("Bar 1", "(flat)"), ("Bar 2", ""))
  tab.click("Match this: {choice.0}, beat 1")
  expect tab.is_visible("No two parallel passages disagree.")
  expect [0, 3].all(note => sign_at(tab, ".sheet", note) == choice.1)
}

test "the sample's marked part announces G major at the end of the line before bar 17" {
  tab = open_tab("/")
  expect tab.texts(css(".tally")) == ["0 of 15 decided"]
  tab.click("Marked part")
  tab.resize(360, 800)
  lines = List.filled_by(
    tab.count(css(".sheet .staff svg")),
    at => ".sheet .staff svg:nth-of-type({at + 1})",
  )
  next = lines.find_where(line => tab.texts(css("{line} .label-bar_number")).first() == "17")
    else panic("bar 17 doesn't begin a line")

  // Two naturals and a sharp follow the last bar line.
  signature = ".mark-bar_line + .mark-signature + .mark-signature + .mark-signature:last-of-type"
  expect tab.attribute(css("{lines[next - 1]} {signature}"), "d") == glyphs.sign(:sharp)

  // Bar 17's line has the clef and the sharp alone.
  expect tab.count(css("{lines[next]} .mark-signature")) == 1
  expect tab.attribute(css("{lines[next]} .mark-clef + .mark-signature"), "d")
    == glyphs.sign(:sharp)
}
