// Parallel passages that are marked differently, and how they're listed.
import json
import test_tabs { css }
import ../rules/review { Decision }
import ../rules/signs { Verdict }
import ../work { Work }
import ./helpers {
  chain, click_note, heading, in_three_four, open_part, open_reviewed, queued_bars, sign_at,
  statuses,
}

with test_tabs

test "inconsistent choices are listed, and can be made to match" {
  tab = open_part("fis | f g a | fis | f g a | cis c'")
  for step in ["Add reminder", "Only here", "Bracket it", "Only here", "Leave it out"] {
    tab.click(step)
  }

  expect tab.is_visible(
    "Every spot has a verdict. 1 spot is marked differently in parallel passages."
  )
  tab.click("See the marked part")
  expect tab.texts(css(".inconsistency h3")) == ["One spot, in bars 2 and 4"]
  expect tab.texts(css(".inconsistency .tag")) == ["added", "bracketed"]
  expect tab.texts(css(".habits li"))
    == ["Lapsed sign: 1 added, 1 bracketed", "Octave clash: 1 left out"]
  tab.click("Match this: Bar 4, beat 1")
  expect tab.is_visible("No two parallel passages disagree.")
  expect [0, 1, 5, 9].map(note => sign_at(tab, ".sheet", note))
    == ["sharp", "(natural)", "(natural)", ""]
}

test "open spots are counted, and aren't called inconsistent" {
  tab = open_part("fis | f g a | fis | f g a")
  tab.click("Add reminder")
  tab.click("Marked part")
  expect tab.is_visible("1 spot is still open, and printed with no reminder.")
  expect tab.is_visible("No two parallel passages disagree.") and sign_at(tab, ".sheet", 5) == ""
  tab.click("Go on reviewing")
  expect heading(tab) == "Bar 4, beat 1: f"
}

test "a reminder on a safe note is inconsistent with a parallel one that was never queued" {
  tab = open_part("key: F-Dur\nb c d | b c d")
  click_note(tab, 0)
  for step in ["Bracket it", "Only here", "Marked part"] { tab.click(step) }
  expect [0, 3].map(note => sign_at(tab, ".sheet", note)) == ["(flat)", ""]
  expect tab.texts(css(".inconsistency .tag")) == ["bracketed", "left out"]
  choice = each(("Bar 1", "(flat)"), ("Bar 2", ""))
  tab.click("Match this: {choice.0}, beat 1")
  expect tab.is_visible("No two parallel passages disagree.")
  expect [0, 3].all(note => sign_at(tab, ".sheet", note) == choice.1)
}

test "passages that differ just in an upbeat are listed if they're marked differently" {
  tab = in_three_four("d''4 cis'' d'' | c''2 r4 | d''4 cis'' d'' | c''2 g'4 |")
  expect queued_bars(tab) == ["Bar 2", "Bar 4"]
  for step in ["Bracket it", "Only here", "Leave it out", "Only here"] { tab.click(step) }
  expect tab.is_visible(
    "Every spot has a verdict. 1 spot is marked differently in parallel passages."
  )
  tab.click("Marked part")
  expect tab.texts(css(".inconsistency h3")) == ["One spot, in bars 2 and 4"]
  expect tab.texts(css(".inconsistency .tag")) == ["bracketed", "left out"]
}

test "a saved part keeps its verdicts, and lists those that disagree anywhere in a set" {
  var decisions = List.filled(14, Decision.open)
  (decisions[3], decisions[13]) = (:settled(:add), :settled(:omit))
  tab = open_reviewed(chain, decisions)
  expect statuses(tab) == ["added", "open", "left out"]
  tab.click("Marked part")
  expect tab.texts(css(".inconsistency .link")) == ["Bar 2, beat 1", "Bar 6, beat 1"]
  expect tab.stored(:local, "work") == json.encode(Work { source: chain, decisions })
}

test "two notes of a bar that has a parallel are counted as two spots" {
  tab = in_three_four("cis''4 gis' a' | c''4 g' e' | cis''4 gis' a' | c''4 g' e' |")
  for verdict in ["Add reminder", "Add reminder", "Leave it out", "Leave it out"] {
    tab.click(verdict)
    tab.click("Only here")
  }

  expect tab.is_visible(
    "Every spot has a verdict. 2 spots are marked differently in parallel passages."
  )
  tab.click("Marked part")
  expect tab.texts(css(".inconsistency h3"))
    == ["One spot, in bars 2 and 4", "One spot, in bars 2 and 4"]
  expect tab.texts(css(".inconsistency .link"))
    == ["Bar 2, beat 1", "Bar 4, beat 1", "Bar 2, beat 2", "Bar 4, beat 2"]
}

const counts: List<Text> = [
  "",
  " 1 spot is marked differently in parallel passages.",
  " 2 spots are marked differently in parallel passages.",
  " 3 spots are marked differently in parallel passages.",
]

test "each set that differs is counted and listed once, however many bars and verdicts it has" {
  set_time_limit(120s)
  differing = each(0..=3)

  // A bar with three spots comes three times. The first few spots get another verdict each time.
  var decisions = List<Decision>()
  for verdict in Verdict.all {
    decisions.grow_by(3, :open)
    for spot in 0..3 {
      decisions.push(:settled(if spot < differing { verdict } else { :add }))
    }
  }

  tab = open_reviewed("fis gis ais | f g a | ".repeat(3), decisions)
  expect tab.is_visible("Every spot has a verdict.{counts[differing]}")
  tab.click("Marked part")
  expect tab.texts(css(".inconsistency h3"))
    == List.filled(differing, "One spot, in bars 2, 4 and 6")
}
