// Which repeats are offered and listed, as the engraver sees them.
import json
import test_tabs { css }
import ../desk { Work }
import ../rules/review { Decision }
import ../rules/signs { Verdict }
import ./helpers {
  click_note, in_three_four, offered, open_part, open_reviewed, queued_bars, sign_at, statuses,
}

with test_tabs

test "a repeat is offered although the bars before it differ" {
  tab = open_part("fis'1 | f' | e' | d' | fis' | f' | e' | d' |")
  expect queued_bars(tab) == ["Bar 2", "Bar 6"]
  tab.click("Add reminder")
  expect offered(tab) == ["Bar 6"] and tab.is_checked("Bar 6")
  tab.click("Extend to 1 passage")
  expect [1, 5].map(note => sign_at(tab, ".overview", note)) == ["natural", "natural"]
}

test "repeats that differ just in an upbeat are listed if they're marked differently" {
  tab = in_three_four("d''4 cis'' d'' | c''2 r4 | d''4 cis'' d'' | c''2 g'4 |")
  expect queued_bars(tab) == ["Bar 2", "Bar 4"]
  for step in ["Bracket it", "Only here", "Leave it out", "Only here"] { tab.click(step) }
  expect tab.is_visible(
    "Every spot has a verdict. 1 spot is marked differently in parallel passages."
  )
  tab.click("Marked part")
  expect tab.texts(css(".clash h3")) == ["One spot, in bars 2 and 4"]
  expect tab.texts(css(".clash .tag")) == ["bracketed", "left out"]
}

test "a transposed approach is offered, whatever the note's length and whatever follows it" {
  tab = in_three_four("d''4 cis'' d'' | c''2. | g''4 fis'' g'' | f''4 e'' d'' |")
  tab.click("Add reminder")
  expect offered(tab) == ["Bar 4, transposed"]
}

test "a note that's approached and followed in another way isn't offered" {
  tab = in_three_four("d''4 cis'' d'' | c''2 r4 | a'4 cis'' e'' | c''2 g'4 |")
  expect queued_bars(tab) == ["Bar 2", "Bar 4"]
  tab.click("Add reminder")
  expect offered(tab).is_empty() and statuses(tab) == ["added", "open"]
}

// Bars 2 and 4 have the same approach, and bars 4 and 6 the same surroundings.
const chain =
  "d''4 cis'' d'' | c''2 r4 | d''4 cis'' d'' | c''4 h' a' | a'4 cis'' e'' | c''4 h' a' |"

test "spots that are parallel to a third are offered to each other, whichever is decided first" {
  (note, others) = each((3, "Bar 4, Bar 6"), (7, "Bar 2, Bar 6"), (13, "Bar 2, Bar 4"))
  tab = in_three_four(chain)
  click_note(tab, note)
  tab.click("Add reminder")
  expect offered(tab).join(", ") == others
  expect statuses(tab).count(status => status == "open") == 2
}

test "a saved part keeps its verdicts, and lists those that disagree anywhere in a set" {
  var decisions = List.filled(14, Decision.open)
  (decisions[3], decisions[13]) = (:settled(:add), :settled(:omit))
  tab = open_reviewed(chain, decisions)
  expect statuses(tab) == ["added", "open", "left out"]
  tab.click("Marked part")
  expect tab.texts(css(".clash .link")) == ["Bar 2, beat 1", "Bar 6, beat 1"]
  expect tab.stored(:local, "work") == json.encode(Work { source: chain, decisions })
}

test "a note that's held by a tie isn't offered to a struck one, or listed with it" {
  tab = in_three_four("e'4 g' fis'~ | fis' a' h' | d'4 e' gis' | g' b' c'' |")
  expect queued_bars(tab) == ["Bar 2", "Bar 4"]
  for verdict in ["Leave it out", "Add reminder"] {
    tab.click(verdict)
    expect offered(tab).is_empty()
  }

  expect statuses(tab) == ["left out", "added"]
  tab.click("Marked part")
  expect tab.is_visible("No two parallel passages disagree.")
}

test "two notes of one repeated bar are counted as two spots" {
  tab = in_three_four("cis''4 gis' a' | c''4 g' e' | cis''4 gis' a' | c''4 g' e' |")
  for verdict in ["Add reminder", "Add reminder", "Leave it out", "Leave it out"] {
    tab.click(verdict)
    tab.click("Only here")
  }

  expect tab.is_visible(
    "Every spot has a verdict. 2 spots are marked differently in parallel passages."
  )
  tab.click("Marked part")
  expect tab.texts(css(".clash h3")) == ["One spot, in bars 2 and 4", "One spot, in bars 2 and 4"]
  expect tab.texts(css(".clash .link"))
    == ["Bar 2, beat 1", "Bar 4, beat 1", "Bar 2, beat 2", "Bar 4, beat 2"]
}

const counts: List<Text> = [
  "",
  " 1 spot is marked differently in parallel passages.",
  " 2 spots are marked differently in parallel passages.",
  " 3 spots are marked differently in parallel passages.",
]

test "each set that differs is counted and listed once, however many bars and verdicts it has" {
  set_time_limit(120s)
  differing = each(0..=3)

  // A bar with three spots comes three times. The first few spots get another verdict each time.
  var decisions = List<Decision>()
  for verdict in Verdict.all {
    decisions.grow_by(3, :open)
    for spot in 0..3 {
      decisions.push(:settled(if spot < differing { verdict } else { :add }))
    }
  }

  tab = open_reviewed("fis gis ais | f g a | ".repeat(3), decisions)
  expect tab.is_visible("Every spot has a verdict.{counts[differing]}")
  tab.click("Marked part")
  expect tab.texts(css(".clash h3")) == List.filled(differing, "One spot, in bars 2, 4 and 6")
}
