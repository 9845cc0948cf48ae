// Which passages a verdict is offered to, and extending it to them.
import test_tabs
import ./helpers {
  chain, click_note, heading, in_three_four, offered, open_part, queued_bars, sign_at, statuses,
}

with test_tabs

test "a parallel passage is offered although the bars before it differ" {
  tab = open_part("fis'1 | f' | e' | d' | fis' | f' | e' | d' |")
  expect queued_bars(tab) == ["Bar 2", "Bar 6"]
  tab.click("Add reminder")
  expect offered(tab) == ["Bar 6"] and tab.is_checked("Bar 6")
  tab.click("Extend to 1 passage")
  expect [1, 5].map(note => sign_at(tab, ".overview", note)) == ["natural", "natural"]
}

test "a transposed approach is offered, whatever the note's length and whatever follows it" {
  tab = in_three_four("d''4 cis'' d'' | c''2. | g''4 fis'' g'' | f''4 e'' d'' |")
  tab.click("Add reminder")
  expect offered(tab) == ["Bar 4, transposed"]
}

test "a note that's approached and followed in another way isn't offered" {
  tab = in_three_four("d''4 cis'' d'' | c''2 r4 | a'4 cis'' e'' | c''2 g'4 |")
  expect queued_bars(tab) == ["Bar 2", "Bar 4"]
  tab.click("Add reminder")
  expect offered(tab).is_empty() and statuses(tab) == ["added", "open"]
}

test "spots that are parallel to a third are offered to each other, whichever is decided first" {
  (note, others) = each((3, "Bar 4, Bar 6"), (7, "Bar 2, Bar 6"), (13, "Bar 2, Bar 4"))
  tab = in_three_four(chain)
  click_note(tab, note)
  tab.click("Add reminder")
  expect offered(tab).join(", ") == others
  expect statuses(tab).count(status => status == "open") == 2
}

test "a note that's held by a tie isn't offered to a struck one, or listed with it" {
  tab = in_three_four("e'4 g' fis'~ | fis' a' h' | d'4 e' gis' | g' b' c'' |")
  expect queued_bars(tab) == ["Bar 2", "Bar 4"]
  for verdict in ["Leave it out", "Add reminder"] {
    tab.click(verdict)
    expect offered(tab).is_empty()
  }

  expect statuses(tab) == ["left out", "added"]
  tab.click("Marked part")
  expect tab.is_visible("No two parallel passages disagree.")
}

const three_times = "fis | f g a | fis | f g a | cis | c d e"

test "a verdict is offered to the parallel passages, and goes only to those that are ticked" {
  tab = open_part(three_times)
  expect tab.is_visible("There are parallel passages in bars 4 and 6.")
  tab.click("Bracket it")
  expect statuses(tab) == ["bracketed", "open", "open"] and tab.is_checked("Bar 6, transposed")
  tab.click("Bar 4")
  tab.click("Extend to 1 passage")
  expect statuses(tab) == ["bracketed", "open", "bracketed"] and heading(tab) == "Bar 4, beat 1: f"
  expect sign_at(tab, ".overview", 9) == "(natural)"
}

test "a parallel passage that has another verdict keeps it unless it's ticked" {
  tab = open_part(three_times)
  tab.click("Add reminder")
  tab.click("Only here")
  tab.click("Leave it out")
  tab.click("Extend to 1 passage")
  expect statuses(tab) == ["added", "left out", "left out"] and not tab.is_visible("Only here")
  click_note(tab, 5)
  expect tab.is_disabled("Extend to 0 passages")
  tab.click("Bar 2")
  tab.click("Extend to 1 passage")
  expect statuses(tab) == ["left out", "left out", "left out"]
}

test "a review can be done from the keyboard, and an extension is undone in one step" {
  tab = open_part(three_times)
  for key in ["j", "j", "j", "k", "b", "e"] { tab.press(key) }
  expect statuses(tab) == ["bracketed", "bracketed", "bracketed"]
  tab.press("ctrl+z")
  expect statuses(tab) == ["open", "bracketed", "open"] and heading(tab) == "Bar 4, beat 1: f"
  tab.click("Redo")
  expect statuses(tab) == ["bracketed", "bracketed", "bracketed"]
}

test "the N key moves on without extending, and closes the offers even if no spot is open" {
  tab = open_part("fis | f g a | fis | f g a")
  for key in ["a", "n"] { tab.press(key) }
  expect statuses(tab) == ["added", "open"] and heading(tab) == "Bar 4, beat 1: f"
  tab.press("b")
  expect offered(tab) == ["Bar 2"]
  tab.press("n")
  expect offered(tab).is_empty() and heading(tab) == "Bar 4, beat 1: f"
}
