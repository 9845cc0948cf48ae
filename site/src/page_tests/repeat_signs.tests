// Parts with repeat signs and endings, as the engraver sees them.
import test_tabs { BrowserTab, css }
import ./helpers {
  cause, click_note, field, heading, in_three_four, offered, open_elsewhere, queue, sign_at,
  statuses,
}

with test_tabs

fn bar_numbers(tab: BrowserTab, staff: Str) -> Text {
  tab.texts(css("{staff} .label-bar_number")).join(" ")
}

test "a sign at the end of a section puts its first bar at risk, with or without the |:" {
  opening = each("|: ", "")
  tab = in_three_four("{opening}c''4 h' a' | g'4 h' d'' | e''4 d'' cis'' :| d''2. |")
  expect queue(tab) == ["Bar 1, beat 1: Lapsed sign after a jump"]
  expect tab.has_text(css(".reasons"), "only through the jump from bar 3.")
  expect bar_numbers(tab, ".excerpt") == "3 1" and cause(tab) == "8"
  for step in ["Listen", "Hear it misread", "Add reminder"] { tab.click(step) }
  expect tab.count(css(".offer")) == 0
  tab.click("Marked part")
  expect bar_numbers(tab, ".sheet") == "1 2 3 4" and tab.count(css(".sheet .mark-repeat_end")) == 1
  expect tab.count(css(".sheet .mark-repeat_start")) == (if opening.is_empty() { 0 } else { 1 })
}

const two_endings = "|: e''4 d'' cis'' | [1 c''4 h' gis' :| [2 c''2 g'4 |"

test "both endings follow the bar before the first, and are offered to each other" {
  tab = in_three_four(two_endings)
  expect queue(tab) == ["Bar 2, beat 1: Lapsed sign", "Bar 3, beat 1: Lapsed sign after a jump"]
  expect cause(tab) == "2"
  tab.click("Bracket it")
  expect offered(tab) == ["Bar 3"] and tab.is_checked("Bar 3")
  tab.click("Extend to 1 passage")
  click_note(tab, 6)
  expect bar_numbers(tab, ".excerpt") == "1 3" and cause(tab) == "2"
  expect tab.texts(css(".excerpt .label-ending")) == ["2."]
  tab.click("Marked part")
  expect tab.texts(css(".sheet .label-ending")) == ["1.", "2."]
  expect [3, 6, 7].map(note => sign_at(tab, ".sheet", note)) == ["(natural)", "(natural)", ""]
}

test "both downloads have the repeat and its endings, and a saved file brings it all back" {
  set_time_limit(120s)
  tab = in_three_four(two_endings)
  for step in ["Bracket it", "Extend to 1 passage", "Marked part", "LilyPond", "MusicXML"] {
    tab.click(step)
  }

  (lilypond, xml) = (tab.downloads()[0].text(), tab.downloads()[1].text())
  expect lilypond.lines().filter(line => line.ends_with("|")).map(line => "{line.trim()}")
    == ["e''4 d''4 cis''!4 |", "c''?4 h'4 gis'!4 |", "c''?2 g'4 |"]
  expect lilypond.contains(`\repeat volta 2`) and lilypond.contains(`\alternative`)
  pieces = ["<measure ", "<repeat ", `type="start">`, `<accidental parentheses="yes">natural<`]
  expect pieces.map(piece => xml.lines().count(line => line.contains(piece))) == [3, 2, 2, 2]

  other = open_elsewhere(tab)
  expect statuses(other) == ["bracketed", "bracketed"]
  expect other.texts(css(".overview .label-ending")) == ["1.", "2."]
}

test "a dance with an upbeat repeats in mid-bar" {
  tab = in_three_four("|: g'4 | c''4 h' a' | g'4 cis'' :|: c''4 | h'2. | g'2 :|")
  expect queue(tab) == ["Bar 1, beat 1: Lapsed sign after a jump"] and cause(tab) == "5"
  expect bar_numbers(tab, ".overview") == "1 2 3 4"
  click_note(tab, 6)
  expect heading(tab) == "Bar 2, beat 3: c\u{2033}" and tab.is_disabled("Leave it out")
  expect sign_at(tab, ".overview", 6) == "natural"
  tab.click("Notes")
  expect tab.count(css(".problems")) == 0 and tab.count(css(".preview .mark-repeat_end")) == 2
}

test "going back is a key change, and one that's met twice is listed once" {
  tab = in_three_four("key: G-Dur\n|: fis'4 g' a' | d''2. |\nkey: C-Dur\nf'4 e' d' |\nc'2. :|")
  expect queue(tab) == ["Bar 1, beat 1: Key change after a jump", "Bar 3, beat 1: Key change"]
  expect tab.has_text(css(".reasons"), "only through the jump from bar 4.")
  expect bar_numbers(tab, ".excerpt") == "4 1"
}

test "a tie into the first ending holds the second's first note too" {
  tab = in_three_four("|: d'4 e' fis'~ | [1 fis'2 r4 :| [2 fis'2 fis'4 |")
  expect queue(tab)
    == ["Bar 2, beat 1: Tie across the bar", "Bar 3, beat 1: Tie across the bar after a jump"]
  expect tab.count(css(".overview .mark-tie")) == 2
  expect [4, 5].map(note => sign_at(tab, ".overview", note)) == ["", "sharp"]
  click_note(tab, 4)
  expect cause(tab) == "2"
}

test "but not if that's at another pitch" {
  tab = in_three_four("|: d'4 e' fis'~ | [1 fis'2 r4 :| [2 f'2. |")
  expect queue(tab)[1..] == ["Bar 3, beat 1: Lapsed sign after a jump"]
  expect tab.count(css(".overview .mark-tie")) == 1
  click_note(tab, 4)
  expect cause(tab) == "2"
}

test "a new repeat sign reopens just the decision whose risks it changes" {
  tab = in_three_four("c''4 h' a' | g'4 gis' a' | g'4 d'' cis'' | d''2. |")
  tab.click("Bracket it")
  click_note(tab, 0)
  for step in ["Add reminder", "Notes"] { tab.click(step) }
  tab.type(field, "time: 3/4\nc''4 h' a' | g'4 gis' a' | g'4 d'' cis'' :| d''2. |")
  expect tab.texts(css(".impact")) == ["This edit keeps 1 verdict and reopens 1, in bar 1."]
  tab.click("Apply and review")
  expect statuses(tab) == ["reopened", "bracketed"] and sign_at(tab, ".overview", 6) == "(natural)"
}

const mistakes: List<Text> = [
  "|: c'2. | d'2. |",
  "|: c'2. |: d'2. :|",
  "c'2. :| d'2. :|",
  "|: c'2. | [1 d'2. :| e'2. |",
  "|: [1 c'2. :| [2 d'2. |",
  "c'2.~ |: d'2. :|",
  "c'2.~ |: r4 c'2 :|",
  "|: c'2.~ :| c'2. |",
  "|: c'2.~ :|: c'2. :|",
  "c'2.~ |: c'2. | c'2.~ :|",
  "|: c'2. |\nkey: G-Dur\n[1 d'2. :| [2 e'2. |",
]

test "repeat signs that can't be played are errors, and can't be applied" {
  set_time_limit(120s)
  tab = in_three_four("c'2.")
  tab.click("Notes")
  for mistake in mistakes {
    tab.type(field, "time: 3/4\n{mistake}")
    expect tab.count(css(".problems .danger")) == 1 and tab.is_disabled("Apply and review")
  }

  tab.type(field, "time: 3/4\n{two_endings}")
  expect not tab.is_disabled("Apply and review")
}

test "a spot with a cause on each pass shows both, within the page" {
  set_time_limit(120s)
  tab = in_three_four("cis''2. |: c'' | g' | ces'' :|")
  tab.resize(each(360, 1300), 800)
  expect tab.texts(css(".excerpt small")) == ["The first time", "The second time"]
  expect bar_numbers(tab, ".excerpt") == "1 2 4 2" and tab.count(css(".excerpt .tint-cause")) == 2
  expect not tab.overflows_horizontally(css("html"))
}
