// A tie into a repeated section, as the engraver sees it.
import test_tabs { BrowserTab, css }
import ./helpers {
  cause, click_note, field, heading, in_three_four, offered, open_elsewhere, queue, sign_at,
  statuses,
}

with test_tabs

const lapsing = "e'4 f' g'~ |: g'4 a' h' | c''4 a' gis' :|"

fn ties(tab: BrowserTab, staff: Str) -> Int { tab.count(css("{staff} .mark-tie")) }

test "the tie is in the marked part and both downloads" {
  set_time_limit(120s)
  tab = in_three_four("e'4 f' g'~ |: g'4 a' h' | c''2. :|")
  expect queue(tab).is_empty()
  for step in ["Marked part", "LilyPond", "MusicXML"] { tab.click(step) }
  marks = ["bar_line", "repeat_start", "repeat_end", "tie"]
  expect marks.map(mark => tab.count(css(".sheet .mark-{mark}"))) == [3, 1, 1, 1]

  (lilypond, xml) = (tab.downloads()[0].text(), tab.downloads()[1].text())
  expect lilypond.lines()[8..].map(line => "{line.trim()}")
    == ["e'4 f'4 g'4~ |", `\repeat volta 2 {`, "g'4 a'4 h'4 |", "c''2. |", `}`, `}`]
  pieces: List<Text> = [
    "<measure ",
    `"forward"`,
    `"backward"`,
    `<tied type="start"`,
    `<tied type="stop"`,
  ]
  expect xml.lines().filter_map(line => pieces.find_where(piece => line.contains(piece)))
    == [0, 3, 0, 1, 4, 0, 2]
}

test "the tied note is queued for what the jump back brings, and its staff has no tie" {
  tab = in_three_four(lapsing)
  expect queue(tab) == ["Bar 2, beat 1: Lapsed sign after a jump"]
  expect tab.has_text(css(".reasons"), "only through the jump from bar 3.")
  expect cause(tab) == "8"
  expect ties(tab, ".excerpt") == 0 and ties(tab, ".overview") == 1
  for step in ["Listen", "Bracket it", "Marked part"] { tab.click(step) }
  expect ties(tab, ".sheet") == 1 and sign_at(tab, ".sheet", 3) == "(natural)"
}

test "adding the tie keeps the verdict, and a saved file brings back both" {
  set_time_limit(120s)
  tab = in_three_four(lapsing.replace("~", ""))
  for step in ["Bracket it", "Notes"] { tab.click(step) }
  tab.type(field, "time: 3/4\n{lapsing}")
  expect tab.texts(css(".impact")) == ["This edit keeps 1 verdict and reopens none."]
  tab.click("Apply and review")
  expect statuses(tab) == ["bracketed"] and sign_at(tab, ".overview", 3) == "(natural)"

  other = open_elsewhere(tab)
  expect statuses(other) == ["bracketed"] and sign_at(other, ".overview", 3) == "(natural)"
  expect ties(other, ".overview") == 1
}

test "the tied note's verdict is offered to a struck one, as a parallel passage" {
  tab = in_three_four("{lapsing} g'4 a' h' |")
  expect queue(tab) == ["Bar 2, beat 1: Lapsed sign after a jump", "Bar 4, beat 1: Lapsed sign"]
  expect tab.is_visible("There's a parallel passage in bar 4.")
  tab.click("Bracket it")
  expect offered(tab) == ["Bar 4"] and tab.is_checked("Bar 4")
  expect tab.is_visible("It's bracketed here. The same in the parallel passages?")
  expect not tab.screen().lower_ascii().contains("repeat")
}

test "the tie may end in a split bar, or begin in a second ending" {
  (notes, end, place) = each(
    ("c''4 h' a' | g'2~ |: g'4 | a'4 h' c'' | d''2 :|", 4, "Bar 2, beat 3: g\u{2032}"),
    ("|: c'2. | [1 d'2. :| [2 e'2.~ |: e'4 f' g' | c''2. :|", 3, "Bar 4, beat 1: e\u{2032}"),
  )
  tab = in_three_four(notes)
  expect queue(tab).is_empty() and ties(tab, ".overview") == 1
  click_note(tab, end)
  expect heading(tab) == place and ties(tab, ".excerpt") == 1
}

test "a sharp that's tied into a section is printed again, and can't be left out" {
  tab = in_three_four("e'4 f' gis'~ |: gis'4 a' h' | c''2. :|")
  expect queue(tab).is_empty()
  click_note(tab, 3)
  expect tab.is_disabled("Leave it out") and tab.has_text(css(".reasons"), "after the jump back")
  tab.click("Marked part")
  expect ties(tab, ".sheet") == 1 and sign_at(tab, ".sheet", 3) == "sharp"
}
