// The examples in README.md. If one of these has to change, change it there too.
import test_tabs { css, open_tab }
import ./helpers { cause, field, heading, offered, open_part, queue, sign_at, statuses }

with test_tabs

test "each example of a risk has just that risk" {
  (source, spot) = each(
    ("fis | f", "Bar 2, beat 1: Lapsed sign"),
    ("fis~ | fis", "Bar 2, beat 1: Tie across the bar"),
    ("fis f'", "Bar 1, beat 2: Octave clash"),
    ("c |\nkey: G-Dur\nfis fis", "Bar 2, beat 1: Key change"),
  )
  expect queue(open_part(source)) == [spot]
}

const waltz = """
  title: Little waltz
  time: 3/4
  g'4 a' cis'' | c''4 h' a' |
  d'2. | g'2. |
  g'4 a' cis'' | c''4 h' gis' | g'2. |
  """

test "the first part goes from typing to the marked part as it's shown" {
  set_time_limit(120s)
  tab = open_tab("/")
  for step in ["Part", "New part"] { tab.click(step) }
  tab.type(field, waltz)
  expect tab.count(css(".preview .mark-bar_line")) == 7 and tab.count(css(".preview .sign")) == 3
  expect [2, 10, 13].all(note => sign_at(tab, ".preview", note) == "sharp")

  tab.click("Apply and review")
  expect queue(tab) == [2, 6, 7].map(bar => "Bar {bar}, beat 1: Lapsed sign") and cause(tab) == "2"
  expect tab.has_text(
    css(".reasons"),
    "Bar 1 had cis\u{2033}. That ended at the bar line, so this is c\u{2033}.",
  )

  tab.click("Bracket it")
  expect sign_at(tab, ".excerpt", 3) == "(natural)" and offered(tab) == ["Bar 6"]
  expect tab.is_visible("It's bracketed here. The same in the parallel passages?")

  tab.click("Extend to 1 passage")
  expect statuses(tab) == ["bracketed", "bracketed", "open"] and heading(tab) == "Bar 7, beat 1: g′"

  tab.click("Add reminder")
  expect tab.is_visible("Every spot has a verdict.")

  for step in ["See the marked part", "LilyPond"] { tab.click(step) }
  expect [3, 11, 14].map(note => sign_at(tab, ".sheet", note))
    == ["(natural)", "(natural)", "natural"]
  expect tab.is_visible("No two parallel passages disagree.")
  expect tab.downloads()[0].text().lines().filter(line => line.ends_with("|")) == [
    "  g'4 a'4 cis''!4 |",
    "  c''?4 h'4 a'4 |",
    "  d'2. |",
    "  g'2. |",
    "  g'4 a'4 cis''!4 |",
    "  c''?4 h'4 gis'!4 |",
    "  g'!2. |",
  ]
}
