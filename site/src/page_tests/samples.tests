// The two sample parts.
import test_tabs { css, open_tab }
import ../samples
import ../text/parse { parse }
import ./helpers { cause, heading, queue, queued_bars, sign_at }

with test_tabs

test "the samples have no mistakes" {
  expect parse(each(samples.blank, samples.laendler, samples.barcarolle)).problems.is_empty()
}

test "the sample is drawn with just the signs that it needs" {
  tab = open_tab("/")
  expect List.filled_by(9, note => sign_at(tab, ".overview", note))
    == ["", "", "", "", "sharp", "", "", "", ""]
  expect tab.count(css(".overview .sign")) == 12

  // The first note is the D just below the staff.
  expect tab.attribute(css(".overview [data-note='0']"), "transform")?.ends_with(" 25)") == true
}

test "the sample's queue has each risky spot" {
  tab = open_tab("/")
  bars = [2, 4, 6, 7, 10, 11, 13, 14, 15, 17, 18, 18, 19, 20, 21]
  expect queued_bars(tab) == bars.map(bar => "Bar {bar}")
  expect tab.texts(css(".queue small"))[..4]
    == ["Lapsed sign", "Tie across the bar", "Lapsed sign", "Octave clash"]
  expect heading(tab) == "Bar 2, beat 1: c\u{2033}"
  expect tab.texts(css(".excerpt .label-bar_number")) == ["1", "2"]
  expect cause(tab) == "4"
  expect tab.attribute(css(".excerpt .cursor"), "data-around") == "6"
}

test "the Barcarolle has nine spots, in printed order" {
  tab = open_tab("/")
  for step in ["Part", "Sample: Barcarolle, in English"] { tab.click(step) }
  expect queue(tab) == [
    "Bar 2, beat 1: Lapsed sign",
    "Bar 3, beat 1: Tie across the bar",
    "Bar 6, beat 1: Lapsed sign",
    "Bar 7, beat 1: Tie across the bar",
    "Bar 7, beat 4: Octave clash",
    "Bar 9, beat 1: Key change",
    "Bar 9, beat 5: Key change",
    "Bar 9, beat 6: Key change",
    "Bar 11, beat 1: Lapsed sign",
  ]
  expect tab.texts(css(".queue i")) == ["g", "c♯", "g", "c♯", "c′", "f♯′", "c♯′", "b", "b"]
  expect tab.is_visible("There's a parallel passage in bar 6.")
}
