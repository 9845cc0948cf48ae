// Where triplets begin and end, on the staff and in both downloads.
import test_tabs { css }
import ./helpers { open_applied, open_part, queue }

test "the staff and each download have the same number of triplets" with test_tabs {
  set_time_limit(120s)
  (time, notes, count) = each(
    ("2/4", "c''8.t h'16t c''8t g'4", 1),
    ("2/4", "c''8t d''16t e''16t f''8t g'4", 1),
    ("2/4", "r8t d''16t e''16t f''8t g'4", 1),
    ("2/4", "c''4.t d''8t e''4t", 1),
    ("2/4", "c''4t d'' e''", 1),
    ("2/4", "c''16t d'' e'' f'' e'' d'' g'4", 2),
    ("2/4", "c''4t d''8t c''4t d''8t", 2),
    ("3/4", "c''8t d'' e'' f'' e'' d'' c'' h' a'", 3),
    ("6/8", "c''8t d''16t c''8t d''16t e''8 g'4.", 2),
  )
  tab = open_part("time: {time}\n{notes} |")
  for step in ["Marked part", "LilyPond", "MusicXML"] { tab.click(step) }
  (lilypond, xml) = (tab.downloads()[0].text(), tab.downloads()[1].text())
  expect tab.count(css(".sheet .label-triplet")) == count
  expect occurrences(lilypond, `\tuplet 3/2 {`) == count
  expect ["start", "stop"].all(end => occurrences(xml, "<tuplet type=\"{end}\"") == count)
}

fn occurrences(text: Str, piece: Str) -> Int { text.split_text(piece).list().size - 1 }

test "in 2/2, places count in halves, but triplets still end on quarters" with test_tabs {
  tab = open_applied("time: 2/2\nfis'1 | g'4 a'4t h'8t c''4t f'8t g'4 |")
  expect queue(tab) == ["Bar 2, beat 2: Lapsed sign"]
  tab.click("Notes")
  expect tab.count(css(".problems")) == 0
  for step in ["Marked part", "LilyPond"] { tab.click(step) }
  expect tab.downloads()[0].text().lines().filter(line => line.ends_with("|"))[1]
    == `  g'4 \tuplet 3/2 { a'4 h'8 } \tuplet 3/2 { c''4 f'8 } g'4 |`
}
