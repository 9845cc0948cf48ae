import ../text/parse { Parsed, parse }

test "a tie is one tone, unless it's misread" {
  Parsed { part, music, .. } = parse("c | r fis'~ | fis' | d")
  expect around(part, music, 2, false) == [Tone { midi_number: 66, start: 96, end: 288 }]
  expect around(part, music, 2, true) == [
    Tone { midi_number: 66, start: 96, end: 192 },
    Tone { midi_number: 65, start: 192, end: 288 },
  ]
}

// The MIDI numbers that are heard, as the note is written and as it's misread.
fn heard(source: Str, spot: Size) -> List<Text> {
  Parsed { part, music, .. } = parse(source)
  [false, true].map(is_misread => {
    around(part, music, spot, is_misread).map(tone => "{tone.midi_number}").join(" ")
  })
}

test "listening follows the jump that a risk comes through" {
  expect heard("|: c''4 h' a' | g'4 h' d'' | e''4 d'' cis'' :| d''2. |", 0)
    == ["76 74 73 72 71 69", "76 74 73 73 71 69"]
  expect heard("cis' |: c' | d' | ces' :|", 1) == ["59 60", "59 59"]
  expect heard("key: G-Dur\nc' | d' | e' | fis' |\nkey: C-Dur\ng' :|", 3)
    == ["67 60 62 64 66", "67 60 62 64 65"]
}

test "in a section of one bar, just the second playing is misread" {
  expect heard("c' cis' :|", 0) == ["60 61 60 61", "60 61 61 61"]
}

test "a half tie goes on from the bar before the first ending" {
  expect heard("d' fis'~ | [1 fis' g' :| [2 fis' a'", 4) == ["62 66 69", "62 66 65 69"]
}

test "a note that's tied into a section is held the first time, and struck after the jump back" {
  source = "e'4 f' g'~ |: g'4 a' h' | c''4 a' gis' :|"
  expect heard(source, 4) == ["64 65 67 69 71", "64 65 67 69 71"]
  expect heard(source, 3) == ["72 69 68 67 69 71", "72 69 68 68 69 71"]
}

test "it's struck even if the section ends on its pitch, or has no other note" {
  expect heard("c'~ |: c' d' | dis' c' :|", 2)[0] == "63 60 60 62"
  expect heard("time: 2/4\nc'2~ |: c'4 :| d'", 2)[0] == "60 60 62"
}
