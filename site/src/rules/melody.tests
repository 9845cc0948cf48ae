import ../text/parse { parse }

test "a tie is one tone, unless it's misread" {
  part = parse("c | r fis'~ | fis' | d").part
  expect around(part, 2, none) == [Tone { midi_number: 66, start: 96, end: 288 }]
  expect around(part, 2, :natural) == [
    Tone { midi_number: 66, start: 96, end: 192 },
    Tone { midi_number: 65, start: 192, end: 288 },
  ]
}
