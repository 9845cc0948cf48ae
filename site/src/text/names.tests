fn midi(naming: Naming, name: Str) -> Int? { naming.read_pitch(name)?.midi_number() }

test "German b is a semitone below English b" {
  expect midi(:german, "b'") == 70 and midi(:english, "bb'") == 70
  expect midi(:german, "h'") == 71 and midi(:english, "b'") == 71
}

test "irregular names and octave marks are read" {
  expect ["es'", "as", "heses", "cisis,", "c’’"].map(name => midi(:german, name))
    == [63, 56, 57, 38, 72]
}

test "a name from the other language, or with mixed marks, is refused" {
  expect midi(:german, each("f#", "bb", "c',", "c'x", "C", "", "'", "c''''''", "c,,,,")) is none
  expect midi(:english, each("h", "fis")) is none
}

test "a pitch reads back from its name" (naming: Naming, pitch: Pitch) {
  expect naming.read_pitch(naming.typed(pitch)) == pitch
}

test "a key reads back from its name" (naming: Naming, key: Tonality) {
  expect naming.read_key(naming.key_name(key)) == key
}

expect Naming.german.read_key("B-Dur") == Tonality { signature: -2 }
expect Naming.english.read_key("B major") == Tonality { signature: 5 }
expect Naming.german.read_key("fis-Moll") == Tonality { signature: 3, is_minor: true }
expect Naming.german.read_key("Gis-Dur") is none
expect Naming.english.shown(Pitch { step: middle_c + 13, accidental: :flat }) == "b♭\u{2033}"
expect Naming.german.read_key("B major") is none
