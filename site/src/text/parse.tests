fn messages(source: Str) -> List<Text> { parse(source).problems.map(problem => problem.message) }

const trio = """
  title: Trio: Viola
  clef: alto
  key: B-Dur
  time: 3/4
  f8 % upbeat
  | b4. r8 c'4~|c'8t d' es' ||
  """

test "settings, notes, rests and ties are read" {
  parsed = parse(trio)
  part = parsed.part
  expect parsed.problems.is_empty() and part.title == "Trio: Viola"
  expect part.notes.map(note => note.pitch.midi_number()) == [53, 58, 60, 60, 62, 63]
  expect part.notes.map(note => note.length.ticks()) == [48, 144, 96, 32, 32, 32]
  expect part.notes.map(note => part.bar_number(note.bar)) == [0, 1, 1, 2, 2, 2]
  expect part.notes.find_where(note => note.starts_tie) == 2
  expect part.bars[1].entries.map(entry => entry.note) == [1, none, 2]
  expect part.bars.all(bar => bar.clef == :alto and bar.key.signature == -2)
}

test "a wrong name gets a hint" {
  expect messages("f#'")
    == ["“f#'” isn't a note. Write fis', or begin the part with “names: english”."]
  expect messages("c | key: G-Dur")[0].ends_with("A setting goes on a line of its own.")
  expect messages("Fis4") == ["“Fis4” isn't a note. Write names in small letters."]
  expect messages("names: english\nf#' bb").is_empty()
}

test "each mistake is one error" {
  source = each(
    "c3",
    "c4...",
    "c4.x",
    "c.",
    "c4'",
    "4",
    "c~ d",
    "c~ r c",
    "c~",
    "~ c",
    "r~ c",
    "c\nkey: G-Dur",
    "key: G",
    "time: 3/5",
    "time: 0/4",
    "clef: soprano",
    "tempo: 90",
    "c |\nnames: english",
    "key: B-Dur\nnames: english",
  )
  expect parse(source).problems.map(problem => problem.is_error) == [true]
}

test "a bar has a limit" {
  expect not parse("c ".repeat(64)).has_errors() and parse("c ".repeat(65)).has_errors()
}

test "a bar of the wrong length is only a warning, and the ends may be short" {
  source = "time: 2/4\nc4 | c c c | c | c2 | c4"
  expect messages(source) == ["Bar 1 is too long for 2/4.", "Bar 2 is too short for 2/4."]
  expect not parse(source).has_errors()
}

test "any text can be read, and each note has a place in it" (source: Text) {
  parsed = parse(source)
  expect parsed.spans.size == parsed.part.notes.size
}

expect ["", "c d\n", "c d\ne", "c d\nes "].map(prefix => parse("c d\nes f").note_ending(prefix))
  == [none, 1, 2, 2]
