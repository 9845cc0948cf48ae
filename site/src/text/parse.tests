fn messages(source: Str) -> List<Text> { parse(source).problems.map(problem => problem.message) }

const trio = """
  title: Trio: Viola
  clef: alto
  key: B-Dur
  time: 3/4
  f8 % upbeat
  | b4. r8 c'4~|c'8t d' es' ||
  """

test "settings, notes, rests and ties are read" {
  parsed = parse(trio)
  part = parsed.part
  expect parsed.problems.is_empty() and part.title == "Trio: Viola"
  expect part.notes.map(note => note.pitch.midi_number()) == [53, 58, 60, 60, 62, 63]
  expect part.notes.map(note => note.length.ticks()) == [48, 144, 96, 32, 32, 32]
  expect part.notes.map(note => part.bar_number(note.bar)) == [0, 1, 1, 2, 2, 2]
  expect part.notes.find_where(note => note.starts_tie) == 2
  expect part.bars[1].entries.map(entry => entry.note) == [1, none, 2]
  expect part.bars.all(bar => bar.clef == :alto and bar.key.signature == -2)
}

test "a wrong name gets a hint" {
  expect messages("f#'")
    == ["“f#'” isn't a note. Write fis', or begin the part with “names: english”."]
  expect messages("c | key: G-Dur")[0].ends_with("A setting goes on a line of its own.")
  expect messages("Fis4") == ["“Fis4” isn't a note. Write names in small letters."]
  expect messages("names: english\nf#' bb").is_empty()
}

test "each mistake is one error" {
  source = each(
    "c3",
    "c4...",
    "c4.x",
    "c.",
    "c4'",
    "4",
    "c~ d",
    "c~ r c",
    "c~",
    "~ c",
    "r~ c",
    "c\nkey: G-Dur",
    "key: G",
    "time: 3/5",
    "time: 0/4",
    "clef: soprano",
    "tempo: 90",
    "c |\nnames: english",
    "key: B-Dur\nnames: english",
  )
  expect parse(source).problems.map(problem => problem.is_error) == [true]
}

// Each bar as its signs, with a dash for its music.
fn outline(source: Str) -> Text {
  parsed = parse(source)
  expect not parsed.has_errors()
  parsed.part.bars
    .map(bar => {
      (opening, closing) =
        (if bar.starts_repeat { "(" } else { "" }, if bar.ends_repeat { ")" } else { "" })
      "{opening}{bar.ending.map(ending => "{Int(ending) + 1}") else "-"}{closing}"
    })
    .join(" ")
}

test outline {
  "c |: d | e :|: f :| g"                     => "- (- -) (-) -"
  "c | [1 d | e :| [2 f | g"                  => "- 1 1) 2 -"
  "|:c|[1d:|[2e|:f:||:g:|"                    => "(- 1) 2 (-) (-)"
  "|:\nkey: G-Dur\nc |\n:|\n|: |\nd :|"       => "(-) (-)"
  "c | [1 d :|\nclef: bass\n[2\ntime: 1/4\ne" => "- 1) 2"
}

test "a note before :| isn't taken for a setting, and a title may still begin with |" {
  expect outline(each("c'2. :|", "c:|")) == "-)"
  expect parse("Title:| Trio :|").part.title == "| Trio :|"
}

// Most of these mean something on any other line.
const title_pieces: List<Text> = ["%", " ", ":", "|", "~", "[1", "c'4", "title:", "key:", "Wien"]
type TitlePiece = Int where 0 <= it < 10

test "all that follows title: is the title, and on other lines % begins a comment" (
  pieces: List<TitlePiece>,
) {
  text = pieces.map(at => title_pieces[at]).join("")
  var due = parse("\ntime: 3/4\nc'2. |").part
  if not text.is_blank() { due.title = text.trim() }
  for label in ["title:", " Title : "] {
    parsed = parse("{label}{text}\ntime: 3/4 %{text}\nc'2. | %{text}\n%{text}\n%title: {text}")
    expect parsed.problems.is_empty() and parsed.part == due
  }
}

test "each mistake in the repeat signs is one error, on its line, that says what to do" {
  (source, line, advice) = each(
    ("c |\n|: :| d", 2, "Put a bar before the :|"),
    (":| c", 1, "Put a bar before the :|"),
    ("|: c'2. |\nd'2. |", 1, "End it with :|"),
    ("c |\nd :|:", 2, "End it with :|"),
    ("|: c'2.\n|: d'2. :|", 2, "End the one before"),
    ("c | [1 d\n|: e :| [2 f", 2, "End the one before"),
    ("c'2. :|\nd'2. :|", 2, "Begin this section with |:"),
    ("c :| d | [1 e\n:| [2 f", 2, "Begin this section with |:"),
    ("|: c |\nd [1 e :| [2 f", 2, "Move it to the start of a bar"),
    ("|: c'2. |\n[1 d'2. :| e'2. |", 2, "Follow its :| with [2"),
    ("c |\n[1 d :|", 2, "Follow its :| with [2"),
    ("c |\n[1 d :| [2", 2, "Follow its :| with [2"),
    ("c |\n[1 d |\ne", 2, "End it with :|, and mark the next bar"),
    ("c :|\n[2 d", 2, "Put [2 straight after"),
    ("c | [1 d :| [2 e |\n[2 f", 2, "Put [2 straight after"),
    ("c | [1 d |\n[1 e :| [2 f", 2, "Remove one [1"),
    ("c |\n[1 :| [2 d", 2, "Put a bar between the [1"),
    ("c | [1 d :| [2 e |\n[3 f", 2, "The endings are [1 and [2"),
    ("|: [1 c'2. :|\n[2 d'2. |", 1, "a section's first bar"),
    ("[1 c :|\n[2 d", 1, "a section's first bar"),
    ("c | [1 d :|:\n[2 e | f :|", 2, "a section's first bar"),
    ("|: c'2. |\nkey: G-Dur\n[1 d'2. :| [2 e'2. |", 3, "Move the change"),
    ("c | [1 d |\nclef: bass\ne :| [2 f", 3, "Move the change"),
    ("c | [1\ntime: 1/4\nd :| [2 e", 3, "Move the change"),
    ("c'2.~\n|: d'2. :|", 1, "A tie has to lead to the same note"),
    ("cis~\n|: des :|", 1, "A tie has to lead to the same note"),
    ("c'2.~\n|: r4 c'2 :|", 1, "A tie has to lead to the same note"),
    ("|: c~ :|\nc", 1, "A tie can't cross :| or :|:"),
    ("c~ :|: c :|", 1, "Remove the ~"),
    ("c~ :|\n|: c :|", 1, "Remove the ~"),
    ("c~ |: c |\nc~ :|", 2, "Remove the ~"),
    ("|: c |\nc~ :|", 2, "Remove the ~"),
    ("c |\n[1 d~ :| [2 d", 2, "Remove the ~"),
    ("c~ |\n[1 d :| [2 c", 1, "A tie has to lead to the same note"),
  )
  problems = parse(source).problems
  expect problems.map(problem => (problem.span.line, problem.is_error)) == [(line, true)]
  expect problems[0].message.contains(advice)
}

test "a tie may cross |:, even in a split bar, after an ending or at a change" {
  (music, start) = each(
    ("e'4 f' g'~ |: g'4 a' h' | c''2. :|", 2),
    ("c''4 h' a' | g'2~ |: g'4 | a'4 h' c'' | d''2 :|", 3),
    ("|: c'2. | [1 d'2. :| [2 e'2.~ |: e'4 f' g' | c''2. :|", 2),
    ("c2.~ |\nkey: F-Dur\nclef: bass\ntime: 2/4\n|: c4 d :|", 0),
    ("c2.~ |:\nkey: F-Dur\nclef: bass\ntime: 2/4\nc4 d :|", 0),
  )
  parsed = parse("time: 3/4\n{music}")
  notes = parsed.part.notes
  expect parsed.problems.is_empty()
  expect notes.map(note => note.starts_tie) == List.filled_by(notes.size, at => at == start)
  expect notes[start + 1].opens_section and not notes[start + 2].opens_section
}

test "a bar has a limit" {
  expect not parse("c ".repeat(64)).has_errors() and parse("c ".repeat(65)).has_errors()
}

test "a bar of the wrong length is only a warning, and the ends may be short" {
  source = "time: 2/4\nc4 | c c c | c | c2 | c4"
  expect messages(source) == ["Bar 1 is too long for 2/4.", "Bar 2 is too short for 2/4."]
  expect not parse(source).has_errors()
}

test "the halves of a split bar get no warning, whether or not they're neighbors" {
  music = each(
    "|: g4 | c2. | g2 :|: c4 | h2. | g2 :|",
    "c2. |: g4 | c2. | g2 :| c2.",
    "g4 | c2. | [1 g2 :| [2 g4 |: c2 | c2. | c4 :| c2.",
  )
  expect messages("time: 3/4\n{music}").is_empty()
}

test "other short bars at a repeat sign still get one" {
  (music, short) = each(
    ("c2. | d4 :| e4 | f2.", "2 3"),
    ("c2. | d2 | e4 :| f2.", "2 3"),
    ("c2. | [1 d2 :| [2 e4 | f2.", "2 3"),
    ("c2. | d2 | [1 e2. :| [2 f4 | g2.", "2 4"),
  )
  expect messages("time: 3/4\n{music}")
    == short.words().list().map(bar => "Bar {bar} is too short for 3/4.")
}

test "any text can be read, and each note has a place in it" (source: Text) {
  parsed = parse(source)
  expect parsed.spans.size == parsed.part.notes.size
}

expect ["", "c d\n", "c d\ne", "c d\nes "].map(prefix => parse("c d\nes f").note_ending(prefix))
  == [none, 1, 2, 2]
