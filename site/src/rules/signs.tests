import ../text/parse { parse }
import ./pitch { Pitch, middle_c }

const f = Pitch { step: middle_c + 3, accidental: :natural }
const f_sharp = Pitch { ..f, accidental: :sharp }

fn bare_signs(notes: [Note]) -> List<Accidental?> {
  engrave(notes, List.filled(notes.size, Verdict.omit)).map(note => note.sign)
}

test "a sign lasts to the bar line, and no further" {
  notes = [0, 0, 1].map(bar => Note { pitch: f_sharp, bar }) + [Note { pitch: f, bar: 2 }]
  expect bare_signs(notes) == [:sharp, none, :sharp, none]
}

test "a sign doesn't reach another octave, but a signature does" {
  pitches = [f_sharp, Pitch { ..f_sharp, step: f.step + 7 }]
  expect bare_signs(pitches.map(pitch => Note { pitch, bar: 0 })) == [:sharp, :sharp]
  expect bare_signs(pitches.map(pitch => Note { pitch, bar: 0, signature: 1 })) == [none, none]
}

test "after a sharp is tied into a bar, the next note on its line needs a sign either way" {
  next = each(f, f_sharp)
  notes = [
    Note { pitch: f_sharp, bar: 0, starts_tie: true },
    Note { pitch: f_sharp, bar: 1 },
    Note { pitch: next, bar: 1 },
  ]
  expect bare_signs(notes) == [:sharp, none, next.accidental]
}

// The indexes of the notes that need their signs.
fn needed(music: Str) -> List<Int> {
  notes = parse("time: 4/4\n{music}").part.notes
  List.filled_by(notes.size, at => Int(at)).filter(at => needs_sign(notes, at))
}

test "a second half's first note on a line needs its sign if the first half left another there" {
  expect needed("fis4 g :| f f") == [0, 2]
  expect needed("fis4 r |: g f :|") == [0, 2]
  expect needed("fis1~ | fis2 :| f") == [0, 2]
  expect needed("key: G-Dur\nf2 :| fis") == [0, 1]
  expect needed("key: G-Dur\nf2 :|\nkey: e-Moll\nfis") == [0, 1]
}

test "a second half still needs every sign that a new bar would" {
  expect needed("fis2 :| fis4 fis") == [0, 1]
}

test "nothing else is carried over a repeat sign" {
  expect needed("fis4 f :| f2") == [0, 1]
  expect needed("fis2 :| f'") == [0]
  expect needed("fis1 :| f") == [0]
  expect needed("fis1 | r2 :| f") == [0]
  expect needed("fis2 :|\nkey: F-Dur\nf") == [0]
  expect needed("|: f2 | g1 | fis2 :|") == [2]
  expect needed("g1 | [1 fis2 :| [2 f") == [1]
  expect needed("fis2 |: g :| f") == [0]
}

test "a tie into a first ending holds the second's first note, if that opens it at the same pitch" {
  (second, start, signs) = each(
    ("fis2 fis", some(Size(0)), 2),
    ("f2 f", none, 1),
    ("fis'2 fis'", none, 2),
    ("r2 fis", none, 2),
    ("r1 | fis", none, 2),
  )
  notes = parse("fis1~ | [1 fis | g :| [2 {second}").part.notes
  printed = engrave(notes, List.filled(notes.size, Verdict.omit))
  expect printed[1].held_from == 0 and printed[3].held_from == start
  expect printed.count(note => note.sign is not none) == signs
  if start is not none { expect needs_sign(notes, 4) }
}

test "without that tie, a second ending's first note is struck" {
  expect needed("fis1 | [1 fis :| [2 fis") == [0, 1, 2]
  expect needed("fis2~ fis | [1 g1 :| [2 fis") == [0, 3]
}

test "a note that's tied into a section needs its sign just if it's outside the key" {
  expect needed("fis1~ |: fis :|") == [0, 1]
  expect needed("fis2~ |: fis | g1 | a2 :|") == [0, 1]
  expect needed("key: G-Dur\nfis1~ |\nkey: C-Dur\n|: fis :|") == [1]
  expect needed("fis1~ |\nkey: G-Dur\n|: fis :|") == [0]
  expect needed("fis4 f~ |: f2 :|") == [0, 1]
}

test "that sign holds for the rest of its bar, and for a note that's tied on from it" {
  expect needed("fis1~ |: fis4 fis f2 :|") == [0, 1, 3]
  expect needed("fis1~ |: fis~ | fis2 fis :|") == [0, 1, 3]
}
