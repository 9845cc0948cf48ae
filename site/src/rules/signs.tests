import ./pitch { Pitch, middle_c }

const f = Pitch { step: middle_c + 3, accidental: :natural }
const f_sharp = Pitch { ..f, accidental: :sharp }

fn bare_signs(notes: [Note]) -> List<Accidental?> {
  engrave(notes, List.filled(notes.size, Verdict.omit)).map(note => note.sign)
}

test "a sign lasts to the bar line, and no further" {
  notes = [0, 0, 1].map(bar => Note { pitch: f_sharp, bar }) + [Note { pitch: f, bar: 2 }]
  expect bare_signs(notes) == [:sharp, none, :sharp, none]
}

test "a sign doesn't reach another octave, but a signature does" {
  pitches = [f_sharp, Pitch { ..f_sharp, step: f.step + 7 }]
  expect bare_signs(pitches.map(pitch => Note { pitch, bar: 0 })) == [:sharp, :sharp]
  expect bare_signs(pitches.map(pitch => Note { pitch, bar: 0, signature: 1 })) == [none, none]
}

test "after a sharp is tied into a bar, the next note on its line needs a sign either way" {
  next = each(f, f_sharp)
  notes = [
    Note { pitch: f_sharp, bar: 0, starts_tie: true },
    Note { pitch: f_sharp, bar: 1 },
    Note { pitch: next, bar: 1 },
  ]
  expect bare_signs(notes) == [:sharp, none, next.accidental]
}
