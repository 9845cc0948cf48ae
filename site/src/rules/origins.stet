// Works out which note of an edited part was which before, so that decisions stay with their notes.
// Unless they were only transposed, it lines up the bars first, and then the notes between the bar
// lines that it's sure of.
import ./effort { Details, Piece, Sound }
import ./pairing { Cut }
import ./part { Bar, Entry, Part }
import ./pitch { Accidental }

// For each note of `after`, its index in `before`, or none if it's new.
pub fn find(before: Part, after: Part) -> List<Size?> {
  // Transposing notes where they stand never takes one for another.
  claim every steps: Int {
    if is_transposed(before, after, steps) {
      result.size == after.notes.size and every at, was in result { was == at }
    }
  }

  if are_in_place(before, after) { return List.filled_by(after.notes.size, at => some(at)) }

  var origins: List<Size?> = List.filled(after.notes.size, none)
  var start = Cut { before: 0, after: 0 }
  for end in shared_bar_lines(bars(before), bars(after)) {
    old_notes = notes(before, before.bars[start.before..end.before])
    new_notes = notes(after, after.bars[start.after..end.after])
    for pair in pairing.pair_up(old_notes.pieces, new_notes.pieces) {
      at = new_notes.indexes[pair.start.after] else continue
      origins[at] = old_notes.indexes[pair.start.before]
    }

    start = end
  }

  origins
}

// The bars, lengths and rests are the same, and each note has either stayed or moved by `steps`.
spec fn is_transposed(before: Part, after: Part, steps: Int) -> Bool {
  before.bars.size == after.bars.size
    and before.notes.size == after.notes.size
    and every at, bar in before.bars { after.bars[at].entries == bar.entries }
    and every at, note in before.notes {
      after.notes[at].pitch.step == note.pitch.step
        or after.notes[at].pitch.step == note.pitch.step + steps
    }
}

// This overrules the search, to which a transposed bar may look like another that was there before.
fn are_in_place(before: Part, after: Part) -> Bool {
  if before.bars.size != after.bars.size or before.notes.size != after.notes.size { return false }
  for at, bar in before.bars {
    if after.bars[at].entries != bar.entries { return false }
  }

  moves = List.filled_by(before.notes.size, at => {
    after.notes[at].pitch.step - before.notes[at].pitch.step
  })

  interval = moves.first_where(steps => steps != 0) else return true
  moves.all(steps => steps == 0 or steps == interval)
}

// The bar lines that no note has crossed, up to the final one.
fn shared_bar_lines(before: [Piece], after: [Piece]) -> List<Cut> {
  (first, last) = (Cut { before: 0, after: 0 }, Cut { before: before.size, after: after.size })

  // If only bar lines and line breaks have moved, a bar that equals an old one would just mislead.
  if sounds(before) == sounds(after) { return [last] }

  edges = pairing.pair_up(before, after).flat_map(pair => [pair.start, pair.end]) + [last]
  var found = List<Cut>(), start = first, previous: Stretch? = none
  for end in edges {
    if end == start { continue }
    next = Stretch {
      before: sounds(before[start.before..end.before]),
      after: sounds(after[start.after..end.after]),
    }

    if previous is some(earlier) and are_apart(earlier, next) { found.push(start) }
    (start, previous) = (end, next)
  }

  found + [last]
}

// Some bars that were matched, or the gap between two matches.
type Stretch { before: List<Sound>, after: List<Sound> }

fn Stretch.difference(self) -> Int { effort.difference(@before, @after) }

fn Stretch.is_gap(self) -> Bool { @before.is_empty() or @after.is_empty() }

fn Stretch.is_recognized(self) -> Bool { not @is_gap() and effort.are_alike(@before, @after) }

// Two neighbors have traded notes if they differ less when they're taken together. Beside a gap it
// has to be by more than a correction, or a new bar could take a note from a corrected one.
fn are_apart(one: Stretch, next: Stretch) -> Bool {
  if one.before == one.after or next.before == next.after { return true }
  if not one.is_recognized() and not next.is_recognized() { return false }
  together = Stretch { before: one.before + next.before, after: one.after + next.after }
  saving = one.difference() + next.difference() - together.difference()
  if one.is_gap() or next.is_gap() { saving <= effort.correction_cost } else { saving < 0 }
}

fn sounds(pieces: [Piece]) -> List<Sound> { pieces.flat_map(piece => piece.sounds) }

// A bar belongs to the line of text where it begins.
fn bars(part: Part) -> List<Piece> {
  List.filled_by(part.bars.size, index => {
    bar = part.bars[index]
    is_first = part.bars.get(index - 1)?.line != bar.line
    details = Details {
      setting: (bar.clef, bar.key, bar.meter),
      ties: ties(part, bar.entries),
      repeat_signs: (bar.starts_repeat, bar.ends_repeat, bar.ending),
    }

    Piece { sounds: bar.entries.map(entry => sound(part, entry)), is_bar: true, is_first, details }
  })
}

// Some notes and rests, with their indexes among the part's notes. A rest has none.
type Notes { pieces: List<Piece> = [], indexes: List<Size?> = [] }

fn notes(part: Part, stretch: [Bar]) -> Notes {
  var found = Notes {}
  for bar in stretch {
    for place, entry in bar.entries {
      found.pieces.push(Piece {
        sounds: [sound(part, entry)],
        is_bar: false,
        is_first: place == 0,
        details: Details { ties: ties(part, [entry]) },
      })

      found.indexes.push(entry.note)
    }
  }

  found
}

fn ties(part: Part, entries: [Entry]) -> List<Size> {
  var places = List<Size>()
  for place, entry in entries {
    if entry.note is some(at) and part.notes[at].starts_tie { places.push(place) }
  }

  places
}

fn sound(part: Part, entry: Entry) -> Sound {
  length = entry.length.ticks()
  at = entry.note else return Sound { pitch: -1, length }
  pitch = part.notes[at].pitch
  Sound { pitch: pitch.step * Accidental.all.size + Int(pitch.accidental), length }
}
