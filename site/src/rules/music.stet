// A part's notes, both as they're printed and as they're played.
import ./note { Note, held_from, is_held }
import ./part { Part }
import ./pitch { Signature }
import ./route { Visit }

// One playing of a note, as indexes into the printed notes and into the route.
pub data Playing { note: Size, visit: Size }

// A section is played just twice.
pub type Passes = List<Size> where it.size <= 2

pub type Music {
  pub readonly notes: List<Note>,
  pub readonly route: List<Visit>,
  // The notes as if the part were written out, and which printed note each of those is.
  pub readonly played: List<Note>,
  pub readonly playings: List<Playing>,
  // Where each printed note comes among the played ones.
  pub readonly playings_of: List<Passes>,
}
  claim @playings.size == @played.size and @playings_of.size == @notes.size
  // Each playing has the pitch and the key that are printed.
  claim every index, playing in @playings {
    playing.note < @notes.size
      and @played[index].pitch == @notes[playing.note].pitch
      and @played[index].signature == @notes[playing.note].signature
  }
  claim every index, playing in @playings { @playings_of[playing.note].has(index) }
  claim every at, indexes in @playings_of {
    every index in indexes { index < @playings.size and @playings[index].note == at }
  }

pub fn Music.new(part: Part) -> Music {
  claim result.notes == part.notes

  // A note is held just when it's played straight after the one that it's tied from.
  claim every index in 1..result.played.size {
    (before, at) = (result.playings[index - 1].note, result.playings[index].note)
    is_held(result.played, index) == (held_from(part.notes, at) == before)
  }

  // No tie is ever played back through a repeat sign.
  claim every index in 1..result.played.size {
    if result.playings[index].note <= result.playings[index - 1].note {
      not is_held(result.played, index)
    }
  }

  visits = route.through(part.bars)
  var played = List<Note>(), playings = List<Playing>(), rest_signatures = List<Signature>()
  var playings_of: List<Passes> = List.filled(part.notes.size, [])
  for index, visit in visits {
    invariant holds_as_printed(part.notes, played, playings)

    bar = part.bars[visit.bar]
    if bar.entries.all(entry => entry.note is none) { rest_signatures.push(bar.key.signature) }
    for entry in bar.entries {
      invariant holds_as_printed(part.notes, played, playings)

      at = entry.note else continue

      // A tie into a first ending may lead nowhere the second time.
      if playings.last() is some(last) {
        played[played.size - 1].starts_tie = held_from(part.notes, at) == last.note
      }

      playings_of[at].push(played.size)
      playings.push(Playing { note: at, visit: index })
      played.push(Note {
        ..part.notes[at],
        bar: visit.played_bar,
        follows: none,
        rest_signatures: replace(edit rest_signatures, []),
        is_in_second_half: false,
        opens_section: false,
      })
    }
  }

  Music { notes: part.notes, route: visits, played, playings, playings_of }
}

// A step toward the claims on `Music.new`. Two notes are tied in playing just if they are on paper.
spec fn holds_as_printed(notes: [Note], played: [Note], playings: [Playing]) -> Bool {
  played.size == playings.size
    and every index, playing in playings {
      playing.note < notes.size
        and played[index].follows is none
        and played[index].pitch == notes[playing.note].pitch
    }
    and every index in 1..played.size {
      played[index - 1].starts_tie
        == (held_from(notes, playings[index].note) == playings[index - 1].note)
    }
}

// Whether the bar that's played after this visit isn't the next one on paper.
pub fn Music.jumps_after(self, visit: Size) -> Bool {
  @route.get(visit + 1) is some(next) and next.bar != @route[visit].bar + 1
}
