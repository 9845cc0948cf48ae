// What the music round a spot sounds like.
import ./note { is_held }
import ./part { Part }
import ./pitch { Accidental, Pitch }

// `start` and `end` are in ticks.
pub data Tone { midi_number: Int, start: Int, end: Int }

// The note's bar and the one before it, with the note misread if a mistake is given.
pub fn around(part: Part, spot: Size, mistake: Accidental?) -> List<Tone> {
  last_bar = part.notes[spot].bar
  var tones = List<Tone>(), end = 0
  for entry in part.bars[max(last_bar - 1, 0)..=last_bar].flat_map(bar => bar.entries) {
    start = end
    end += entry.length.ticks()
    at = entry.note else continue
    written = part.notes[at].pitch
    if at == spot and mistake is some(accidental) {
      tones.push(Tone { midi_number: Pitch { ..written, accidental }.midi_number(), start, end })
    } else if is_held(part.notes, at) and not tones.is_empty() {
      tones[tones.size - 1].end = end
    } else {
      tones.push(Tone { midi_number: written.midi_number(), start, end })
    }
  }

  tones
}
