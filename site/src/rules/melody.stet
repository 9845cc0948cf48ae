// What the music round a spot sounds like.
import ./approach
import ./music { Music }
import ./note { held_from }
import ./part { Part }
import ./pitch { Pitch }

// `start` and `end` are in ticks.
pub data Tone { midi_number: Int, start: Int, end: Int }

// The bars that lead to the note as they're played, on the later pass if each has its own risks.
pub fn around(part: Part, music: Music, spot: Size, is_misread: Bool) -> List<Tone> {
  heard = approach.all_to(part, music, spot).last() else panic("every note is played")
  var tones = List<Tone>(), end = 0, last: Size? = none
  for visit in heard.start..heard.end {
    for entry in part.bars[music.route[visit].bar].entries {
      start = end
      end += entry.length.ticks()
      at = entry.note else continue
      written = part.notes[at].pitch
      if is_misread and at == spot and visit == heard.visit and heard.misread is some(accidental) {
        tones.push(Tone { midi_number: Pitch { ..written, accidental }.midi_number(), start, end })
      } else if last is not none and held_from(part.notes, at) == last {
        tones[tones.size - 1].end = end
      } else {
        tones.push(Tone { midi_number: written.midi_number(), start, end })
      }

      last = at
    }
  }

  tones
}
