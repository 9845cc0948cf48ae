// The music that leads up to a note, to show and to play.
import ./causes
import ./music { Music }
import ./part { Part }
import ./pitch { Accidental }
import ./risks { Risk, risks_of_playing }

// How one playing of a note is reached. `start`, `visit` and `end` are indexes into the route: the
// stretch runs from `start` up to `end`, and has the note at `visit`.
pub data Approach {
  start: Size,
  visit: Size,
  end: Size,
  risks: List<Risk>,
  // The likely mistake, which is that of a risk from a jump if there's one.
  misread: Accidental?,
  // The printed bars to draw, which are the note's own, the one before, and any that's jumped from.
  bars: List<Size>,
  // The notes on which the staff shows a jump back landing, so that no tie leads into them.
  landings: List<Size>,
}

// There's just one, unless each pass has a risk that the other lacks.
pub fn all_to(part: Part, music: Music, at: Size) -> List<Approach> {
  passes = music.playings_of[at].map(playing => to_playing(part, music, playing))
  for one in passes {
    if passes.all(other => other.risks.all(risk => one.risks.has(risk))) { return [one] }
  }

  passes
}

fn to_playing(part: Part, music: Music, playing: Size) -> Approach {
  (at, visit) = (music.playings[playing].note, music.playings[playing].visit)
  played_bar = music.route[visit].played_bar
  near = music.route.partition_point(one => one.played_bar < played_bar - 1)
  reads_on = music.route.get(visit + 1)?.played_bar == played_bar and not music.jumps_after(visit)
  end = if reads_on { visit + 2 } else { visit + 1 }

  // A key can change at a jump, and its first note come many bars later.
  risks = risks_of_playing(music, playing)
  jumps = risks.filter_map(risk => causes.jump(part, music, at, risk))
  far = jumps.filter(jump => jump < near).sorted()
  telling = risks.first_where(risk => causes.jump(part, music, at, risk) is not none)
  bars = last_of_each(
    far.map(jump => music.route[jump].bar) + music.route[near..end].map(one => one.bar)
  )

  Approach {
    start: far.first() else near,
    visit,
    end,
    risks,
    misread: (if telling is none { risks.first() } else { telling })?.misread,
    bars,
    landings: landings(part, bars, jumps.map(jump => music.route[jump + 1].bar)),
  }
}

// A short section is drawn in printed order, and then shows its jump only as the way that a risk
// comes. `jumped_to` has the bars that such jumps lead to.
fn landings(part: Part, bars: [Size], jumped_to: [Size]) -> List<Size> {
  var notes = List<Size>()
  for place, bar in bars {
    at = part.bars[bar].entries[0].note else continue
    follows_later_bar = place > 0 and bars[place - 1] > bar
    if part.notes[at].opens_section and (follows_later_bar or jumped_to.has(bar)) { notes.push(at) }
  }

  notes
}

// A short section's bar may be played twice in so few, but it's drawn once.
fn last_of_each(bars: [Size]) -> List<Size> {
  var kept = List<Size>()
  for place, bar in bars {
    if not bars[place + 1..].has(bar) { kept.push(bar) }
  }

  kept
}
