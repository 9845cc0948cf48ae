// Types repeat signs in any order, since the editor draws its text whatever the mistakes.
import random
import ./rules/melody
import ./rules/note { held_from }
import ./rules/review { Review }
import ./staff/layout { Score }
import ./text/lilypond
import ./text/parse { Parsed, parse }
import ./text/wording

const music: List<Text> = ["f4", "fis4", "fis2", "fis2~", "r4", "|", "|", "|\nkey: G-Dur\n"]
const signs: List<Text> = ["|:", ":|", ":|:", "| [1", ":| [2", "[1", "[2", "fis2~ |: fis"]

test "any signs can be drawn, and any that are accepted can be reviewed and played" (seed: u32) {
  var rng = random.new(seed)
  for _ in 0..50 {
    words = List.filled_by(rng.below(12), _ => {
      if rng.chance(0.7) { music[rng.below(music.size)] } else { signs[rng.below(signs.size)] }
    })

    parsed = parse("time: 2/4\n{words.join(" ")}")
    review = Review(parsed.music)
    lines = Score { part: parsed.part, printed: review.printed() }.lay_out_all(300.0)
    expect lines.sum(line => line.heads.size) == parsed.part.notes.size
    expect review.queue().size <= parsed.part.notes.size
    if parsed.has_errors() { continue }
    expect_well_formed(parsed)
    expect parsed.part.notes.count(note => note.starts_tie) == words.count(word => word.has('~'))
    file = lilypond.write(parsed.part, review.printed())
    expect file.bytes.count(byte => byte == '{') == file.bytes.count(byte => byte == '}')
  }
}

fn expect_well_formed(parsed: Parsed) {
  (notes, playings) = (parsed.part.notes, parsed.music.playings)
  for at, note in notes {
    expect not wording.reasons(parsed, at).is_empty()
    expect not melody.around(parsed.part, parsed.music, at, true).is_empty()

    // The proof that each needed sign matters takes this for granted.
    if note.follows is not none {
      expect notes[at - 1].bar != note.bar and not note.is_in_second_half
    }
  }

  // No tie leads out of a section, or back to its start.
  for bar in parsed.part.bars {
    if bar.ends_repeat and bar.entries.last()?.note is some(at) { expect not notes[at].starts_tie }
  }

  // A tied note is played straight after the one that it's tied from, except on going back to it.
  for index, playing in playings {
    at = playing.note
    start = held_from(notes, at) else continue
    is_played_again = playings[..index].any(earlier => earlier.note == at)
    expect (playings.get(index - 1)?.note == start)
      == not (is_played_again and notes[at].opens_section)
  }
}
