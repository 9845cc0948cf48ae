import ../dances { dance }
import ../text/parse { parse }
import ./risks { risks_at }

// The indexes of the bars that are drawn, for each staff.
fn staves(source: Str, at: Size) -> Text {
  parsed = parse("time: 2/4\n{source}")
  all_to(parsed.part, parsed.music, at)
    .map(one => one.bars.map(bar => "{bar}").join(" "))
    .join(", ")
}

test staves {
  "c2 | d | e", 0                                       => "0"
  "c2 | d | e", 2                                       => "1 2"
  "fis2 |: f | g | a :|", 1                             => "0 1"
  "g2 |: f | g | fis :|", 1                             => "3 1"
  "fis2 |: f | g | fes :|", 1                           => "0 1, 3 1"
  "f4 fis :|", 0                                        => "0"
  "c2 | [1 d :| [2 e", 2                                => "0 2"
  "|: g4 | f2 | fis4 :|", 1                             => "2 0 1"
  "|: g4 | a2 | fis4 :|", 2                             => "1 2"
  "fis2 | f4 |: g | a2 :|", 1                           => "0 1 2"
  "key: G-Dur\ng2 | g | g | fis |\nkey: C-Dur\ng :|", 3 => "4 2 3"
}

test "a dance's staves show each risk's cause and jump, and no bar twice" (seed: u32) {
  piece = dance(seed)
  (part, music) = (piece.part, piece.music)
  for at, note in part.notes {
    approaches = all_to(part, music, at)
    expect approaches.all(one => one.bars.has(note.bar) and Set.of(one.bars).size == one.bars.size)
    for risk in risks_at(music, at) {
      shown = approaches.first_where(one => one.risks.has(risk)) else panic("a risk isn't shown")
      if risk.source is some(source) { expect shown.bars.has(part.notes[source].bar) }
      jump = causes.jump(part, music, at, risk) else continue
      expect shown.bars.has(music.route[jump].bar) and shown.start <= jump < shown.visit
    }
  }
}
