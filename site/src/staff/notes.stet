// A note's head, ledger lines and dots, or a rest and its dots. Stems are in stems.stet.
import ../rules/part { Clef, Entry }
import ../rules/rhythm { Length }
import ../rules/signs { Printed }
import ./glyphs
import ./pen { disc, slab }
import ./system { Head, System }

// Returns the height at which it was drawn.
pub fn draw(edit line: System, entry: Entry, printed: [Printed], clef: Clef, x: F64) -> F64 {
  value = entry.length.value
  y = entry.note.map(at => F64(5 * (clef.middle - printed[at].step))) else 0.0
  if entry.note is some(note) {
    (sign, is_bracketed) = (printed[note].sign, printed[note].is_bracketed)
    draw_head(edit line, Head { note, x, y, value, sign, is_bracketed })
  } else {
    line.mark(:rest, glyphs.rest(value), x)
  }

  draw_dots(edit line, entry.length, x, y)
  y
}

fn draw_head(edit line: System, head: Head) {
  radius = glyphs.head_radius(head.value) + 3.2
  for space in 3..=(head.y.abs() / 10.0).floor().to_int_clamped(0, 99) {
    y = F64(if head.y < 0.0 { -10 * space } else { 10 * space })
    line.mark(:ledger, slab(-radius, 0.0, radius, 0.0, 1.4), head.x, y)
  }

  line.reach(head.y, 22.0)
  line.heads.push(head)
}

fn draw_dots(edit line: System, length: Length, x: F64, y: F64) {
  // A dot goes in the note's space, or in the one above its line.
  space_y = (y / 10.0).ceil() * 10.0 - 5.0
  for dot in 1..=length.dots {
    line.mark(
      :dot,
      disc(0.0, 0.0, 1.9),
      x + glyphs.head_radius(length.value) + 5.5 * F64(dot),
      space_y,
    )
  }
}
