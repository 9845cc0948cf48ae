// The clef, key and time that open a line, or a bar where they change.
import ../rules/part { Bar, Clef }
import ../rules/pitch { Accidental, Signature }
import ./glyphs
import ./system { System }

table clef_y(clef: Clef) -> F64 {
  :treble         => 10.0
  :alto           => 0.0
  :tenor or :bass => -10.0
}

// Adds whatever the bar needs, after the one at `before`, to the end of the system. A key
// that `is_announced` on the line before has already canceled the old one.
pub fn draw(
  edit system: System,
  bars: [Bar],
  index: Size,
  before: Size?,
  starts_line: Bool,
  is_announced: Bool = false,
) {
  (bar, previous) = (bars[index], bars[before else index])
  if starts_line or bar.clef != previous.clef {
    system.mark(:clef, glyphs.clef(bar.clef), system.width + 7.0, clef_y(bar.clef))
    system.width += 36.0
  }

  if starts_line or bar.key.signature != previous.key.signature {
    canceled = if is_announced { 0 } else { previous.key.signature }
    draw_key(edit system, bar.clef, canceled, bar.key.signature)
  }

  if bar.meter is some(meter) and (before is none or bar.meter != previous.meter) {
    system.label(:meter, "{meter.beats}", system.width + 16.0, -1.0)
    system.label(:meter, "{meter.unit.number}", system.width + 16.0, 19.0)
    system.width += 28.0
  }
}

fn draw_key(edit system: System, clef: Clef, before: Signature, signature: Signature) {
  system.width += 6.0
  shared = if before * signature > 0 { min(before.abs(), signature.abs()) } else { 0 }
  draw_signs(edit system, :natural, heights(clef, before)[shared..])
  draw_signs(edit system, if signature > 0 { :sharp } else { :flat }, heights(clef, signature))
}

fn draw_signs(edit system: System, sign: Accidental, steps: [Int]) {
  for step in steps {
    system.mark(:signature, glyphs.sign(sign), system.width, F64(-5 * step))
    system.width += glyphs.sign_width(sign) + 2.0
  }
}

// How many steps above the middle line each of a signature's signs stands.
fn heights(clef: Clef, signature: Signature) -> List<Int> {
  all = match (clef, signature > 0) {
    (:treble, true) => [4, 1, 5, 2, -1, 3, 0]
    (:treble, false) => [0, 3, -1, 2, -2, 1, -3]
    (:alto, true) => [3, 0, 4, 1, -2, 2, -1]
    (:alto, false) => [-1, 2, -2, 1, -3, 0, -4]
    (:tenor, true) => [-2, 2, -1, 3, 0, 4, 1]
    (:tenor, false) => [1, 4, 0, 3, -1, 2, -2]
    (:bass, true) => [2, -1, 3, 0, -3, 1, -2]
    (:bass, false) => [-2, 1, -3, 0, -4, -1, -5]
  }

  all[..signature.abs()]
}
