// One line of music, ready to draw. A staff space is 10 units, and y runs down from the middle
// line.
import ../rules/pitch { Accidental }
import ../rules/rhythm { Value }
import ./glyphs

pub type MarkKind =
  | clef
  | signature
  | bar_line
  | repeat_start
  | repeat_end
  | ending
  | ledger
  | rest
  | dot
  | stem
  | flag
  | beam
  | tie
  | gap

pub data Mark { kind: MarkKind, path: Text, x: F64, y: F64 }

pub type LabelKind = bar_number | meter | triplet | ending
pub data Label { kind: LabelKind, text: Text, x: F64, y: F64 }

// A note's head and sign are kept apart from the other marks, so that a view can color them.
pub data Head {
  key note: Size,
  x: F64,
  y: F64,
  value: Value,
  sign: Accidental?,
  is_bracketed: Bool,
}

// The room that a sign takes to the left of its head.
pub fn sign_room(sign: Accidental, is_bracketed: Bool) -> F64 {
  glyphs.sign_width(sign) + 4.0 + (if is_bracketed { 2.0 * glyphs.bracket_width } else { 0.0 })
}

pub fn Head.left(self) -> F64 {
  @x - glyphs.head_radius(@value) - (@sign.map(sign => sign_room(sign, @is_bracketed)) else 0.0)
}

pub data System {
  width: F64 = 0.0,
  top: F64 = -50.0,
  bottom: F64 = 44.0,
  marks: List<Mark> = [],
  labels: List<Label> = [],
  heads: List<Head> = [],
}

pub fn System.mark(edit self, kind: MarkKind, path: Str, x: F64 = 0.0, y: F64 = 0.0) {
  @marks.push(Mark { kind, path, x, y })
}

pub fn System.label(edit self, kind: LabelKind, text: Str, x: F64, y: F64) {
  @labels.push(Label { kind, text, x, y })
}

// Makes the system tall enough for something at this height.
pub fn System.reach(edit self, y: F64, margin: F64) {
  @top = min(@top, y - margin)
  @bottom = max(@bottom, y + margin)
}
