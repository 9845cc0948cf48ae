// The music symbols, drawn here because few devices have a music font. A staff space is 10 units.
// A symbol's origin is at its left, on its line, but note heads are centered on theirs.
import ../rules/part { Clef }
import ../rules/pitch { Accidental }
import ../rules/rhythm { Value }
import ./pen { disc, slab, stroke, upright }

const treble_clef = disc(8.6, 20.6, 3.9) + stroke([
  (12.0, 6.0, 0.6), (8.8, 1.2, 1.6), (10.2, -4.6, 3.0), (16.0, -7.3, 4.0), (22.3, -4.0, 3.3),
  (24.0, 3.0, 2.2), (20.5, 8.6, 1.3), (13.5, 10.3, 1.0), (5.5, 7.0, 1.5), (1.8, -1.0, 2.5),
  (4.2, -10.0, 3.8), (11.0, -18.0, 4.0), (17.3, -25.5, 2.8), (19.5, -34.0, 1.6),
  (17.2, -41.5, 2.4), (13.0, -38.0, 2.6), (11.0, -30.0, 1.4), (12.5, -19.0, 1.2),
  (15.5, -3.0, 1.2), (18.4, 13.0, 1.2), (18.6, 21.0, 1.2), (14.0, 25.8, 1.1), (7.4, 23.6, 1.4),
])

const bass_clef = disc(5.4, 0.4, 4.0) + disc(26.0, -5.0, 1.9) + disc(26.0, 5.0, 1.9) + stroke([
  (2.2, 0.0, 1.4), (4.0, -6.8, 1.4), (11.0, -9.7, 1.3), (17.4, -6.4, 3.6), (19.2, 1.5, 4.8),
  (16.0, 11.0, 3.4), (9.0, 18.5, 1.8), (0.5, 23.5, 0.6),
])

const c_clef = upright(2.4, -20.0, 20.0, 4.8)
  + upright(7.6, -20.0, 20.0, 1.4)
  + c_clef_half(1.0)
  + c_clef_half(-1.0)

fn c_clef_half(side: F64) -> Text {
  wedge = [(8.2, 0.0, 1.0), (11.4, 3.4, 2.2), (13.0, 8.0, 1.0)]
  bowl = [
    (13.0, 8.0, 0.9), (15.0, 4.6, 1.0), (19.0, 3.8, 1.4), (23.0, 7.0, 3.8), (23.8, 12.5, 4.4),
    (21.6, 17.8, 2.6), (17.0, 19.6, 1.1), (12.6, 17.4, 1.2),
  ]
  stroke(wedge.map(((x, y, width)) => (x, y * side, width)))
    + stroke(bowl.map(((x, y, width)) => (x, y * side, width)))
    + disc(14.2, 15.4 * side, 2.7)
}

pub table clef(kind: Clef) -> Str {
  :treble         => treble_clef
  :alto or :tenor => c_clef
  :bass           => bass_clef
}

const sharp = upright(2.8, -12.6, 14.0, 1.2)
  + upright(7.0, -14.0, 12.6, 1.2)
  + slab(0.0, -3.2, 9.8, -6.2, 2.9)
  + slab(0.0, 6.2, 9.8, 3.2, 2.9)

const natural = upright(0.6, -13.5, 6.6, 1.2)
  + upright(6.2, -6.6, 13.5, 1.2)
  + slab(0.0, -3.6, 6.8, -5.4, 2.8)
  + slab(0.0, 5.4, 6.8, 3.6, 2.8)

fn flat_at(x: F64) -> Text {
  bowl = [(0.8, -1.8, 0.9), (4.0, -4.3, 1.5), (6.8, -2.2, 2.9), (5.2, 2.2, 2.3), (0.5, 6.4, 0.9)]
  upright(x + 0.6, -17.5, 6.6, 1.3) + stroke(bowl.map(nib => (x + nib.0, nib.1, nib.2)))
}

const flat = flat_at(0.0)
const double_flat = flat + flat_at(8.0)

const double_sharp = "M0-5H3.2L3.6-2.4 5-1 6.4-2.4 6.8-5H10V-1.8L7.4-1.4 6 0 7.4 1.4 10 1.8V5H6.8"
  + "L6.4 2.4 5 1 3.6 2.4 3.2 5H0V1.8L2.6 1.4 4 0 2.6-1.4 0-1.8Z"

pub table sign(accidental: Accidental) -> Str {
  :double_flat  => double_flat
  :flat         => flat
  :natural      => natural
  :sharp        => sharp
  :double_sharp => double_sharp
}

pub table sign_width(accidental: Accidental) -> F64 {
  :double_flat            => 16.2
  :flat                   => 8.2
  :natural                => 6.8
  :sharp or :double_sharp => 10.0
}

pub const bracket_width = 5.5

pub const open_bracket =
  stroke([(4.4, -11.0, 0.5), (1.6, -5.5, 1.2), (0.8, 0.0, 1.5), (1.6, 5.5, 1.2), (4.4, 11.0, 0.5)])

pub const close_bracket =
  stroke([(1.1, -11.0, 0.5), (3.9, -5.5, 1.2), (4.7, 0.0, 1.5), (3.9, 5.5, 1.2), (1.1, 11.0, 0.5)])

const black_head = "M-5.8 2.7A6.4 4.5 -25 1 1 5.8-2.7A6.4 4.5 -25 1 1-5.8 2.7Z"
const half_head = black_head + "M-4.6 2.9A5.4 2 -32 1 0 4.6-2.9A5.4 2 -32 1 0-4.6 2.9Z"

const whole_head = "M-8.4 0A8.4 5 0 1 1 8.4 0A8.4 5 0 1 1-8.4 0Z"
  + "M-2.5-3.6A4.4 3 55 1 0 2.5 3.6A4.4 3 55 1 0-2.5-3.6Z"

pub table head(value: Value) -> Str {
  :whole => whole_head
  :half  => half_head
  else   => black_head
}

pub table head_radius(value: Value) -> F64 {
  :whole => 8.4
  else   => 6.1
}

const quarter_rest = stroke([(-2.6, -15.0, 0.8), (3.4, -7.6, 1.2)])
  + stroke([(3.0, -8.2, 1.4), (0.6, -5.0, 4.8), (-0.4, -2.4, 4.8), (-2.4, 0.6, 1.4)])
  + stroke([(-2.6, 0.0, 1.2), (3.6, 7.6, 1.0)])
  + stroke([(3.6, 7.6, 0.8), (-1.0, 6.4, 2.8), (-3.0, 9.4, 3.0), (0.2, 15.0, 0.6)])

// A rest is centered on the middle line.
pub fn rest(value: Value) -> Text {
  match value {
    :whole => slab(-6.0, -7.5, 6.0, -7.5, 5.0)
    :half => slab(-6.0, -2.5, 6.0, -2.5, 5.0)
    :quarter => quarter_rest
    :eighth | :sixteenth | :thirty_second => hooked_rest(value.flags)
  }
}

fn hooked_rest(hooks: Int) -> Text {
  var path = ""
  for hook in 0..hooks {
    (x, y) = (-2.8 * F64(hook), 10.0 * F64(hook - hooks / 3))
    path += disc(x - 2.4, y - 4.6, 2.7)
    path += stroke([(x - 3.0, y - 2.8, 1.2), (x + 1.4, y - 3.0, 1.1), (x + 5.0, y - 7.0, 0.8)])
    path += stroke([(x + 5.0, y - 7.0, 1.0), (x + 0.2, y + 10.0, 1.4)])
  }

  path
}

test "every outline is made of real numbers" (kind: Clef, accidental: Accidental, value: Value) {
  expect not (clef(kind) + sign(accidental) + rest(value)).lower_ascii().contains("nan")
}
