// Outlines for SVG paths. They all run clockwise, so that they can overlap without leaving holes.

// A point on the middle of a stroke, as x, y and the stroke's width there.
pub type Nib = (F64, F64, F64)

const samples_between_nibs = 6

pub fn point(x: F64, y: F64) -> Text { "{x.to_fixed(2)} {y.to_fixed(2)}" }

// A bar with upright ends, whose middle runs between two points from left to right.
pub fn slab(left: F64, left_y: F64, right: F64, right_y: F64, thickness: F64) -> Text {
  half = thickness / 2.0
  top = "{point(left, left_y - half)} {point(right, right_y - half)}"
  "M{top} {point(right, right_y + half)} {point(left, left_y + half)}Z"
}

pub fn upright(x: F64, from_y: F64, to_y: F64, thickness: F64) -> Text {
  middle = (from_y + to_y) / 2.0
  slab(x - thickness / 2.0, middle, x + thickness / 2.0, middle, (to_y - from_y).abs())
}

pub fn disc(x: F64, y: F64, radius: F64) -> Text {
  arc = "A{radius} {radius} 0 1 1"
  "M{point(x - radius, y)}{arc} {point(x + radius, y)}{arc} {point(x - radius, y)}Z"
}

// A smooth line through the nibs, which swells and thins as a quill's does.
pub fn stroke(nibs: [Nib]) -> Text {
  line = smoothed(nibs)
  var there = List<Text>(), back = List<Text>()
  for at, (x, y, width) in line {
    (behind, ahead) = (line[max(at - 1, 0)], line[min(at + 1, line.size - 1)])
    (run, rise) = (ahead.0 - behind.0, ahead.1 - behind.1)
    scale = width / 2.0 / (run * run + rise * rise).sqrt()
    there.push(point(x + rise * scale, y - run * scale))
    back.push(point(x - rise * scale, y + run * scale))
  }

  "M{(there + back.reversed()).join(" ")}Z"
}

fn smoothed(nibs: [Nib]) -> List<Nib> {
  last = nibs.size - 1
  List.filled_by(last * samples_between_nibs + 1, sample => {
    at = sample / samples_between_nibs
    share = F64(sample % samples_between_nibs) / F64(samples_between_nibs)
    near = [at - 1, at, at + 1, at + 2].map(index => nibs[index.clamp(0, last)])
    (
      spline(near.map(nib => nib.0), share),
      spline(near.map(nib => nib.1), share),
      spline(near.map(nib => nib.2), share),
    )
  })
}

// A Catmull-Rom curve, between the middle two of four values.
fn spline(values: [F64], share: F64) -> F64 {
  [a, b, c, d] = values else panic("a spline takes four values")
  bend = 2.0 * a - 5.0 * b + 4.0 * c - d + share * (3.0 * (b - c) + d - a)
  b + 0.5 * share * (c - a + share * bend)
}

expect upright(1.0, 4.0, 0.0, 2.0) == "M0.00 0.00 2.00 0.00 2.00 4.00 0.00 4.00Z"
expect stroke([(0.0, 0.0, 2.0), (6.0, 0.0, 4.0)]).contains("6.00 -2.00 6.00 2.00")
