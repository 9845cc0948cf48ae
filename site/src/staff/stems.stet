// A bar's stems, with their flags, beams and triplet numbers.
import ../rules/part { Bar }
import ../rules/rhythm { Length, whole_note_ticks }
import ../rules/triplets { Triplet }
import ./pen { slab, stroke, upright }
import ./system { System }

const stem_length = 34.0
const stem_offset = 5.5
const beam_spacing = 7.5

// A note or a rest whose place is known. `tick` counts from the bar's first beat.
pub data Placed { x: F64, y: F64, length: Length, tick: Int, is_rest: Bool }

fn Placed.flags(self) -> Int {
  if @is_rest { 0 } else { @length.value.flags }
}

// Returns which way each entry's stem points: -1 for up, and 1 for down.
pub fn draw(edit system: System, bar: Bar, entries: [Placed], triplets: [Triplet]) -> List<F64> {
  beat = beam_span(bar)
  var directions = List<F64>(), start = 0
  for end in 1..=entries.size {
    if entries.get(end) is some(next) and are_beamed(entries[end - 1], next, beat) { continue }
    group = entries[start..end]
    direction = if group.sum(entry => entry.y) > 0.0 { -1.0 } else { 1.0 }
    draw_group(edit system, group, direction)
    directions.grow_by(group.size, direction)
    start = end
  }

  for triplet in triplets {
    draw_number(edit system, entries[triplet.first..=triplet.last], -directions[triplet.first])
  }

  directions
}

// The ticks that one beam may cover.
fn beam_span(bar: Bar) -> Int {
  quarter = whole_note_ticks / 4
  meter = bar.meter else return quarter
  is_compound = meter.beats % 3 == 0 and meter.unit.flags > 0
  is_waltz =
    meter.beats == 3 and bar.entries.all(entry => entry.length == Length { value: :eighth })
  if is_compound or is_waltz { 3 * whole_note_ticks / meter.unit.number } else { quarter }
}

fn are_beamed(first: Placed, second: Placed, beat: Int) -> Bool {
  first.flags() > 0 and second.flags() > 0 and first.tick / beat == second.tick / beat
}

// The line on which a group's stems end.
type Tips { x: F64, y: F64, slope: F64 }

fn Tips.y_at(self, x: F64) -> F64 { @y + @slope * (x - @x) }

// It follows the tune gently, and lies far enough out for each stem to have its full length and
// to reach the middle line.
fn find_tips(group: [Placed], direction: F64) -> Tips {
  (first, last) = (group[0], group[group.size - 1])
  rise = ((last.y - first.y) / 2.0).clamp(-10.0, 10.0)
  slope = if group.size > 1 { rise / (last.x - first.x) } else { 0.0 }
  var tips = Tips { x: first.x - direction * stem_offset, y: first.y, slope }
  for note in group {
    wanted = max(0.0, direction * note.y + stem_length + 4.0 * F64(max(note.flags() - 1, 0)))
    tips.y += direction * max(0.0, wanted - direction * tips.y_at(note.x))
  }

  tips
}

fn draw_group(edit system: System, group: [Placed], direction: F64) {
  if group[0].is_rest or group[0].length.value == :whole { return }
  tips = find_tips(group, direction)
  for at, note in group {
    x = note.x - direction * stem_offset
    system.mark(:stem, upright(0.0, note.y + direction * 1.5, tips.y_at(x), 1.2), x)
    system.reach(tips.y_at(x), 8.0)
    for level in 0..note.flags() {
      inset = -direction * beam_spacing * F64(level)
      if group.size == 1 {
        system.mark(:flag, flag(direction), x, tips.y + inset)
      } else if beam_reach(group, at, level) is some(reach) {
        (left, right) = (min(x, x + reach) - 0.6, max(x, x + reach) + 0.6)
        system.mark(:beam, slab(left, tips.y_at(left), right, tips.y_at(right), 4.8), 0.0, inset)
      }
    }
  }
}

// How far a beam runs from a stem: to the next one, or as a stub if neither neighbor shares it.
fn beam_reach(group: [Placed], at: Size, level: Int) -> F64? {
  if group.get(at + 1) is some(next) and next.flags() > level { return next.x - group[at].x }
  if at == 0 { 10.0 } else if group[at - 1].flags() > level { none } else { -10.0 }
}

fn flag(direction: F64) -> Text {
  curve = [(0.0, 0.0, 1.0), (1.9, 7.0, 3.6), (7.0, 13.5, 2.6), (9.6, 20.5, 1.4), (7.6, 28.0, 0.6)]
  stroke(curve.map(((x, y, width)) => (x, -direction * y, width)))
}

// A triplet's number goes on the side that's opposite its first stem.
fn draw_number(edit system: System, group: [Placed], side: F64) {
  y = side * (max(group.map(member => side * member.y).max() else 0.0, 15.0) + 16.0)
  system.label(:triplet, "3", (group[0].x + group[group.size - 1].x) / 2.0, y + 4.0)
  system.reach(y, 10.0)
}
