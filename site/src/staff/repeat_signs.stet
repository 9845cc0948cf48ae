// Repeat signs, and the brackets over endings.
import ../rules/part { Bar }
import ./pen { disc, slab, upright }
import ./system { System }

// The room that a sign's dots take, beside its bar line.
pub const dots_width = 12.0

const hook_length = 15.0

fn dots(x: F64) -> Text { disc(x, -5.0, 2.3) + disc(x, 5.0, 2.3) }

// Its thick line lies over any bar line that the system ends with, so :|: has just one.
pub fn draw_start(edit system: System) {
  lines = upright(-2.2, -20.5, 20.5, 4.4) + upright(3.6, -20.0, 20.0, 1.2)
  system.mark(:repeat_start, lines + dots(9.2), system.width)
  system.width += dots_width
}

// This is just the dots, since the bar line is the same as a final one.
pub fn draw_end(edit system: System) {
  system.width += dots_width
  system.mark(:repeat_end, dots(-13.6), system.width)
}

// Where the bar at `index` lies in its system. It's resumed if it begins the staff, or follows
// a gap.
pub data Extent { index: Size, left: F64, right: F64, is_resumed: Bool }

// The brackets go above all else, so they're drawn last.
pub fn draw_endings(edit system: System, bars: [Bar], extents: [Extent]) {
  y = system.top - hook_length
  for extent in extents {
    bar = bars[extent.index]
    ending = bar.ending else continue
    opens = bars.get(extent.index - 1)?.ending != ending
    left = extent.left + (if opens { 2.0 } else { 0.0 })
    right = extent.right - (if bar.ends_repeat or ending == :second { 4.0 } else { 0.0 })
    var path = slab(left, 0.0, right, 0.0, 1.2)
    if opens { path += upright(left, -0.6, hook_length, 1.2) }
    if bar.ends_repeat { path += upright(right, -0.6, hook_length, 1.2) }
    system.mark(:ending, path, 0.0, y)
    if opens or extent.is_resumed {
      system.label(:ending, "{Int(ending) + 1}.", left + 11.0, y + hook_length - 1.0)
    }

    system.reach(y, 4.0)
  }
}
