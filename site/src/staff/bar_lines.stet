// What stands between bars: a bar line, the next bar's number, and any gap.
import ../rules/part { Bar }
import ./pen { slab, upright }
import ./system { System }

const gap_width = 22.0

// Ends the bar at `index`.
pub fn draw(edit line: System, bars: [Bar], index: Size) {
  line.mark(:bar_line, outline(bars, index), line.width)
}

fn outline(bars: [Bar], index: Size) -> Text {
  if index + 1 == bars.size or bars[index].ends_repeat {
    return upright(-2.2, -20.5, 20.5, 4.4) + upright(-8.0, -20.0, 20.0, 1.2)
  }

  single = upright(-0.6, -20.5, 20.5, 1.2)
  if bars[index + 1].key.signature == bars[index].key.signature { return single }
  single + upright(-5.0, -20.0, 20.0, 1.2)
}

// The upbeat is bar 0, and shows no number.
pub fn draw_number(edit line: System, number: Int) {
  if number > 0 { line.label(:bar_number, "{number}", line.width, -36.0) }
}

// It stands for bars that are left out, and hides the staff's lines.
pub fn draw_gap(edit line: System) {
  line.mark(:gap, slab(0.0, 0.0, gap_width, 0.0, 44.0), line.width)
  line.width += gap_width
}
