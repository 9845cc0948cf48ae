// A split bar is two short bars round a repeat sign that together fill one bar.
//
// Three things ask which bars pair up. They all go by `are_halves`, and differ on purpose:
// - Numbers and needed signs go by the paper, so they pair only neighbors.
// - Risks and parallels go by what's played, so they also pair bars across a jump. One playing of a
//   bar can be in only one pair, or the bar that they make would be too long.
// - A warning only asks whether a short bar is ever filled, so any pair that's played in a row will
//   do.
import ./part { Bar, Part }

fn are_halves(first: Bar, second: Bar) -> Bool {
  (first.ends_repeat or second.starts_repeat)
    and first.meter == second.meter
    and first.meter?.ticks() == first.ticks() + second.ticks()
}

// Marks each bar that fills the one before it on paper, along with its notes.
pub fn mark_on_paper(edit part: Part) {
  for index in 1..part.bars.size {
    // Nobody plays on from a first ending to the bar that's printed after it.
    is_second_half =
      part.bars[index - 1].ending != :first and are_halves(part.bars[index - 1], part.bars[index])
    second_halves = part.bars[index - 1].second_halves + (if is_second_half { 1 } else { 0 })
    part.bars[index].is_second_half = is_second_half
    part.bars[index].second_halves = second_halves
    if not is_second_half { continue }
    for entry in part.bars[index].entries {
      if entry.note is some(at) { part.notes[at].is_in_second_half = true }
    }
  }
}

// For each place in the playing order, whether its bar is played as a second half.
pub fn played_second_halves(bars: [Bar], order: [Size]) -> List<Bool> {
  var found = List.filled(order.size, false)
  for at in 1..order.size {
    found[at] = not found[at - 1] and are_halves(bars[order[at - 1]], bars[order[at]])
  }

  found
}

// The short bars that are filled by one that's played just before or just after them.
pub fn ever_filled(bars: [Bar], order: [Size]) -> Set<Size> {
  var found = Set<Size>()
  for at in 1..order.size {
    if not are_halves(bars[order[at - 1]], bars[order[at]]) { continue }
    found.add(order[at - 1])
    found.add(order[at])
  }

  found
}
