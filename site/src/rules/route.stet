// The order in which a part's bars are played.
import ./part { Bar }
import ./split_bars

// One playing of the bar at index `bar`. `played_bar` counts the bars as if the part were written
// out, so the halves of a split bar have the same one.
pub data Visit { bar: Size, played_bar: Size }

pub fn through(bars: [Bar]) -> List<Visit> {
  order = playing_order(bars)
  var route = List<Visit>(), played_bar = 0
  for at, is_second_half in split_bars.played_second_halves(bars, order) {
    if at > 0 and not is_second_half { played_bar += 1 }
    route.push(Visit { bar: order[at], played_bar })
  }

  route
}

pub fn playing_order(bars: [Bar]) -> List<Size> {
  // No bar is left out, and the player never jumps unless a sign says so.
  claim every index in 0..bars.size { result.has(index) }
  claim obeys_signs(bars, result)

  var order = List<Size>(), section_start = 0
  for index, bar in bars {
    invariant if order.last() is some(last) { leads_on(bars, last, index) }

    if bar.starts_repeat { section_start = index }
    order.push(index)
    if not bar.ends_repeat { continue }
    for again in section_start..=index {
      invariant order.last() is some(last) and (last == index or leads_on(bars, last, again))

      if bars[again].ending != :first { order.push(again) }
    }

    section_start = index + 1
  }

  order
}

spec fn obeys_signs(bars: [Bar], order: [Size]) -> Bool {
  every at in 1..order.size {
    (from, to) = (order[at - 1], order[at])
    leads_on(bars, from, to) or (to <= from < bars.size and bars[from].ends_repeat)
  }
}

// Nothing but a first ending lies between the two bars.
spec fn leads_on(bars: [Bar], from: Int, to: Int) -> Bool {
  0 <= from < to <= bars.size and every skipped in from + 1..to { bars[skipped].ending == :first }
}
