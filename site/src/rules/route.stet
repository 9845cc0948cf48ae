// The order in which a part's bars are played.
import ./part { Bar, are_halves }

// One playing of the bar at index `bar`. `played_bar` counts the bars as if the part were written
// out, so the halves of a split bar have the same one.
pub data Visit { bar: Size, played_bar: Size }

pub fn through(bars: [Bar]) -> List<Visit> {
  var route = List<Visit>(), played_bar = 0, lone_bar: Size? = none
  for bar in playing_order(bars) {
    if lone_bar.take() is some(before) and are_halves(bars[before], bars[bar]) {
      route.push(Visit { bar, played_bar })
      continue
    }

    if not route.is_empty() { played_bar += 1 }
    lone_bar = bar
    route.push(Visit { bar, played_bar })
  }

  route
}

pub fn playing_order(bars: [Bar]) -> List<Size> {
  var order = List<Size>(), section_start = 0
  for index, bar in bars {
    if bar.starts_repeat { section_start = index }
    order.push(index)
    if not bar.ends_repeat { continue }
    for again in section_start..=index {
      if bars[again].ending != :first { order.push(again) }
    }

    section_start = index + 1
  }

  order
}
