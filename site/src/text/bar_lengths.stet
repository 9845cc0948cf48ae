// A missing bar line changes which signs are needed, so a bar of an odd length is worth a warning.
import ../rules/part { Part }
import ../rules/route
import ../rules/split_bars
import ./problem { Problem }
import ./words { Span }

// `starts` has the place where each bar begins.
pub fn warnings(part: Part, starts: [Span]) -> List<Problem> {
  halves = split_bars.ever_filled(part.bars, route.playing_order(part.bars))
  var found = List<Problem>()
  for index, bar in part.bars {
    meter = bar.meter else continue
    if halves.has(index) { continue }
    is_at_an_end = index == 0 or index == part.bars.size - 1
    if bar.ticks() == meter.ticks() or (is_at_an_end and bar.is_short()) { continue }
    fault = if bar.is_short() { "short" } else { "long" }
    message = "Bar {part.bar_number(index)} is too {fault} for {meter.label()}."
    found.push(Problem { span: starts[index], message, is_error: false })
  }

  found
}
