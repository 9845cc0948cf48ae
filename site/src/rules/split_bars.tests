// Where the three ways of pairing bars agree, and where they're meant to differ.
import ../text/parse { parse }
import ./route

// The second halves on paper, the second halves as they're played, and the bars that get no
// warning.
fn pairings(source: Str) -> (List<Size>, List<Size>, List<Size>) {
  bars = parse("time: 2/4\n{source}").part.bars
  order = route.playing_order(bars)
  var on_paper = List<Size>(), played = List<Size>()
  for index, bar in bars {
    if bar.is_second_half { on_paper.push(index) }
  }

  for at, is_second_half in played_second_halves(bars, order) {
    if is_second_half { played.push(order[at]) }
  }

  (on_paper, played, ever_filled(bars, order).keys().sorted())
}

test "neighbors round a repeat sign are paired in every way" {
  expect pairings("c2 | d4 :| e4 | f2") == ([2], [2], [1, 2])
}

test "halves that meet only through a jump aren't paired on paper" {
  expect pairings("|: c4 | d2 | e4 :| f2") == ([], [0], [0, 2])
}

test "a first ending isn't paired with the second in any way" {
  expect pairings("c2 | [1 d4 :| [2 e4 | f2") == ([], [], [])
}

test "a playing that's already a second half isn't a first half too, except on paper and for warnings" {
  expect pairings("c2 |: d4 :| e4 | f2") == ([2], [1], [1, 2])
}
