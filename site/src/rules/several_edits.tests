// Makes several changes at once among like bars, knowing all along which note is which.
import random { Rng }
import ../text/parse { parse }
import ./edits { Edit }
import ./origins
import ./review { Decision, Review }
import ./signs { Verdict }

// A note that's in both texts has the same id in each.
type Word { name: Text, id: Int? = none }
type Line { bars: List<List<Word>> }

// A change is made to either text, so what adds something to one removes it from the other.
type Change = correct_note | add_note | add_bar | add_line | add_variation | join_bars

// Each text's changes have names of their own, so that there's just one fair way to read the edit.
const shared_names: List<Text> = ["f", "fis", "f'", "g", "gis"]
const old_names: List<Text> = ["fes", "c", "d"]
const new_names: List<Text> = ["ges", "a", "h"]

test "several changes at once leave every verdict with its own note" (seed: u32) {
  var rng = random.new(seed)
  for _ in 0..10 {
    (before, after) = edited(edit rng, Change.all)
    expect_traced(edit rng, before, after)
  }
}

// Variations and joins are left out here, since only the lines show which of two like bars is
// which.
test "so do several changes when the lines are also broken in other places" (seed: u32) {
  var rng = random.new(seed)
  for _ in 0..10 {
    (before, after) = edited(edit rng, [:correct_note, :add_note, :add_bar, :add_line])
    expect_traced(edit rng, before, rebroken(edit rng, before, after))
  }
}

// The lines get a new length. At an old one, a run of like bars would look as if it hadn't moved.
fn rebroken(edit rng: Rng, before: [Line], after: [Line]) -> List<Line> {
  lengths = [1, 3, 5, 7].filter(length => before.all(line => line.bars.size != length))
  length = lengths[rng.below(lengths.size)]
  after.flat_map(line => line.bars).chunks(length).map(bars => Line { bars })
}

fn expect_traced(edit rng: Rng, before: [Line], after: [Line]) {
  (old_text, new_text) = (typed(before), typed(after))
  (old_one, new_one) = (parse(old_text), parse(new_text))
  old_ids = ids(before)
  known: List<Size?> = ids(after).map(id => if id is none { none } else { old_ids.find(id) })
  found = origins.find(old_one.part, new_one.part)
  verdicts = old_ids.map(_ => Decision.settled(Verdict.all[rng.below(3)]))
  decisions = Review.restore(old_one.music, verdicts).decisions
  change = Edit { before: old_one.music, after: new_one.music, origins: found }
  (given, due) = (change.apply(decisions), Edit { ..change, origins: known }.apply(decisions))
  for at, was in known {
    if was is none {
      // A new note may count as retyping one that was removed, but never takes one that stayed.
      expect found[at] is not some(taken) or old_ids[taken] is none
    } else {
      expect found[at] == was and given.decisions[at] == due.decisions[at]
    }
  }
}

// Returns the text before and after, with up to four of its lines changed.
fn edited(edit rng: Rng, changes: [Change]) -> (List<Line>, List<Line>) {
  music = repetitive_music(edit rng)

  // Three changes that touch can often be read as two others, so then a line is left between them.
  count = 1 + rng.below(4)
  places = List.filled_by(music.size, at => at).filter(at => count <= 2 or at % 2 == 0)
  changed = rng.sample(places, min(count, places.size))

  // There's one variation at most, since the old bars in two could be read as one copied line.
  var chosen = List<Change>()
  while chosen.size < changed.size {
    change = changes[rng.below(changes.size)]
    if change != :add_variation or not chosen.has(change) { chosen.push(change) }
  }

  // Among like bars, losing a bar here and gaining one there can give the very text that retyping a
  // bar would. So bars are only added or only removed, unless they come in wholly new lines.
  is_one_way = chosen.any(change => change is :add_bar | :add_variation)
  is_shrinking = rng.chance(0.5)
  var before = List<Line>(), after = List<Line>()
  for at, line in music {
    var was: List<Line> = [line], now: List<Line> = [line]
    if changed.find(at) is some(index) {
      change = chosen[index]
      has_bars = change is :add_bar | :add_line | :add_variation
      is_to_old_text = if is_one_way and has_bars { is_shrinking } else { rng.chance(0.5) }
      if is_to_old_text {
        was = with_change(edit rng, line, change, old_names)
      } else {
        now = with_change(edit rng, line, change, new_names)
      }
    }

    before += was
    after += now
  }

  (before, after)
}

// Every line is one of two tunes, which are made from the same three bars.
fn repetitive_music(edit rng: Rng) -> List<Line> {
  bars = List.filled_by(3, _ => new_bar(edit rng, shared_names))
  tunes = List.filled_by(2, _ => List.filled_by(2 + rng.below(3), _ => bars[rng.below(3)]))
  var music = List.filled_by(4 + rng.below(5), _ => Line { bars: tunes[rng.below(2)] }), id = 0
  for edit line in music {
    for edit bar in line.bars {
      for edit word in bar {
        word.id = id
        id += 1
      }
    }
  }

  music
}

fn with_change(edit rng: Rng, line: Line, change: Change, names: [Text]) -> List<Line> {
  var bars = copy line.bars, added = bars.map(_ => new_bar(edit rng, names))
  (bar, name) = (rng.below(bars.size), names[rng.below(names.size)])
  match change {
    :correct_note => bars[bar][rng.below(3)].name = name
    :add_note => bars[bar].insert(rng.below(4), Word { name })
    :add_bar => bars.insert(rng.below(bars.size + 1), added[0])
    :join_bars => {
      second = max(bar, 1)
      bars[second - 1] += line.bars[second]
      _ = bars.remove(second)
    }
    :add_line | :add_variation => {
      // A variation is a new line that has one bar in common with its neighbor.
      if change == :add_variation { added[bar] = bars[bar].map(word => Word { name: word.name }) }
      other = Line { bars: added }
      return if rng.chance(0.5) { [other, line] } else { [line, other] }
    }
  }

  [Line { bars }]
}

fn new_bar(edit rng: Rng, names: [Text]) -> List<Word> {
  List.filled_by(3, _ => Word { name: names[rng.below(names.size)] })
}

fn typed(lines: [Line]) -> Text {
  var text = ""
  for line in lines {
    for bar in line.bars { text += "{bar.map(word => word.name).join(" ")} | " }
    text += "\n"
  }

  text
}

fn ids(lines: [Line]) -> List<Int?> {
  lines.flat_map(line => line.bars.flat_map(bar => bar.map(word => word.id)))
}
