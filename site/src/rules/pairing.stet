// Lines up two versions of some music by the cheapest edit from one to the other. An ordinary diff
// only knows whether two bars are equal, so among bars that are alike it can take a corrected bar
// for a new one, and hand its verdicts to a twin.
import diff
import ./effort { Kind, Piece, Sound, break_cost, cost_to_split, detail_cost, edit_cost, skip }

const out_of_reach = 1_000_000_000
const max_table_size = 250_000

// How many pieces farther than an ordinary diff the search lets a piece move.
const extra_drift = 8

// A place between pieces, as the number of them that come before it in each version.
pub data Cut { before: Int, after: Int }

// What lies between these cuts was kept or edited: one piece on each side, or one and two.
pub data Match { start: Cut, end: Cut }

// The matches come in order. If several edits are as cheap, it's the earlier pieces that stay.
pub fn pair_up(before: [Piece], after: [Piece]) -> List<Match> {
  var head = 0
  while head < min(before.size, after.size) and before[head] == after[head] { head += 1 }

  // A line that only begins as it did may be a new one.
  while head > 0 and not (has_break(before, head) and has_break(after, head)) { head -= 1 }
  rest = search(before[head..], after[head..])
  List.filled_by(head, at => one_to_one(at, at))
    + rest.map(found => Match { start: found.start.plus(head), end: found.end.plus(head) })
}

fn has_break(pieces: [Piece], at: Int) -> Bool { at == pieces.size or pieces[at].is_first }

fn Cut.plus(self, pieces: Int) -> Cut { Cut { before: @before + pieces, after: @after + pieces } }

fn one_to_one(before: Int, after: Int) -> Match {
  start = Cut { before, after }
  Match { start, end: start.plus(1) }
}

// Trying every pair would be slow, so an ordinary diff shows how far to look. Where even that is
// too far, the diff's own answer has to do for all but the unchanged ending.
fn search(before: [Piece], after: [Piece]) -> List<Match> {
  if before.is_empty() or after.is_empty() { return [] }
  rough = pair_equal_pieces(before, after)
  growth = after.size - before.size
  var least = min(growth, 0), most = max(growth, 0)
  for pair in rough {
    drift = pair.start.after - pair.start.before
    (least, most) = (min(least, drift), max(most, drift))
  }

  width = min(max(before.size, after.size), most - least + 2 * extra_drift)
  if min(before.size, after.size) * width > max_table_size {
    return search_before_shared_ending(before, after) else rough
  }

  Costs(before, after, least - extra_drift, most + extra_drift).matches()
}

// This is none if the last pieces differ.
fn search_before_shared_ending(before: [Piece], after: [Piece]) -> List<Match>? {
  var was = before.size, now = after.size
  while was > 0 and now > 0 and before[was - 1] == after[now - 1] {
    (was, now) = (was - 1, now - 1)
  }

  if was == before.size { return none }
  ending = List.filled_by(before.size - was, at => one_to_one(was + at, now + at))
  search(before[..was], after[..now]) + ending
}

// What it costs to turn each ending of `before` into the endings of `after` that are near it.
type Costs { before: [Piece], after: [Piece], rows: List<Row> }
type Row { first: Int = 0, cells: List<Cell> = [] }

// The cost of the rest depends on the move before.
type Cell { after_match: Int = 0, after_gap: Int = 0, after_straddle: Int = 0 }

// A move uses up pieces from each side. Its cost includes all that follows it.
type Move {
  kind: Kind = :matched,
  from_before: Int = 0,
  from_after: Int = 0,
  cost: Int = out_of_reach,
}

fn Costs.new(before: [Piece], after: [Piece], least_drift: Int, most_drift: Int) -> Costs {
  var costs = Costs { before, after, rows: List.filled(before.size + 1, Row {}) }
  for was in reverse 0..=before.size {
    first = max(0, was + least_drift)
    last = min(after.size, was + most_drift)
    costs.rows[was] = Row { first, cells: List.filled(last + 1 - first, Cell {}) }
    for now in reverse first..=last {
      if was == before.size and now == after.size { continue }
      matched = costs.best_match(was, now).cost
      costs.rows[was].cells[now - first] = Cell {
        after_match: min(matched, costs.best_gap(was, now, :matched).cost),
        after_gap: min(matched, costs.best_gap(was, now, :gap).cost),
        after_straddle: min(matched, costs.best_gap(was, now, :straddle).cost),
      }
    }
  }

  costs
}

fn Costs.at(self, was: Int, now: Int, last: Kind) -> Int {
  cell = @rows[was].cells.get(now - @rows[was].first) else return out_of_reach
  match last {
    :matched => cell.after_match
    :gap => cell.after_gap
    :straddle => cell.after_straddle
  }
}

fn Costs.matches(self) -> List<Match> {
  var found = List<Match>(), start = Cut { before: 0, after: 0 }, last = Kind.matched
  while start.before < @before.size and start.after < @after.size {
    matched = @best_match(start.before, start.after)
    gap = @best_gap(start.before, start.after, last)
    move = if gap.cost < matched.cost { gap } else { matched }
    end = Cut { before: start.before + move.from_before, after: start.after + move.from_after }
    if move.kind == :matched { found.push(Match { start, end }) }
    (start, last) = (end, move.kind)
  }

  found
}

fn Costs.best_match(self, was: Int, now: Int) -> Move {
  if was == @before.size or now == @after.size { return Move {} }
  moved_break = if @before[was].is_first == @after[now].is_first { 0 } else { break_cost }
  edited = edit_cost(@before[was].sounds, @after[now].sounds) + @at(was + 1, now + 1, :matched)
  var best = Move { from_before: 1, from_after: 1, cost: edited }
  if cost_to_split(@before[was], @after, now) is some(split) {
    cost = split + @at(was + 1, now + 2, :matched)
    if cost < best.cost { best = Move { from_before: 1, from_after: 2, cost } }
  }

  if cost_to_split(@after[now], @before, was) is some(join) {
    cost = join + @at(was + 2, now + 1, :matched)
    if cost < best.cost { best = Move { from_before: 2, from_after: 1, cost } }
  }

  best.cost += moved_break
  if @before[was].details != @after[now].details { best.cost += detail_cost }
  best
}

fn Costs.best_gap(self, was: Int, now: Int, last: Kind) -> Move {
  var best = Move {}
  if was < @before.size {
    (kind, cost) = skip(@before[was], has_break(@after, now), last)
    best = Move { kind, from_before: 1, cost: cost + @at(was + 1, now, kind) }
  }

  if now < @after.size {
    (kind, cost) = skip(@after[now], has_break(@before, was), last)
    total = cost + @at(was, now + 1, kind)
    if total < best.cost { best = Move { kind, from_after: 1, cost: total } }
  }

  best
}

fn pair_equal_pieces(before: [Piece], after: [Piece]) -> List<Match> {
  diff.items(before.map(pitches), after.map(pitches))
    .filter_map(change => if change is :same(was, now) { some(one_to_one(was, now)) } else { none })
}

fn pitches(piece: Piece) -> List<Int> { piece.sounds.map(sound => sound.pitch) }
