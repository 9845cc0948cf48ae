// Lines up two lists by the fewest additions, removals and replacements. An ordinary diff has no
// replacements, so in music that repeats it can take a changed bar for one that has moved.
import diff

const max_table_size = 1_000_000

// Returns the indexes of the items that were kept or replaced, in order.
pub fn pair_up<T: Key>(before: [T], after: [T]) -> List<(Size, Size)> {
  shorter = min(before.size, after.size)
  var head = 0, tail = 0
  while head < shorter and before[head] == after[head] { head += 1 }
  while head + tail < shorter and before[before.size - 1 - tail] == after[after.size - 1 - tail] {
    tail += 1
  }

  var pairs = List<(Size, Size)>()
  for at in 0..head { pairs.push((at, at)) }
  for (was, now) in pair_middle(before[head..before.size - tail], after[head..after.size - tail]) {
    pairs.push((head + was, head + now))
  }

  for back in reverse 1..=tail { pairs.push((before.size - back, after.size - back)) }
  pairs
}

fn pair_middle<T: Key>(before: [T], after: [T]) -> List<(Size, Size)> {
  if before.size * after.size > max_table_size { return pair_equal_items(before, after) }
  costs = edit_costs(before, after)
  var pairs = List<(Size, Size)>(), was = 0, now = 0
  while was < before.size and now < after.size {
    if costs[was][now] == costs[was + 1][now + 1] + replacement_cost(before[was], after[now]) {
      pairs.push((was, now))
      (was, now) = (was + 1, now + 1)
    } else if costs[was][now] == costs[was + 1][now] + 1 {
      was += 1
    } else {
      now += 1
    }
  }

  pairs
}

// How many edits turn each ending of `before` into each ending of `after`.
fn edit_costs<T: Key>(before: [T], after: [T]) -> List<List<Int>> {
  var costs = List.filled(before.size + 1, List.filled(after.size + 1, 0))
  for was in reverse 0..=before.size {
    for now in reverse 0..=after.size {
      costs[was][now] = if was == before.size or now == after.size {
        before.size - was + after.size - now
      } else {
        replaced = costs[was + 1][now + 1] + replacement_cost(before[was], after[now])
        min(replaced, 1 + min(costs[was + 1][now], costs[was][now + 1]))
      }
    }
  }

  costs
}

fn replacement_cost<T: Key>(first: T, second: T) -> Int {
  if first == second { 0 } else { 1 }
}

fn pair_equal_items<T: Key>(before: [T], after: [T]) -> List<(Size, Size)> {
  diff.items(before, after)
    .filter_map(change => if change is :same(was, now) { some((was, now)) } else { none })
}

expect pair_up([1, 1, 1, 2], [3, 1, 1, 4]) == [(0, 0), (1, 1), (2, 2), (3, 3)]
expect pair_up([1, 2, 3, 4], [2, 3, 5, 4]) == [(1, 0), (2, 1), (3, 3)]

test "lists too long for the table still keep their equal items" {
  before = List.filled_by(1100, at => at)
  pairs = pair_up(before, before[1..] + [0])
  expect pairs.size == 1099 and pairs.all(((was, now)) => was == now + 1)
}
