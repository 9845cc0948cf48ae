import ./effort { Sound }

fn pair_numbers(before: [Int], after: [Int]) -> List<(Int, Int)> {
  pair_up(before.map(piece), after.map(piece)).map(pair => (pair.start.before, pair.start.after))
}

fn piece(pitch: Int) -> Piece {
  Piece { sounds: [Sound { pitch, length: 0 }], is_bar: false, is_first: true }
}

expect pair_numbers([1, 1, 1, 2], [3, 1, 1, 4]) == [(0, 0), (1, 1), (2, 2), (3, 3)]
expect pair_numbers([1, 2, 3, 4], [2, 3, 5, 4]) == [(1, 0), (2, 1), (3, 3)]

test "long lists keep their equal items, however far they've shifted" {
  shift = each(1, 30, 200)
  before = List.filled_by(1100, at => Int(at))
  pairs = pair_numbers(before, before[shift..] + before[..shift])
  expect pairs.size == 1100 - shift and pairs.all(((was, now)) => was == now + shift)
}

test "lists too long for the table still keep their equal items" {
  before = List.filled_by(2200, at => Int(at))
  pairs = pair_numbers(before, before[1100..])
  expect pairs.size == 1100 and pairs.all(((was, now)) => was == now + 1100)
}
