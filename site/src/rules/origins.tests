import ../text/parse { parse }

fn origins_of(before: Str, after: Str) -> List<Size?> {
  find(parse(before).part, parse(after).part)
}

test "changed notes keep their places among repeats" {
  expect origins_of("c | c | c | d", "e | c | c | f") == [0, 1, 2, 3]
  expect origins_of("c c c", "r c c") == [1, 2]
}

test "a new bar that begins like the next one doesn't take its notes" {
  expect origins_of("c | f g", "c | f a | f g") == [0, none, none, 1, 2]
}

test "of two lines that begin alike, the one that's left is found" {
  expect origins_of("c | d |\nc | e", "c | e") == [2, 3]
}

test "moving bar lines and line breaks keeps every note" {
  expect origins_of("c d e f | g", "c d | e f |\ng") == [0, 1, 2, 3, 4]
  expect origins_of("c | d |\nc |\ne", "c |\nd |\nc | e") == [0, 1, 2, 3]
}

test "several edits at once are told apart" {
  expect origins_of("c d | e f | g a | h", "d | e f | c | g as | h") == [1, 2, 3, none, 4, 5, 6]
}

expect origins_of("", "c") == [none] and origins_of("c", "").is_empty()
