import ../text/parse { parse }

// How many notes each triplet has, in a bar of this time.
fn sizes(time: Str, music: Str, bar: Size = 0) -> List<Int> {
  part = parse(if time.is_empty() { music } else { "time: {time}\n{music}" }).part
  in_bar(part, bar).map(triplet => triplet.last + 1 - triplet.first)
}

test "a beat is a quarter, unless the time's unit is shorter" {
  music = "c8t d16t c8t d16t"
  expect sizes(each("", "2/2", "2/4"), music) == [4]
  expect sizes("6/8", music) == [2, 2]
}

test "beats count back from the end of an upbeat, and on through a split bar" {
  music = "c8t d16t c8t d16t c8t d16t"
  expect sizes("2/4", "{music} e8 | c2") == [4, 2]
  expect sizes("2/4", "{music} | c2") == [2, 4]
  expect sizes("2/4", "c2 | c8 :| {music} | c2", bar: 2) == [2, 4]
}

test "a plain length or a bar line ends a triplet, however short" {
  expect sizes("", "c8t d8 e8t f8t | g8t") == [1, 2]
}

test "three like notes end a triplet only if they're its first three" {
  expect sizes("", "c8t d32t e f g16t a32t") == [6]
}
