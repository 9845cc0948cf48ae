import ../text/parse { parse }

fn parallels_in(source: Str, at: Size) -> List<Size> {
  parallels_of(families(parse(source).part), at)
}

test "exact and transposed repeats are parallel" {
  expect parallels_in("fis | f g a | fis | f g a | cis | c d e", 1) == [5, 9]
}

test "another rhythm, other intervals or a rest make another passage" {
  repeat = each("f8 g4 a", "f g as", "f g r a", "f g gisis")
  expect parallels_in("fis | f g a | fis | {repeat}", 1).is_empty()
}

test "a repeat isn't offered where its sign is needed, or where there's no risk" {
  expect parallels_in("fis | f g a | f g a | fis gis ais", 1).is_empty()
}

test "a bar of one note is judged with the bar before it" {
  expect parallels_in("d e fis | f | a g fis | f | d e fis | f", 3) == [11]
}

test "a safe note matches only an exact repeat" {
  expect parallels_in("c d e | f g a | c d e", 1) == [7]
}

expect not is_inconsistent([0, 1, 2], [:settled(:add), :open, :reopened(:omit)])
expect is_inconsistent([0, 1, 2], [:open, :settled(:add), :settled(:bracket)])
