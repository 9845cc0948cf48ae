// Adds or removes one run of whole lines, among lines that differ in just one detail.
import random { Rng }
import ../text/parse { parse }
import ./origins

const notes_in_line = 4

fn line(
  key: Str = "C-Dur",
  clef: Str = "treble",
  time: Str = "2/4",
  music: Str = "fis4 fis | f g",
) -> Text {
  "key: {key}\nclef: {clef}\ntime: {time}\n{music} |\n"
}

const near_twins: List<Text> = [
  line(),
  line(key: "G-Dur"),
  line(clef: "bass"),
  line(time: "4/8"),
  line(music: "fis4~ fis | f g"),
  line(music: "fis4. fis8 | f4 g"),
  line(music: "fis4 fis | f a"),
]

test "adding or removing some lines leaves every other note as itself" (seed: u32) {
  var rng = random.new(seed)
  expect_traced(edit rng, 1 + rng.below(6), 1 + rng.below(3))
}

test "so does adding or removing more than the table of costs can hold" {
  var rng = random.new(each(0..5))
  expect_traced(edit rng, 600, 300)
}

fn expect_traced(edit rng: Rng, kept: Int, added: Int) {
  long = List.filled_by(kept + added, _ => near_twins[rng.below(near_twins.size)])
  var start = rng.below(kept + 1)
  short = long[..start] + long[start + added..]

  // Where lines are just the same, it's the earlier ones that stay.
  while start < kept and long[start] == short[start] { start += 1 }
  (first, gap) = (start * notes_in_line, added * notes_in_line)
  places = List.filled_by(kept * notes_in_line, at => if at < first { at } else { at + gap })
  (long_part, short_part) = (parse(long.join("")).part, parse(short.join("")).part)
  expect origins.find(long_part, short_part) == places.map(at => Size.of(at))
  for at, was in origins.find(short_part, long_part) { expect was == places.find(at) }
}
