import random { Rng }
import ../text/names { Naming }
import ../text/parse { parse }
import ./pitch { Pitch }

fn origins_of(before: Str, after: Str) -> List<Size?> {
  find(parse(before).part, parse(after).part)
}

test "changed notes keep their places among like bars" {
  expect origins_of("c | c | c | d", "e | c | c | f") == [0, 1, 2, 3]
  expect origins_of("c c c", "r c c") == [1, 2]
}

test "a new bar that begins like the next one doesn't take its notes" {
  expect origins_of("c | f g", "c | f a | f g") == [0, none, none, 1, 2]
}

test "of two lines that begin alike, the one that's left is found" {
  expect origins_of("c | d |\nc | e", "c | e") == [2, 3]
}

test "moving bar lines and line breaks keeps every note" {
  expect origins_of("c d e f | g", "c d | e f |\ng") == [0, 1, 2, 3, 4]
  expect origins_of("c | d |\nc |\ne", "c |\nd |\nc | e") == [0, 1, 2, 3]
}

test "several edits at once are told apart" {
  expect origins_of("c d | e f | g a | h", "d | e f | c | g as | h") == [1, 2, 3, none, 4, 5, 6]
}

const line = "fis | f c |\n"

test "a new line and a corrected note don't shift the lines that are alike" {
  expect origins_of(line + line, "a | h |\n{line}fis | f d") == [none, none, 0, 1, 2, 3, 4, 5]
}

test "nor do a new line and a removed one" {
  expect origins_of("{line}{line}e | e", "a | h |\n{line}{line}") == [none, none, 0, 1, 2, 3, 4, 5]
}

test "a new line or bar that begins as its corrected neighbor used to is still new" {
  expect origins_of(line, "fis | a h |\nfes | f c") == [none, none, none, 0, 1, 2]
  expect origins_of("f g a", "f c d | e g a") == [none, none, none, 0, 1, 2]
}

test "a new bar can push every later line break along" {
  expect origins_of(line.repeat(3), "a | fis |\nf c | fis |\nf d | fis |\nf c")
    == [none, 0, 1, 2, 3, 4, 5, 6, 7, 8]
}

test "notes are followed across a moved or missing bar line, along with a correction" {
  before = each("c d c d | c d | e", "c d c | d | c d | e", "c | d c | d c d | e")
  expect origins_of(before, "c d | c d | c d | f") == [0, 1, 2, 3, 4, 5, 6]
}

test "barring a whole part anew keeps every note, even where a new bar equals an old one" {
  expect origins_of("c d | e c | d e | c d", "c | d e | c d | e c | d") == [0, 1, 2, 3, 4, 5, 6, 7]
}

test "of two like bars or lines it's the first that stays, whatever else is edited" {
  expect origins_of("c | f g | f g", "d | f g") == [0, 1, 2]
  expect origins_of("c |\n{line}{line}", "d |\n{line}") == [0, 1, 2, 3]
}

test "of two lines with the same notes, the one with the right key or ties stays" {
  expect origins_of("key: G-Dur\n{line}key: C-Dur\n{line}", "key: C-Dur\n{line}") == [3, 4, 5]
  expect origins_of("fis~ | fis f |\nfis | fis f", "fis | fis f") == [3, 4, 5]
}

test "of two lines with the same notes, the one with the right repeat signs or ending stays" {
  expect origins_of("{line}|: fis | f c :|", "|: fis | f c :|") == [3, 4, 5]
  expect origins_of("c | [1 f |\nf :| [2 g", "c | [1\nf :| [2 g") == [0, 2, 3]
}

test "adding, moving or removing repeat signs keeps every note, with or without a correction" {
  texts = ["c d | c d | c d | e", "c :|: d | c d :| c d | e", "c d | [1 c d :| [2 c d | e"]
  (before, after, last) = (each(texts), each(texts), each("e", "f"))
  expect origins_of(before, after.replace("e", last)) == [0, 1, 2, 3, 4, 5, 6]
}

test "turning a written-out repeat into signs keeps its first playing" {
  expect origins_of("c | d | e |\nc | d | f", "|: c | d | [1 e :|\n[2 f") == [0, 1, 2, 5]
  expect origins_of(line + line, "|: fis | f c :|") == [0, 1, 2]
}

test "of two notes of one pitch, the one with the right length stays" {
  expect origins_of("f8 f4 g", "f4 g") == [1, 2]
}

test "a note stays, however many are added to its bar" {
  expect origins_of("f4", "c16 d e f4 g16 a h") == [none, none, none, 0, none, none, none]
  expect origins_of("c d e f", "c d a | a | a | a e f") == [0, 1, none, none, none, none, 2, 3]
}

test "a note added to one bar and one removed from the next aren't taken for corrections" {
  expect origins_of("g g g | c f e d", "a g g g | f e d") == [none, 0, 1, 2, 4, 5, 6]
}

test "two corrections side by side aren't taken for a note that has moved" {
  expect origins_of("c f g c", "c g a c") == [0, 1, 2, 3]
}

test "a new note can push the others over their bar lines" {
  expect origins_of("c d e | f g a | h", "as c d | e f g | a h") == [none, 0, 1, 2, 3, 4, 5, 6]
}

test "a long part is traced as a short one is" {
  many = line.repeat(1000)
  found = origins_of(many + line, "a | h |\n{many}fis | f d")
  expect found == List.filled_by(3005, at => Size.of(at - 2))
}

test "a long variation that's pasted before its theme takes none of the theme's notes" {
  theme = "fis4 | f c |\n".repeat(300)
  found = origins_of(theme, "fis8 | f c |\n".repeat(300) + theme)
  expect found == List.filled_by(1800, at => Size.of(at - 900))
}

// With so few words, almost any two texts have bars in common.
const words: List<Text> = ["f", "fis", "g8", "g4", "r", "|", "|\n"]
type Word = Int where 0 <= it < 7

test "whatever the edit, no two notes swap places or share an origin" (
  before: [Word; 24],
  after: List<Word>,
) {
  (old_text, new_text) =
    (before.map(at => words[at]).join(" "), after.map(at => words[at]).join(" "))
  for found in [origins_of(old_text, new_text), origins_of(new_text, old_text)] {
    kept = found.filter_map(was => was)
    expect every at in 1..kept.size { kept[at - 1] < kept[at] }
  }
}

expect origins_of("", "c") == [none] and origins_of("c", "").is_empty()

test "a sequence that loses its first bar and gains a last one counts as transposed" {
  expect origins_of("c d | d e | e f", "d e | e f | f g") == [0, 1, 2, 3, 4, 5]
}

test "it's traced as any other edit if an interval, a length, a rest or a bar line differs" {
  after = each("f a", "f e", "f g2", "f r g", "f | g")
  expect origins_of("c d | d e | e f", "d e | e f | {after}")[..4] == [2, 3, 4, 5]
}

// A rest has no step.
type Place { step: Int?, length: Text }

test "notes that are moved by one interval are the ones that stood in their places" (seed: u32) {
  var rng = random.new(seed)
  for _ in 0..20 {
    // The music is a sequence, so a bar that's moved often equals another that was there before.
    steps = [-7, -2, -1, 1, 4, 7][rng.below(6)]
    motif = List.filled_by(1 + rng.below(4), _ => Place {
      step: if rng.chance(0.85) { some(28 + rng.below(3)) } else { none },
      length: ["4", "4", "8", "4.", "8t"][rng.below(5)],
    })

    before = List.filled_by(1 + rng.below(8), _ => moved(motif, steps * rng.below(3), () => true))
    share = [0.0, 0.5, 1.0, 1.0][rng.below(4)]
    after = before.map(bar => moved(bar, steps, () => rng.chance(share)))
    found = origins_of(typed_anyhow(edit rng, before), typed_anyhow(edit rng, after))
    count = before.sum(bar => bar.count(place => place.step is not none))
    expect found == List.filled_by(count, at => Size.of(at))
  }
}

fn moved(bar: [Place], steps: Int, is_chosen: fn() -> Bool) -> List<Place> {
  bar.map(place => {
    if is_chosen() {
      Place { ..place, step: place.step.map(step => step + steps) }
    } else {
      place
    }
  })
}

const settings: List<Text> = ["", "key: D-Dur", "key: g-Moll", "clef: bass", "clef: alto"]

// Draws the accidentals, ties, keys, clefs and line breaks anew each time.
fn typed_anyhow(edit rng: Rng, music: [List<Place>]) -> Text {
  var text = "", between = "", last: Pitch? = none
  for bar in music {
    if rng.chance(0.3) { between += "\n{settings[rng.below(settings.size)]}\n" }
    for place in bar {
      accidental: Accidental = if rng.chance(0.8) { :natural } else { :sharp }
      sound = place.step.map(step => Pitch { step, accidental })
      if sound is not none and sound == last and rng.chance(0.3) { text += "~" }
      text += "{between} {sound.map(pitch => Naming.german.typed(pitch)) else "r"}{place.length}"
      (between, last) = ("", sound)
    }

    between = " |"
  }

  expect not parse(text).has_errors()
  text
}
