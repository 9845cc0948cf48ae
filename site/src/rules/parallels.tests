import random
import ../dances { Dance, dance }
import ../text/parse { parse }
import ./note { Note, is_held }
import ./part { Bar, Entry }
import ./rhythm { Length }

fn sets_in(source: Str) -> List<List<Size>> {
  parsed = parse(source)
  sets(parsed.part, parsed.music)
}

fn parallels_in(source: Str, at: Size) -> List<Size> { parallels_of(sets_in(source), at) }

test "the same passage is parallel, transposed or not" {
  expect parallels_in("fis | f g a | fis | f g a | cis | c d e", 1) == [5, 9]
}

test "another rhythm, other intervals or a rest make another passage" {
  other = each("f8 g4 a", "f g as", "f g r a", "f g gisis")
  expect parallels_in("fis | f g a | fis | {other}", 1).is_empty()
}

test "a like passage isn't offered where its sign is needed, or where there's no risk" {
  expect parallels_in("fis | f g a | f g a | fis gis ais", 1).is_empty()
}

test "a bar of one note is judged with the bar before it" {
  expect parallels_in("d e fis | f | a g fis | f | d e fis | f", 3) == [11]
}

test "a short bar takes in a second bar before it, but never a third" {
  expect parallels_in("d | fis | f | a | fis | f | d | fis | f", 2) == [8]
  expect parallels_in("d | r | fis | f | a | r | fis | f", 2) == [5]
}

test "a passage stops growing at three notes, and rests don't count" {
  expect parallels_in("d | fis | f g | a | fis | f g", 2) == [6]
  expect parallels_in("d fis | f g a | e fis | f g a", 2) == [7]
  expect parallels_in("d fis | f g r | e fis | f g r", 2).is_empty()
}

test "the same tune with its bar lines elsewhere is another passage" {
  expect parallels_in("g fis | f | gis | g fis f", 2).is_empty()
}

test "a safe note is matched only at its own pitch" {
  expect parallels_in("c d e | f g a | c d e", 1) == [7]
}

test "like surroundings can have the note in their first, middle or last bar" {
  expect parallels_in("d fis | f | g a | e fis | f | g a", 2) == [7]
  expect parallels_in("fis | f | g | fis | f | g", 1) == [4]
  expect parallels_in("fis | r | fis | f g | d | fis | r | fis | f g", 2) == [7]
}

test "surroundings need three notes within three bars" {
  expect parallels_in("d fis | f | g | r | a | e fis | f | g | r | a", 2).is_empty()
}

test "an approach needs three notes, from the start of one of the two bars before" {
  expect parallels_in("fis | g f a | fis | g f2 c4", 2) == [6]
  expect parallels_in("d | fis | f a | d | fis | f2 c4", 2) == [6]
  expect parallels_in("d | r | fis | f a | d | r | fis | f2 c4", 2).is_empty()
  expect parallels_in("d fis | g a f a | e fis | g a f c", 4).is_empty()
}

test "a held note is parallel only to held notes, whether it's risky or safe" {
  expect parallels_in("fis~ | fis a h | gis | g b c' | cis~ | cis e fis", 1) == [9]
  expect parallels_in("g~ g a | g g a | g~ g a", 1) == [7]
}

test "a note that's tied into a section counts as struck, whether it's risky or safe" {
  expect parallels_in("e f g~ |: g a h | c' a gis :| g a h", 3) == [9]
  expect parallels_in("d g~ |: g a h | c' :| e g~ | g a h | e | g a h", 2) == [12]
}

test "apart from ties, the kinds of risk may differ within a set" {
  expect parallels_in("fis | f g a | r | fis' | f g a", 1) == [5]
}

test "sets come in the order of their first notes" {
  expect sets_in("cis gis a | c g e | cis gis a | c g e") == [[2, 8], [3, 9], [4, 10], [5, 11]]
}

test "two endings are parallel by their approach, and no note is parallel to itself" {
  expect parallels_in("|: e d cis | [1 c h gis :| [2 c2 g4", 3) == [6]
  expect sets_in("|: c d e | f g cis :|").is_empty()
}

test "a passage that runs through a jump is parallel to one that's written out" {
  expect parallels_in("|: c2 | g | d4 cis :| a2 | d4 cis | c g", 0) == [7]
}

test "a split bar is parallel to a whole one" {
  expect parallels_in("time: 3/4\nfis2. | f4 g :| a | fis2. | f4 g a", 1) == [5]
}

// A plain model of the README's rule, which compares the music round two notes entry by entry.
fn are_parallel(part: Part, music: Music, one: Size, other: Size) -> Bool {
  are_of_one_kind(music, one, other) and have_like_music(part, one, other)
}

fn are_of_one_kind(music: Music, one: Size, other: Size) -> Bool {
  notes = music.notes
  if one == other or needs_sign(notes, one) or needs_sign(notes, other) { return false }
  is_safe = risks_at(music, one).is_empty()
  if is_safe != risks_at(music, other).is_empty() { return false }
  if is_safe and notes[one].pitch != notes[other].pitch { return false }
  is_ever_struck(music, one) == is_ever_struck(music, other)
}

fn is_ever_struck(music: Music, at: Size) -> Bool {
  music.playings_of[at].any(playing => not is_held(music.played, playing))
}

fn have_like_music(part: Part, one: Size, other: Size) -> Bool {
  are_alike(part, model_passage(part, one), model_passage(part, other), one, other)
    or have_same_surroundings(part, one, other)
    or have_same_approach(part, one, other)
}

// The entries of some bars in a row, bar by bar.
type Stretch = List<List<Entry>>

fn note_count(stretch: Stretch) -> Int {
  stretch.sum(bar => bar.count(entry => entry.note is not none))
}

// A note's bar with so many bars before and after it, if the part has them.
fn bars_round(part: Part, at: Size, before: Int, after: Int) -> Stretch? {
  (first, last) = (part.notes[at].bar - before, part.notes[at].bar + after)
  if first < 0 or last >= part.bars.size { return none }
  part.bars[first..=last].map(bar => bar.entries)
}

fn model_passage(part: Part, at: Size) -> Stretch {
  choices = [0, 1, 2].filter_map(before => bars_round(part, at, before, 0))
  choices.first_where(stretch => note_count(stretch) >= 3) else choices[choices.size - 1]
}

fn have_same_surroundings(part: Part, one: Size, other: Size) -> Bool {
  [(0, 0), (1, 0), (0, 1), (2, 0), (1, 1), (0, 2)].any(((before, after)) => {
    first = bars_round(part, one, before, after) else return false
    second = bars_round(part, other, before, after) else return false
    note_count(first) >= 3 and are_alike(part, first, second, one, other)
  })
}

fn have_same_approach(part: Part, one: Size, other: Size) -> Bool {
  [1, 2].any(before => {
    first = approach(part, one, before) else return false
    second = approach(part, other, before) else return false
    note_count(first) >= 3 and are_alike(part, first, second, one, other)
  })
}

// It stops at the note, which is always given the same length.
fn approach(part: Part, at: Size, before: Int) -> Stretch? {
  var stretch = try bars_round(part, at, before, 0)
  edit bar = stretch[before]
  place = try bar.find_where(entry => entry.note == at)
  bar.truncate(place + 1)
  bar[place].length = Length {}
  stretch
}

// Whether one stretch is the other transposed, with the two notes in the same place.
fn are_alike(part: Part, first: Stretch, second: Stretch, one: Size, other: Size) -> Bool {
  if first.map(bar => bar.size) != second.map(bar => bar.size) { return false }
  twins = second.flat_map(bar => bar)
  for index, entry in first.flat_map(bar => bar) {
    twin = twins[index]
    if entry.length != twin.length or (entry.note is none) != (twin.note is none) { return false }
    if (entry.note == one) != (twin.note == other) { return false }
    if (entry.note, twin.note) is (some(from), some(to)) {
      if model_interval(part, from, to) != model_interval(part, one, other) { return false }
    }
  }

  true
}

fn model_interval(part: Part, from: Size, to: Size) -> (Int, Int) {
  (low, high) = (part.notes[from].pitch, part.notes[to].pitch)
  (high.step - low.step, high.midi_number() - low.midi_number())
}

// Each note that a chain of parallels leads to, in printed order.
fn model_parallels(direct: [List<Size>], at: Size) -> List<Size> {
  var reached: List<Size> = [at]
  while reached.flat_map(one => direct[one]).first_where(one => not reached.has(one))
      is some(next) {
    reached.push(next)
  }

  reached[1..].sorted()
}

// These are transpositions, respellings and pieces of each other, so near misses are common.
const phrases: List<Text> = [
  "fis4",
  "f4",
  "f2",
  "r4",
  "g4 fis",
  "g4 ges",
  "d4 cis",
  "c4",
  "g4 fis f",
  "d4 cis c",
  "g8 fis4 f",
  "gis4 r",
  "g4 fis | f",
  "gis4 | g fis f",
  "g4 fis | f2 r4",
  "fis4 | g | f g",
  "fis4~ | fis a h",
  "gis4 | g b c'",
  "g4~ g fis",
  "g4 g fis",
]

test "the parallels are those that a plain model finds" (seed: u32) {
  var rng = random.new(seed)
  few = rng.sample(phrases, rng.between(2, 6))
  part = parse(List.filled_by(14, _ => few[rng.below(few.size)]).join(" | ")).part
  music = Music(part)
  all = sets(part, music)
  indexes: List<Size> = List.filled_by(part.notes.size, at => at)
  direct = indexes.map(at => indexes.filter(other => are_parallel(part, music, at, other)))
  for at in indexes { expect parallels_of(all, at) == model_parallels(direct, at) }
}

// The dance as a part with no repeats, and the printed note that each of its notes stands for.
fn model_written_out(piece: Dance) -> (Part, List<Size>) {
  var long = Part {}, printed_as = List<Size>()
  for count, halves in piece.played {
    var entries = halves.flat_map(half => piece.part.bars[half].entries)
    for edit entry in entries {
      at = entry.note else continue
      entry.note = long.notes.size
      long.notes.push(Note { pitch: piece.part.notes[at].pitch, bar: count })
      printed_as.push(at)
    }

    long.bars.push(Bar { entries })
  }

  (long, printed_as)
}

test "two notes of a dance are parallel if any of their playings are" (seed: u32) {
  piece = dance(seed)
  (long, printed_as) = model_written_out(piece)
  var direct = piece.part.notes.map(_ => List<Size>())
  for playing, one in printed_as {
    for twin, other in printed_as {
      if are_of_one_kind(piece.music, one, other) and have_like_music(long, playing, twin) {
        direct[one].push(other)
      }
    }
  }

  all = sets(piece.part, piece.music)
  for at in 0..direct.size { expect parallels_of(all, at) == model_parallels(direct, at) }
}
