import ../composer { compose, compose_dance }
import ../rules/approach
import ../rules/review { Review }
import ../text/parse { Parsed, parse }
import ./glyphs
import ./helpers { count_of, excerpt, lines_of }
import ./layout { Score }
import ./system { Head, Mark }

test "a tie is drawn on both sides of a line break" {
  expect count_of("c'1~ | c'", :tie) == 1
  expect lines_of("c'1~ | c'", width: 150.0)
      .map(line => line.marks.count(mark => mark.kind == :tie))
    == [1, 1]
}

test "a second ending has a half tie just if its first note is held" {
  expect count_of("fis~ | [1 fis :| [2 fis", :tie) == 2
  expect count_of("fis~ | [1 fis :| [2 f", :tie) == 1
}

test "a tie that's cut off by a gap ends with its own bar" {
  line = excerpt("fis~ | [1 fis :| [2 f", [0, 2])
  [tied] = line.marks.filter(mark => mark.kind == :tie) else panic("there's one tie")
  [gap] = line.marks.filter(mark => mark.kind == :gap) else panic("there's one gap")
  expect tied.path == tie(line.heads[0].x + 5.0, gap.x - 1.0, 1.0)
}

test "a tie into a section runs through the repeat sign, and any new key or time" {
  line = lines_of("c'~ |\n{each("", "key: D-Dur\ntime: 1/4")}\n|: c' :|")[0]
  [tied] = line.marks.filter(mark => mark.kind == :tie) else panic("there's one tie")
  expect tied.path == tie(line.heads[0].x + 5.0, line.heads[1].left() - 1.0, 1.0)
}

test "at a line break, it's drawn on both sides, and clear of the sign's dots" {
  lines = lines_of("c'1~ |: c' :|", width: 150.0)
  expect lines.map(tie_count) == [1, 1]
  [sign] = lines[1].marks.filter(mark => mark.kind == :repeat_start) else panic("there's one sign")
  expect lines[1].heads[0].left() - 13.0 > sign.x + repeat_signs.dots_width
}

// The middles of a tie's two ends. Its outline runs out along one edge, and back along the other.
fn tips(mark: Mark) -> List<(F64, F64)> {
  numbers = mark.path[1..mark.path.size - 1].words().list().filter_map(word => word.to_float())
  points = numbers.chunks(2).map(pair => (mark.x + pair[0], mark.y + pair[1]))
  [0, points.size / 2 - 1].map(at => {
    (one, other) = (points[at], points[points.size - 1 - at])
    ((one.0 + other.0) / 2.0, (one.1 + other.1) / 2.0)
  })
}

// A tip lies just above or below the head, and beside it or its sign.
fn touches(tip: (F64, F64), x: F64, head: Head) -> Bool {
  (tip.0 - x).abs() < 2.0 and 5.0 < (tip.1 - head.y).abs() < 7.0
}

// The notes that a tie leaves, and the ones that a tie arrives at.
fn tied_notes(line: System) -> (List<Size>, List<Size>) {
  ties = line.marks.filter(mark => mark.kind == :tie).map(tips)
  left = line.heads.filter(head => ties.any(ends => touches(ends[0], head.x + 5.0, head)))
  reached = line.heads.filter(head => ties.any(ends => touches(ends[1], head.left(), head)))
  (left.map(head => head.note), reached.map(head => head.note))
}

test "a tie across a change of clef reaches both notes" {
  (music, heights) = each(
    ("clef: bass\ng4 a c'~ |\nclef: treble\n|: c'4 d' e' | f'2. :|", (-30.0, 30.0)),
    ("e'4 d' c'~ |\nclef: bass\nc'4 h a |", (30.0, -30.0)),
  )
  line = lines_of("time: 3/4\n{music}")[0]
  expect (line.heads[2].y, line.heads[3].y) == heights
  expect tied_notes(line) == ([2], [3])
}

test "ties reach just the notes that they join, wherever a staff begins and breaks" (seed: u32) {
  for piece in [compose(seed), compose_dance(seed)] {
    score = Score { part: piece.part, printed: piece.printed }
    all: List<Size> = List.filled_by(piece.part.bars.size, index => index)
    for (bars, width) in [(all, 100.0), (all, 600.0), (all, 9000.0), (all[1..3].list(), 600.0)] {
      for line in score.lay_out(bars, width) {
        notes = line.heads.map(head => head.note)
        expect tied_notes(line)
          == (
            notes.filter(at => piece.part.notes[at].starts_tie),
            notes.filter(at => piece.printed[at].held_from is not none),
          )
      }
    }
  }
}

test "at a new clef it's in two halves too, and clear of the dots" {
  line = lines_of("c'~ |\n{each("", "key: D-Dur\ntime: 1/4")}\nclef: alto\n|: c' :|")[0]
  [out, back] = line.marks.filter(mark => mark.kind == :tie) else panic("there are two halves")
  [clef] = line.marks.filter(mark => mark.path == glyphs.clef(:alto)) else panic("there's one")
  [sign] = line.marks.filter(mark => mark.kind == :repeat_start) else panic("there's one sign")
  expect tied_notes(line) == ([0], [1])
  expect tips(out)[1].0 < clef.x and tips(back)[0].0 > sign.x + repeat_signs.dots_width
}

fn tie_count(line: System) -> Int { line.marks.count(mark => mark.kind == :tie) }

// How many ties, or halves of one, a spot's staff has.
fn ties_at_spot(source: Str, at: Size, width: F64 = 2000.0) -> Int {
  Parsed { part, music, .. } = parse("time: 2/4\n{source}")
  [shown] = approach.all_to(part, music, at) else panic("there's one staff")
  score = Score { part, printed: Review(music).printed() }
  score.lay_out(shown.bars, width, landings: shown.landings).sum(tie_count)
}

test "no tie leads into a note where a spot's staff shows the jump back to it" {
  (source, at) = each(
    ("g2~ |: g | gis :|", 1),
    ("g2~ |: g4 f | fis2 :|", 2),
    ("g2~ |: g4 gis :|", 1),
    ("g4~ |: g8 gis :|", 1),
    ("g2~ |: g4 | [1 a4 :| [2 c2", 3),
    ("g2~ |: g4 | f2 | fis4 :|", 2),
  )
  expect ties_at_spot(source, at, width: each(2000.0, 100.0)) == 0
}

test "a spot's staff that doesn't show that jump has the tie" {
  (source, at) = each(
    ("g2~ |: g | a :|", 1),
    ("g2~ |: g | gis :|", 0),
    ("g2~ |: g | gis :|", 2),
    ("g2~ |: g4 gis :| g2", 3),
    ("g4~ |: g :| a2", 2),
    ("g2~ |: g | [1 a :| [2 h", 3),
  )
  expect ties_at_spot(source, at) == 1
}

test "a tie that leads on from the landing is still drawn" {
  expect ties_at_spot("g2~ |: g4~ g | gis2 :|", 1) == 1
}
