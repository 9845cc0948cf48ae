import ../composer { compose, compose_dance }
import ../dances { dance }
import ../rules/approach
import ../rules/pitch { Accidental }
import ../rules/review { Review }
import ../samples
import ../text/parse { Parsed, parse }
import ./system { Mark, MarkKind }

fn lines_of(source: Str, width: F64 = 2000.0) -> List<System> {
  Parsed { part, music, .. } = parse(source)
  Score { part, printed: Review(music).printed() }.lay_out_all(width)
}

fn heights_of(source: Str, kind: MarkKind) -> List<F64> {
  lines_of(source)[0].marks.filter(mark => mark.kind == kind).map(mark => mark.y)
}

test "every note of a marked part is drawn on its line or space, with its sign" (seed: u32) {
  piece = compose(seed)
  score = Score { part: piece.part, printed: piece.printed }
  heads = score.lay_out_all(500.0).flat_map(line => line.heads)
  var at = 0
  for measure in piece.measures {
    for symbol in measure.symbols {
      pitch = symbol.pitch else continue
      expect heads[at].y == F64(5 * (measure.clef.middle - pitch.step))
      expect heads[at].sign == symbol.sign and heads[at].is_bracketed == symbol.is_bracketed
      at += 1
    }
  }

  expect at == heads.size
}

test "no two signs are drawn alike" {
  expect Set.of(Accidental.all.map(sign => "{glyphs.sign(sign)}")).size == 5
}

test "middle C is where each clef puts it" {
  line = lines_of("c' |\nclef: alto\nc' |\nclef: tenor\nc' |\nclef: bass\nc'")[0]
  expect line.heads.map(head => head.y) == [30.0, 0.0, -10.0, -30.0]
}

test "ledger lines and dots are on the right lines and spaces" {
  expect heights_of("d' h a g'' h''", :ledger) == [30.0, 30.0, 40.0, -30.0]
  expect heights_of("g'4. a' d''4..", :dot) == [5.0, 5.0, -15.0, -15.0]
}

test "lines are filled, and every note is drawn once and in order" {
  width = each(300.0, 555.0, 1000.0)
  lines = lines_of("c'8 dis' e'4. r8 | ".repeat(30), width)
  expect lines[..lines.size - 1].all(line => (line.width - width).abs() < 0.001)
  expect lines.flat_map(line => line.heads.map(head => Int(head.note)))
    == List.filled_by(90, at => Int(at))
}

fn count_of(source: Str, kind: MarkKind) -> Int { heights_of(source, kind).size }

test "whole notes and rests have no stems, and lone short notes have flags" {
  expect count_of("c'1 c'2 r4 c'4", :stem) == 2
  expect count_of("c'8 r c'16 r c'32", :flag) == 6
}

test "beams follow the beat" {
  expect count_of("time: 6/8\nc'8 d' e' f' g' a'", :beam) == 4
  expect count_of("time: 3/4\nc'8 d' e' f' g' a'", :beam) == 5
  expect count_of("c'8. d'16", :beam) == 2
  upbeat = lines_of("time: 4/4\nc'8 d' e' | f'1")[0]
  expect upbeat.marks.filter(mark => mark.kind == :flag).map(mark => mark.x < upbeat.heads[1].x)
    == [true]
}

test "each triplet gets one number" {
  labels = lines_of("c'8t d' e' f'4t r8t g'4")[0].labels
  expect labels.count(label => label.kind == :triplet) == 2
}

test "each triplet of a marked part has one 3, midway between its ends" (seed: u32) {
  piece = compose(seed)
  [line] = Score { part: piece.part, printed: piece.printed }.lay_out_all(100000.0)
    else panic("there's one line")
  rests = line.marks.filter(mark => mark.kind == :rest)
  var places = line.heads.map(head => head.x) + rests.map(rest => rest.x)
  places.sort_with((one, other) => one < other)
  var middles = List<F64>(), start = 0
  for at, symbol in piece.measures.flat_map(measure => measure.symbols) {
    if symbol.starts_triplet { start = at }
    if symbol.ends_triplet { middles.push((places[start] + places[at]) / 2.0) }
  }

  expect line.labels.filter(label => label.kind == :triplet).map(label => label.x) == middles
}

test "a tie is drawn on both sides of a line break" {
  expect count_of("c'1~ | c'", :tie) == 1
  expect lines_of("c'1~ | c'", width: 150.0)
      .map(line => line.marks.count(mark => mark.kind == :tie))
    == [1, 1]
}

test "the key is drawn on every line and at each change, and the time only at a change" {
  source = "key: D-Dur\ntime: 2/2\nd'1 | d' |\nkey: F-Dur\ntime: 3/4\nd'2."
  expect heights_of(source, :signature) == [-20.0, -5.0, -20.0, -5.0, 0.0]
  lines = lines_of(source, width: 180.0)
  expect lines.map(line => line.marks.count(mark => mark.kind == :signature)) == [2, 5, 1]
  meters = lines.flat_map(line => line.labels.filter(label => label.kind == :meter))
  expect meters.map(label => label.text) == ["2", "2", "3", "4", "3", "4"]
}

// What stands after a line's last bar line.
fn announced(line: System) -> List<Text> {
  end = line.marks.last_where(mark => mark.kind == :bar_line)?.x else panic("a line has a bar")
  marks = line.marks.filter(mark => mark.x > end).map(name_of)
  marks + line.labels.filter(label => label.x > end).map(label => label.text)
}

// The clef and the key's signs before a line's first note.
fn opening(line: System) -> List<Text> {
  line.marks
    .filter(mark => mark.kind is :clef | :signature and mark.x < line.heads[0].x)
    .map(name_of)
}

fn name_of(mark: Mark) -> Text {
  sign = Accidental.all.first_where(one => mark.path == glyphs.sign(one))
  "{sign?.word else mark.kind.name}"
}

test "a new clef, key or time is announced at the end of the line before, and nothing else is" {
  (setting, shown) = each(
    ("clef: bass", "clef"),
    ("key: F-Dur", "natural flat"),
    ("time: 4/4", "4 4"),
    ("key: e-Moll", ""),
    ("time: 2/2", ""),
  )
  lines = lines_of("key: G-Dur\ntime: 2/2\nd'1 |\n{setting}\nd'1 | d'", width: 100.0)
  expect lines.map(line => announced(line).join(" ")) == [shown, "", ""]
}

test "a line whose key was announced begins with the new signature alone" {
  (key, shown) = each(("C-Dur", "clef"), ("G-Dur", "clef sharp"), ("F-Dur", "clef flat"))
  lines = lines_of("key: D-Dur\nd'1 |\nkey: {key}\nd'1", width: 100.0)
  expect announced(lines[0]).has("natural") and opening(lines[1]).join(" ") == shown
}

test "an excerpt that begins at a new key still cancels the old one" {
  expect opening(excerpt("key: D-Dur\nd' |\nkey: G-Dur\nd'", [1])) == ["clef", "natural", "sharp"]
}

test "wherever the sample's bar 17 begins a line, just the line before cancels G minor" {
  var breaks = 0
  for width in 440..=1080 by 20 {
    lines = lines_of(samples.laendler, F64(width))
    expect lines.all(line => line.width < F64(width) + 0.001)
    for at in 1..lines.size {
      if lines[at].labels.first()?.text != "17" { continue }
      expect announced(lines[at - 1]) == ["natural", "natural", "sharp"]
      expect opening(lines[at]) == ["clef", "sharp"]
      breaks += 1
    }
  }

  expect breaks > 0
}

// The notes, bar lines, repeat signs and endings' numbers, from left to right.
fn outline(line: System) -> Text {
  var shown = line.heads.map(head => (head.x, "{head.note}"))
  for mark in line.marks {
    match mark.kind {
      :bar_line => shown.push((mark.x, "|"))
      :repeat_start => shown.push((mark.x + 1.0, "("))
      :repeat_end => shown.push((mark.x - 1.0, ")"))
      :gap => shown.push((mark.x + 2.0, "_"))
      else => {}
    }
  }

  shown += line.labels
    .filter(label => label.kind == :ending)
    .map(label => (label.x, "[{label.text}"))
  shown.sort_with((one, other) => one.0 < other.0)
  shown.map(symbol => symbol.1).join(" ")
}

test "repeat signs and endings are drawn where they're typed, and not written out" {
  expect outline(lines_of("c :|: d | [1 e | f :| [2 g | a")[0])
    == "0 ) | ( 1 | [1. 2 | 3 ) | [2. 4 | 5 |"
  expect lines_of("|: c :|: d | [1 e | f :| [2 g | a", width: 100.0).map(outline)
    == ["( 0 ) |", "( 1 |", "[1. 2 |", "3 ) |", "[2. 4 |", "5 |"]
}

test "a bracket covers each bar of a first ending and one of a second, above every note" {
  line = lines_of("c' | [1 c'''' | d' :| [2 e' | f'")[0]
  brackets = line.marks.filter(mark => mark.kind == :ending)
  expect brackets.size == 3
  expect brackets.all(mark => line.top < mark.y < line.heads[1].y - 22.0)
}

test "a split bar's number is shown again only where its second half begins a line" {
  (width, shown) = each((2000.0, "1 2 3"), (100.0, "1 2 2 3"))
  labels = lines_of("time: 2/4\nc2 | d4 :| e | f2", width).flat_map(line => line.labels)
  expect labels.filter(label => label.kind == :bar_number).map(label => label.text).join(" ")
    == shown
}

test "a second ending has a half tie just if its first note is held" {
  expect count_of("fis~ | [1 fis :| [2 fis", :tie) == 2
  expect count_of("fis~ | [1 fis :| [2 f", :tie) == 1
}

test "a dance's lines are filled, and show each of its signs once" (seed: u32) {
  piece = dance(seed)
  bars = piece.part.bars
  lines = Score { part: piece.part, printed: Review(piece.music).printed() }.lay_out_all(600.0)
  expect lines[..lines.size - 1].all(line => (line.width - 600.0).abs() < 0.001)
  words = lines.map(outline).join(" ")
  expect ["(", ")", "[1.", "[2."].map(sign => words.words().list().count(word => word == sign)) == [
    bars.count(bar => bar.starts_repeat),
    bars.count(bar => bar.ends_repeat),
    bars.count(bar => bar.ending == :second),
    bars.count(bar => bar.ending == :second),
  ]
}

fn excerpt(source: Str, bars: [Size]) -> System {
  Parsed { part, music, .. } = parse(source)
  Score { part, printed: Review(music).printed() }.lay_out(bars, 2000.0)[0]
}

test "an excerpt has a gap at a jump, and numbers an ending that it begins within" {
  source = "|: c | d | [1 e | f :| [2 g"
  expect outline(excerpt(source, [3, 0])) == "[1. 3 ) | _ ( 0 |"
  expect outline(excerpt(source, [1, 4])) == "1 | _ [2. 4 |"
}

test "an excerpt shows the key and the clef that a jump goes back to" {
  line = excerpt("key: G-Dur\nfis | g |\nkey: C-Dur\nclef: bass\ng | a :|", [3, 0])
  shown = line.marks.filter(mark => mark.kind is :clef | :signature).map(mark => mark.path)
  expect shown == [glyphs.clef(:bass), glyphs.clef(:treble), glyphs.sign(:sharp)]
}

test "a tie that's cut off by a gap ends with its own bar" {
  line = excerpt("fis~ | [1 fis :| [2 f", [0, 2])
  [tied] = line.marks.filter(mark => mark.kind == :tie) else panic("there's one tie")
  [gap] = line.marks.filter(mark => mark.kind == :gap) else panic("there's one gap")
  expect tied.path == tie(line.heads[0].x + 5.0, gap.x - 1.0, 1.0)
}

test "a tie into a section runs through the repeat sign, and any new key or time" {
  line = lines_of("c'~ |\n{each("", "key: D-Dur\ntime: 1/4")}\n|: c' :|")[0]
  [tied] = line.marks.filter(mark => mark.kind == :tie) else panic("there's one tie")
  expect tied.path == tie(line.heads[0].x + 5.0, line.heads[1].left() - 1.0, 1.0)
}

test "at a line break, it's drawn on both sides, and clear of the sign's dots" {
  lines = lines_of("c'1~ |: c' :|", width: 150.0)
  expect lines.map(tie_count) == [1, 1]
  [sign] = lines[1].marks.filter(mark => mark.kind == :repeat_start) else panic("there's one sign")
  expect lines[1].heads[0].left() - 13.0 > sign.x + repeat_signs.dots_width
}

// The middles of a tie's two ends. Its outline runs out along one edge, and back along the other.
fn tips(mark: Mark) -> List<(F64, F64)> {
  numbers = mark.path[1..mark.path.size - 1].words().list().filter_map(word => word.to_float())
  points = numbers.chunks(2).map(pair => (mark.x + pair[0], mark.y + pair[1]))
  [0, points.size / 2 - 1].map(at => {
    (one, other) = (points[at], points[points.size - 1 - at])
    ((one.0 + other.0) / 2.0, (one.1 + other.1) / 2.0)
  })
}

// A tip lies just above or below the head, and beside it or its sign.
fn touches(tip: (F64, F64), x: F64, head: Head) -> Bool {
  (tip.0 - x).abs() < 2.0 and 5.0 < (tip.1 - head.y).abs() < 7.0
}

// The notes that a tie leaves, and the ones that a tie arrives at.
fn tied_notes(line: System) -> (List<Size>, List<Size>) {
  ties = line.marks.filter(mark => mark.kind == :tie).map(tips)
  left = line.heads.filter(head => ties.any(ends => touches(ends[0], head.x + 5.0, head)))
  reached = line.heads.filter(head => ties.any(ends => touches(ends[1], head.left(), head)))
  (left.map(head => head.note), reached.map(head => head.note))
}

test "a tie across a change of clef reaches both notes" {
  (music, heights) = each(
    ("clef: bass\ng4 a c'~ |\nclef: treble\n|: c'4 d' e' | f'2. :|", (-30.0, 30.0)),
    ("e'4 d' c'~ |\nclef: bass\nc'4 h a |", (30.0, -30.0)),
  )
  line = lines_of("time: 3/4\n{music}")[0]
  expect (line.heads[2].y, line.heads[3].y) == heights
  expect tied_notes(line) == ([2], [3])
}

test "ties reach just the notes that they join, wherever a staff begins and breaks" (seed: u32) {
  for piece in [compose(seed), compose_dance(seed)] {
    score = Score { part: piece.part, printed: piece.printed }
    all: List<Size> = List.filled_by(piece.part.bars.size, index => index)
    for (bars, width) in [(all, 100.0), (all, 600.0), (all, 9000.0), (all[1..3].list(), 600.0)] {
      for line in score.lay_out(bars, width) {
        notes = line.heads.map(head => head.note)
        expect tied_notes(line)
          == (
            notes.filter(at => piece.part.notes[at].starts_tie),
            notes.filter(at => piece.printed[at].held_from is not none),
          )
      }
    }
  }
}

test "at a new clef it's in two halves too, and clear of the dots" {
  line = lines_of("c'~ |\n{each("", "key: D-Dur\ntime: 1/4")}\nclef: alto\n|: c' :|")[0]
  [out, back] = line.marks.filter(mark => mark.kind == :tie) else panic("there are two halves")
  [clef] = line.marks.filter(mark => mark.path == glyphs.clef(:alto)) else panic("there's one")
  [sign] = line.marks.filter(mark => mark.kind == :repeat_start) else panic("there's one sign")
  expect tied_notes(line) == ([0], [1])
  expect tips(out)[1].0 < clef.x and tips(back)[0].0 > sign.x + repeat_signs.dots_width
}

fn tie_count(line: System) -> Int { line.marks.count(mark => mark.kind == :tie) }

// How many ties, or halves of one, a spot's staff has.
fn ties_at_spot(source: Str, at: Size, width: F64 = 2000.0) -> Int {
  Parsed { part, music, .. } = parse("time: 2/4\n{source}")
  [shown] = approach.all_to(part, music, at) else panic("there's one staff")
  score = Score { part, printed: Review(music).printed() }
  score.lay_out(shown.bars, width, landings: shown.landings).sum(tie_count)
}

test "no tie leads into a note where a spot's staff shows the jump back to it" {
  (source, at) = each(
    ("g2~ |: g | gis :|", 1),
    ("g2~ |: g4 f | fis2 :|", 2),
    ("g2~ |: g4 gis :|", 1),
    ("g4~ |: g8 gis :|", 1),
    ("g2~ |: g4 | [1 a4 :| [2 c2", 3),
    ("g2~ |: g4 | f2 | fis4 :|", 2),
  )
  expect ties_at_spot(source, at, width: each(2000.0, 100.0)) == 0
}

test "a spot's staff that doesn't show that jump has the tie" {
  (source, at) = each(
    ("g2~ |: g | a :|", 1),
    ("g2~ |: g | gis :|", 0),
    ("g2~ |: g | gis :|", 2),
    ("g2~ |: g4 gis :| g2", 3),
    ("g4~ |: g :| a2", 2),
    ("g2~ |: g | [1 a :| [2 h", 3),
  )
  expect ties_at_spot(source, at) == 1
}

test "a tie that leads on from the landing is still drawn" {
  expect ties_at_spot("g2~ |: g4~ g | gis2 :|", 1) == 1
}
