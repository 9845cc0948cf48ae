import ../composer { compose }
import ../dances { dance }
import ../rules/pitch { Accidental }
import ../rules/review { Review }
import ../samples
import ./helpers { count_of, excerpt, heights_of, lines_of }
import ./system { Mark }

test "every note of a marked part is drawn on its line or space, with its sign" (seed: u32) {
  piece = compose(seed)
  score = Score { part: piece.part, printed: piece.printed }
  heads = score.lay_out_all(500.0).flat_map(line => line.heads)
  var at = 0
  for measure in piece.measures {
    for symbol in measure.symbols {
      pitch = symbol.pitch else continue
      expect heads[at].y == F64(5 * (measure.clef.middle - pitch.step))
      expect heads[at].sign == symbol.sign and heads[at].is_bracketed == symbol.is_bracketed
      at += 1
    }
  }

  expect at == heads.size
}

test "no two signs are drawn alike" {
  expect Set.of(Accidental.all.map(sign => "{glyphs.sign(sign)}")).size == 5
}

test "middle C is where each clef puts it" {
  line = lines_of("c' |\nclef: alto\nc' |\nclef: tenor\nc' |\nclef: bass\nc'")[0]
  expect line.heads.map(head => head.y) == [30.0, 0.0, -10.0, -30.0]
}

test "ledger lines and dots are on the right lines and spaces" {
  expect heights_of("d' h a g'' h''", :ledger) == [30.0, 30.0, 40.0, -30.0]
  expect heights_of("g'4. a' d''4..", :dot) == [5.0, 5.0, -15.0, -15.0]
}

test "lines are filled, and every note is drawn once and in order" {
  width = each(300.0, 555.0, 1000.0)
  lines = lines_of("c'8 dis' e'4. r8 | ".repeat(30), width)
  expect lines[..lines.size - 1].all(line => (line.width - width).abs() < 0.001)
  expect lines.flat_map(line => line.heads.map(head => Int(head.note)))
    == List.filled_by(90, at => Int(at))
}

test "whole notes and rests have no stems, and lone short notes have flags" {
  expect count_of("c'1 c'2 r4 c'4", :stem) == 2
  expect count_of("c'8 r c'16 r c'32", :flag) == 6
}

test "beams follow the beat" {
  expect count_of("time: 6/8\nc'8 d' e' f' g' a'", :beam) == 4
  expect count_of("time: 3/4\nc'8 d' e' f' g' a'", :beam) == 5
  expect count_of("c'8. d'16", :beam) == 2
  upbeat = lines_of("time: 4/4\nc'8 d' e' | f'1")[0]
  expect upbeat.marks.filter(mark => mark.kind == :flag).map(mark => mark.x < upbeat.heads[1].x)
    == [true]
}

test "each triplet gets one number" {
  labels = lines_of("c'8t d' e' f'4t r8t g'4")[0].labels
  expect labels.count(label => label.kind == :triplet) == 2
}

test "each triplet of a marked part has one 3, midway between its ends" (seed: u32) {
  piece = compose(seed)
  [line] = Score { part: piece.part, printed: piece.printed }.lay_out_all(100000.0)
    else panic("there's one line")
  rests = line.marks.filter(mark => mark.kind == :rest)
  var places = line.heads.map(head => head.x) + rests.map(rest => rest.x)
  places.sort_with((one, other) => one < other)
  var middles = List<F64>(), start = 0
  for at, symbol in piece.measures.flat_map(measure => measure.symbols) {
    if symbol.starts_triplet { start = at }
    if symbol.ends_triplet { middles.push((places[start] + places[at]) / 2.0) }
  }

  expect line.labels.filter(label => label.kind == :triplet).map(label => label.x) == middles
}

test "the key is drawn on every line and at each change, and the time only at a change" {
  source = "key: D-Dur\ntime: 2/2\nd'1 | d' |\nkey: F-Dur\ntime: 3/4\nd'2."
  expect heights_of(source, :signature) == [-20.0, -5.0, -20.0, -5.0, 0.0]
  lines = lines_of(source, width: 180.0)
  expect lines.map(line => line.marks.count(mark => mark.kind == :signature)) == [2, 5, 1]
  meters = lines.flat_map(line => line.labels.filter(label => label.kind == :meter))
  expect meters.map(label => label.text) == ["2", "2", "3", "4", "3", "4"]
}

// What stands after a line's last bar line.
fn announced(line: System) -> List<Text> {
  end = line.marks.last_where(mark => mark.kind == :bar_line)?.x else panic("a line has a bar")
  marks = line.marks.filter(mark => mark.x > end).map(name_of)
  marks + line.labels.filter(label => label.x > end).map(label => label.text)
}

// The clef and the key's signs before a line's first note.
fn opening(line: System) -> List<Text> {
  line.marks
    .filter(mark => mark.kind is :clef | :signature and mark.x < line.heads[0].x)
    .map(name_of)
}

fn name_of(mark: Mark) -> Text {
  sign = Accidental.all.first_where(one => mark.path == glyphs.sign(one))
  "{sign?.word else mark.kind.name}"
}

test "a new clef, key or time is announced at the end of the line before, and nothing else is" {
  (setting, shown) = each(
    ("clef: bass", "clef"),
    ("key: F-Dur", "natural flat"),
    ("time: 4/4", "4 4"),
    ("key: e-Moll", ""),
    ("time: 2/2", ""),
  )
  lines = lines_of("key: G-Dur\ntime: 2/2\nd'1 |\n{setting}\nd'1 | d'", width: 100.0)
  expect lines.map(line => announced(line).join(" ")) == [shown, "", ""]
}

test "a line whose key was announced begins with the new signature alone" {
  (key, shown) = each(("C-Dur", "clef"), ("G-Dur", "clef sharp"), ("F-Dur", "clef flat"))
  lines = lines_of("key: D-Dur\nd'1 |\nkey: {key}\nd'1", width: 100.0)
  expect announced(lines[0]).has("natural") and opening(lines[1]).join(" ") == shown
}

test "an excerpt that begins at a new key still cancels the old one" {
  expect opening(excerpt("key: D-Dur\nd' |\nkey: G-Dur\nd'", [1])) == ["clef", "natural", "sharp"]
}

test "wherever the sample's bar 17 begins a line, just the line before cancels G minor" {
  var breaks = 0
  for width in 440..=1080 by 20 {
    lines = lines_of(samples.laendler, F64(width))
    expect lines.all(line => line.width < F64(width) + 0.001)
    for at in 1..lines.size {
      if lines[at].labels.first()?.text != "17" { continue }
      expect announced(lines[at - 1]) == ["natural", "natural", "sharp"]
      expect opening(lines[at]) == ["clef", "sharp"]
      breaks += 1
    }
  }

  expect breaks > 0
}

// The notes, bar lines, repeat signs and endings' numbers, from left to right.
fn outline(line: System) -> Text {
  var shown = line.heads.map(head => (head.x, "{head.note}"))
  for mark in line.marks {
    match mark.kind {
      :bar_line => shown.push((mark.x, "|"))
      :repeat_start => shown.push((mark.x + 1.0, "("))
      :repeat_end => shown.push((mark.x - 1.0, ")"))
      :gap => shown.push((mark.x + 2.0, "_"))
      else => {}
    }
  }

  shown += line.labels
    .filter(label => label.kind == :ending)
    .map(label => (label.x, "[{label.text}"))
  shown.sort_with((one, other) => one.0 < other.0)
  shown.map(symbol => symbol.1).join(" ")
}

test "repeat signs and endings are drawn where they're typed, and not written out" {
  expect outline(lines_of("c :|: d | [1 e | f :| [2 g | a")[0])
    == "0 ) | ( 1 | [1. 2 | 3 ) | [2. 4 | 5 |"
  expect lines_of("|: c :|: d | [1 e | f :| [2 g | a", width: 100.0).map(outline)
    == ["( 0 ) |", "( 1 |", "[1. 2 |", "3 ) |", "[2. 4 |", "5 |"]
}

test "a bracket covers each bar of a first ending and one of a second, above every note" {
  line = lines_of("c' | [1 c'''' | d' :| [2 e' | f'")[0]
  brackets = line.marks.filter(mark => mark.kind == :ending)
  expect brackets.size == 3
  expect brackets.all(mark => line.top < mark.y < line.heads[1].y - 22.0)
}

test "a split bar's number is shown again only where its second half begins a line" {
  (width, shown) = each((2000.0, "1 2 3"), (100.0, "1 2 2 3"))
  labels = lines_of("time: 2/4\nc2 | d4 :| e | f2", width).flat_map(line => line.labels)
  expect labels.filter(label => label.kind == :bar_number).map(label => label.text).join(" ")
    == shown
}

test "a dance's lines are filled, and show each of its signs once" (seed: u32) {
  piece = dance(seed)
  bars = piece.part.bars
  lines = Score { part: piece.part, printed: Review(piece.music).printed() }.lay_out_all(600.0)
  expect lines[..lines.size - 1].all(line => (line.width - 600.0).abs() < 0.001)
  words = lines.map(outline).join(" ")
  expect ["(", ")", "[1.", "[2."].map(sign => words.words().list().count(word => word == sign)) == [
    bars.count(bar => bar.starts_repeat),
    bars.count(bar => bar.ends_repeat),
    bars.count(bar => bar.ending == :second),
    bars.count(bar => bar.ending == :second),
  ]
}

test "an excerpt has a gap at a jump, and numbers an ending that it begins within" {
  source = "|: c | d | [1 e | f :| [2 g"
  expect outline(excerpt(source, [3, 0])) == "[1. 3 ) | _ ( 0 |"
  expect outline(excerpt(source, [1, 4])) == "1 | _ [2. 4 |"
}

test "an excerpt shows the key and the clef that a jump goes back to" {
  line = excerpt("key: G-Dur\nfis | g |\nkey: C-Dur\nclef: bass\ng | a :|", [3, 0])
  shown = line.marks.filter(mark => mark.kind is :clef | :signature).map(mark => mark.path)
  expect shown == [glyphs.clef(:bass), glyphs.clef(:treble), glyphs.sign(:sharp)]
}
