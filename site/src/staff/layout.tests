import ../composer { compose }
import ../rules/pitch { Accidental }
import ../rules/review { Review }
import ../samples
import ../text/parse { Parsed, parse }
import ./system { MarkKind }

fn lines_of(source: Str, width: F64 = 2000.0) -> List<System> {
  Parsed { part, music, .. } = parse(source)
  Score { part, printed: Review(music).printed() }.lay_out(0, part.bars.size, width)
}

fn heights_of(source: Str, kind: MarkKind) -> List<F64> {
  lines_of(source)[0].marks.filter(mark => mark.kind == kind).map(mark => mark.y)
}

test "every note of a marked part is drawn on its line or space, with its sign" (seed: u32) {
  piece = compose(seed)
  score = Score { part: piece.part, printed: piece.printed }
  heads = score.lay_out(0, piece.measures.size, 500.0).flat_map(line => line.heads)
  var at = 0
  for measure in piece.measures {
    for symbol in measure.symbols {
      pitch = symbol.pitch else continue
      expect heads[at].y == F64(5 * (measure.clef.middle - pitch.step))
      expect heads[at].sign == symbol.sign and heads[at].is_bracketed == symbol.is_bracketed
      at += 1
    }
  }

  expect at == heads.size
}

test "no two signs are drawn alike" {
  expect Set.of(Accidental.all.map(sign => "{glyphs.sign(sign)}")).size == 5
}

test "middle C is where each clef puts it" {
  line = lines_of("c' |\nclef: alto\nc' |\nclef: tenor\nc' |\nclef: bass\nc'")[0]
  expect line.heads.map(head => head.y) == [30.0, 0.0, -10.0, -30.0]
}

test "ledger lines and dots are on the right lines and spaces" {
  expect heights_of("d' h a g'' h''", :ledger) == [30.0, 30.0, 40.0, -30.0]
  expect heights_of("g'4. a' d''4..", :dot) == [5.0, 5.0, -15.0, -15.0]
}

test "lines are filled, and every note is drawn once and in order" {
  width = each(300.0, 555.0, 1000.0)
  lines = lines_of("c'8 dis' e'4. r8 | ".repeat(30), width)
  expect lines[..lines.size - 1].all(line => (line.width - width).abs() < 0.001)
  expect lines.flat_map(line => line.heads.map(head => Int(head.note)))
    == List.filled_by(90, at => Int(at))
}

fn count_of(source: Str, kind: MarkKind) -> Int { heights_of(source, kind).size }

test "whole notes and rests have no stems, and lone short notes have flags" {
  expect count_of("c'1 c'2 r4 c'4", :stem) == 2
  expect count_of("c'8 r c'16 r c'32", :flag) == 6
}

test "beams follow the beat" {
  expect count_of("time: 6/8\nc'8 d' e' f' g' a'", :beam) == 4
  expect count_of("time: 3/4\nc'8 d' e' f' g' a'", :beam) == 5
  expect count_of("c'8. d'16", :beam) == 2
  upbeat = lines_of("time: 4/4\nc'8 d' e' | f'1")[0]
  expect upbeat.marks.filter(mark => mark.kind == :flag).map(mark => mark.x < upbeat.heads[1].x)
    == [true]
}

test "each triplet gets one number" {
  labels = lines_of("c'8t d' e' f'4t r8t g'4")[0].labels
  expect labels.count(label => label.kind == :triplet) == 2
}

test "a tie is drawn on both sides of a line break" {
  expect count_of("c'1~ | c'", :tie) == 1
  expect lines_of("c'1~ | c'", width: 150.0)
      .map(line => line.marks.count(mark => mark.kind == :tie))
    == [1, 1]
}

test "the key is drawn on every line and at each change, and the time only at a change" {
  source = "key: D-Dur\ntime: 2/2\nd'1 | d' |\nkey: F-Dur\ntime: 3/4\nd'2."
  expect heights_of(source, :signature) == [-20.0, -5.0, -20.0, -5.0, 0.0]
  lines = lines_of(source, width: 180.0)
  expect lines.map(line => line.marks.count(mark => mark.kind == :signature)) == [2, 5, 3]
  meters = lines.flat_map(line => line.labels.filter(label => label.kind == :meter))
  expect meters.map(label => label.text) == ["2", "2", "3", "4", "3", "4"]
}

// What stands after a line's last bar line.
fn announced(line: System) -> List<Text> {
  end = line.marks.last_where(mark => mark.kind == :bar_line)?.x else panic("a line has a bar")
  marks = line.marks.filter(mark => mark.x > end).map(mark => {
    sign = Accidental.all.first_where(one => mark.path == glyphs.sign(one))
    "{sign?.word else mark.kind.name}"
  })

  marks + line.labels.filter(label => label.x > end).map(label => label.text)
}

test "a new clef, key or time is announced at the end of the line before, and nothing else is" {
  (setting, shown) = each(
    ("clef: bass", "clef"),
    ("key: F-Dur", "natural flat"),
    ("time: 4/4", "4 4"),
    ("key: e-Moll", ""),
    ("time: 2/2", ""),
  )
  lines = lines_of("key: G-Dur\ntime: 2/2\nd'1 |\n{setting}\nd'1 | d'", width: 100.0)
  expect lines.map(line => announced(line).join(" ")) == [shown, "", ""]
}

test "wherever the sample's bar 17 begins a line, the line before has room to announce G major" {
  var breaks = 0
  for width in 440..=1080 by 20 {
    lines = lines_of(samples.laendler, F64(width))
    expect lines.all(line => line.width < F64(width) + 0.001)
    for at in 1..lines.size {
      if lines[at].labels.first()?.text != "17" { continue }
      expect announced(lines[at - 1]) == ["natural", "natural", "sharp"]
      breaks += 1
    }
  }

  expect breaks > 0
}
