import ../rules/review { Review }
import ../text/parse { parse }
import ./system { MarkKind }

fn lines_of(source: Str, width: F64 = 2000.0) -> List<System> {
  part = parse(source).part
  Score { part, printed: Review(part.notes).printed() }.lay_out(0, part.bars.size, width)
}

fn heights_of(source: Str, kind: MarkKind) -> List<F64> {
  lines_of(source)[0].marks.filter(mark => mark.kind == kind).map(mark => mark.y)
}

test "middle C is where each clef puts it" {
  line = lines_of("c' |\nclef: alto\nc' |\nclef: tenor\nc' |\nclef: bass\nc'")[0]
  expect line.heads.map(head => head.y) == [30.0, 0.0, -10.0, -30.0]
}

test "ledger lines and dots are on the right lines and spaces" {
  expect heights_of("d' h a g'' h''", :ledger) == [30.0, 30.0, 40.0, -30.0]
  expect heights_of("g'4. a' d''4..", :dot) == [5.0, 5.0, -15.0, -15.0]
}

test "lines are filled, and every note is drawn once and in order" {
  width = each(300.0, 555.0, 1000.0)
  lines = lines_of("c'8 dis' e'4. r8 | ".repeat(30), width)
  expect lines[..lines.size - 1].all(line => (line.width - width).abs() < 0.001)
  expect lines.flat_map(line => line.heads.map(head => Int(head.note)))
    == List.filled_by(90, at => Int(at))
}
