// What the staff's tests share. Each lays out a part that has no verdicts.
import ../rules/review { Review }
import ../text/parse { Parsed, parse }
import ./layout { Score }
import ./system { MarkKind, System }

pub fn lines_of(source: Str, width: F64 = 2000.0) -> List<System> {
  Parsed { part, music, .. } = parse(source)
  Score { part, printed: Review(music).printed() }.lay_out_all(width)
}

pub fn excerpt(source: Str, bars: [Size]) -> System {
  Parsed { part, music, .. } = parse(source)
  Score { part, printed: Review(music).printed() }.lay_out(bars, 2000.0)[0]
}

pub fn heights_of(source: Str, kind: MarkKind) -> List<F64> {
  lines_of(source)[0].marks.filter(mark => mark.kind == kind).map(mark => mark.y)
}

pub fn count_of(source: Str, kind: MarkKind) -> Int { heights_of(source, kind).size }
