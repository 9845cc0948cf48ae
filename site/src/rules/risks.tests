import ../text/parse { parse }

// Lists each risk by the index of its note.
fn found(source: Str) -> List<(Int, RiskKind)> {
  notes = parse(source).part.notes
  var risks = List<(Int, RiskKind)>()
  for at in 0..notes.size {
    for risk in risks_at(notes, at) { risks.push((at, risk.kind)) }
  }

  risks
}

test "a lapsed sign puts just the first note on its line in the next bar at risk" {
  expect found("fis g | f f | f") == [(2, :lapsed)]
  expect found("key: G-Dur\nf | fis") == [(1, :lapsed)]
  expect found(each("fis f | f", "fis | g | f", "fis | r | f", "fis | fis", "")).is_empty()
}

test "a tie is a risk if it takes a foreign note over the bar line" {
  expect found("fis~ | fis~ | fis | f") == [(1, :tie), (2, :tie), (3, :lapsed)]
  expect found("key: G-Dur\nfis~ |\nkey: C-Dur\nfis") == [(1, :tie)]
  expect found(each("fis~ fis", "f~ | f", "key: G-Dur\nfis~ | fis")).is_empty()
}

test "octaves clash within a bar and into the next" {
  expect found("fis f' f' fis") == [(1, :octave), (3, :octave)]
  expect found("fis | f' f") == [(1, :octave), (2, :lapsed)]
  expect found(each("fis fis'", "f f'", "fis | g | f'")).is_empty()
}

test "a key change puts the first note of each changed letter at risk, however late it comes" {
  expect found("key: D-Dur\nd |\nkey: F-Dur\ng | g | f c b f c' b")
    == [(3, :key_change), (4, :key_change), (5, :key_change)]
  expect found("key: G-Dur\ng |\nkey: C-Dur\ng |\nkey: F-Dur\nf") == [(2, :key_change)]
  expect found("key: G-Dur\nf~ |\nkey: C-Dur\nf f") == [(2, :key_change)]
  expect found("key: G-Dur\ng |\nkey: e-Moll\nfis").is_empty()
}

test "a key counts even if the player only rests in it" {
  expect found("key: G-Dur\nr1 | r |\nkey: C-Dur\nf") == [(0, :key_change)]
  expect found("f |\nkey: G-Dur\nr |\nkey: C-Dur\nf f") == [(1, :key_change)]
}

test "a note can have several risks, each with its source and its likely mistake" {
  notes = parse("key: G-Dur\nfes fisis' |\nkey: C-Dur\nf").part.notes
  expect risks_at(notes, 2) == [
    Risk { kind: :lapsed, source: 0, misread: :flat },
    Risk { kind: :octave, source: 1, misread: :double_sharp },
    Risk { kind: :key_change, source: none, misread: :sharp },
  ]
}
