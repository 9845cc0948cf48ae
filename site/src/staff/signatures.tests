import ../rules/pitch { in_signature }

test "a signature's signs stand on the notes that they alter, in every clef" {
  for clef in Clef.all {
    for signature in -7..=7 {
      steps = heights(clef, signature).map(height => clef.middle + height)
      expect steps.all(step => in_signature(signature, step) != :natural)
      expect Set.of(steps.map(step => step % 7)).size == signature.abs()
    }
  }
}

test "a new key cancels just the signs that it gives up" {
  var system = System {}
  draw_key(edit system, :treble, 2, 1)
  expect system.marks.map(mark => (mark.path == glyphs.sign(:natural), mark.y))
    == [(true, -5.0), (false, -20.0)]
}
