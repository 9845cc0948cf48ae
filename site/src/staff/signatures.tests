import ../rules/pitch { in_signature, middle_c }

test "a signature's signs stand on the notes that they alter, in every clef" {
  for clef in Clef.all {
    for signature in -7..=7 {
      steps = heights(clef, signature).map(height => clef.middle + height)
      expect steps.all(step => in_signature(signature, step) != :natural)
      expect Set.of(steps.map(step => step % 7)).size == signature.abs()
    }
  }
}

test "a new key cancels just the signs that it gives up" {
  var system = System {}
  draw_key(edit system, :treble, 2, 1)
  expect system.marks.map(mark => (mark.path == glyphs.sign(:natural), mark.y))
    == [(true, -5.0), (false, -20.0)]
}

test "a sharp key is drawn with sharps, and a flat key with flats" {
  (signature, sign) = each((1, Accidental.sharp), (-1, Accidental.flat))
  var system = System {}
  draw_key(edit system, :treble, 0, signature)
  expect system.marks.size == 1 and system.marks[0].path == glyphs.sign(sign)
}

test "each clef stands on the note that it names" {
  (clef, steps_above_middle_c) =
    each((Clef.treble, 4), (Clef.alto, 0), (Clef.tenor, 0), (Clef.bass, -4))
  expect clef_y(clef) == F64(5 * (clef.middle - middle_c - steps_above_middle_c))
}
