expect Pitch { step: middle_c, accidental: :natural }.midi_number() == 60
expect Pitch { step: middle_c, accidental: :flat }.midi_number() == 59
expect Pitch { step: middle_c + 5, accidental: :natural }.midi_number() == 69

test "every signature gives a major scale from its tonic" {
  for signature in -7..=7 {
    tonic = middle_c + (4 * signature).floor_mod(7)
    scale = List.filled_by(8, degree => {
      step = tonic + degree
      Pitch { step, accidental: in_signature(signature, step) }.midi_number()
    })

    expect scale.map(number => number - scale[0]) == [0, 2, 4, 5, 7, 9, 11, 12]
  }
}
