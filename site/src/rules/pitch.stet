// Pitches as they're spelled, and key signatures.

pub table Accidental | semitones: Int | word: Str {
  double_flat        | -2             | "double flat"
  flat               | -1             | "flat"
  natural            | 0              | "natural"
  sharp              | 1              | "sharp"
  double_sharp       | 2              | "double sharp"
}

// A line or a space. Steps count the white keys from the C four octaves below middle C.
pub type Step = Int where 0 <= it < 63

pub const middle_c = 28

pub data Pitch { step: Step, accidental: Accidental }

// C is 0, D is 1, and so on.
pub fn Pitch.letter(self) -> Int { @step % 7 }

// Middle C begins octave 4.
pub fn Pitch.octave(self) -> Int { @step / 7 }

pub fn Pitch.midi_number(self) -> Int {
  12 * (@octave() + 1) + [0, 2, 4, 5, 7, 9, 11][@letter()] + @accidental.semitones
}

// A key signature is its number of sharps, or minus its number of flats.
pub type Signature = Int where -7 <= it <= 7

// What a signature makes of a note that has no sign.
pub fn in_signature(signature: Signature, step: Step) -> Accidental {
  // A key's seven notes are a chain of fifths, which begins on F in C major.
  claim signature - 1 <= fifths_above_c(step, result) <= signature + 5

  // Sharps are added in the order F C G D A E B, and flats in the opposite order.
  rank = [1, 3, 5, 0, 2, 4, 6][step % 7]
  if rank < signature { :sharp } else if 6 - rank < -signature { :flat } else { :natural }
}

// G is 1 and F is -1. Seven fifths lead from any note to its sharp.
spec fn fifths_above_c(step: Step, accidental: Accidental) -> Int {
  (2 * step + 1) % 7 - 1 + 7 * accidental.semitones
}

// A major or a minor key.
pub data Tonality { signature: Signature = 0, is_minor: Bool = false }

pub fn Tonality.tonic(self) -> Pitch {
  step = middle_c + (4 * @signature + (if @is_minor { 5 } else { 0 })).floor_mod(7)
  Pitch { step, accidental: in_signature(@signature, step) }
}
