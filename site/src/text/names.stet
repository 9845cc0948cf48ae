// The names of notes and keys, in German and in English.
import ../rules/pitch { Accidental, Pitch, Step, Tonality, middle_c }

pub type Naming = german | english

// A name with no octave marks lies in the octave below middle C, as Helmholtz has it.
const unmarked_c = middle_c - 7

table suffix(naming: Naming, accidental: Accidental) -> Str {
  _        | :natural      => ""
  :german  | :double_flat  => "eses"
  :german  | :flat         => "es"
  :german  | :sharp        => "is"
  :german  | :double_sharp => "isis"
  :english | :double_flat  => "bb"
  :english | :flat         => "b"
  :english | :sharp        => "#"
  :english | :double_sharp => "##"
}

// A name without its octave, such as "fis" or "f#".
pub fn Naming.bare_name(self, pitch: Pitch) -> Text {
  letters = if self == :german { "cdefgah" } else { "cdefgab" }
  regular = "{Char(letters[pitch.letter()])}{suffix(self, pitch.accidental)}"
  match regular {
    "ees" => "es"
    "eeses" => "eses"
    "aes" => "as"
    "aeses" => "ases"
    "hes" => "b"
    else => regular
  }
}

// A name as it's typed, such as "fis''".
pub fn Naming.typed(self, pitch: Pitch) -> Text {
  octaves = pitch.octave() - unmarked_c / 7
  marks = if octaves >= 0 { "'".repeat(octaves) } else { ",".repeat(-octaves) }
  @bare_name(pitch) + marks
}

// A name as it is set in a sentence, with real primes, sharps and flats.
pub fn Naming.shown(self, pitch: Pitch) -> Text {
  name = @typed(pitch).replace("'''", "‴").replace("''", "\u{2033}").replace("'", "′")
  name[..1] + name[1..].replace("#", "♯").replace("b", "♭")
}

pub fn Naming.read_pitch(self, text: Str) -> Pitch? {
  // A phone's keyboard curls apostrophes, and a pasted name may have real primes.
  plain = text.replace("’", "'").replace("‘", "'").replace("′", "'").replace("\u{2033}", "''")
  name_size = plain.bytes.find_where(byte => byte is '\'' | ',') else plain.size
  bare = try @read_bare_name(plain[..name_size])
  marks = plain.bytes[name_size..]
  if not marks.all(mark => mark == marks[0]) { return none }
  octaves = if marks.has(',') { -marks.size } else { marks.size }
  Pitch { ..bare, step: try Step.of(bare.step + 7 * octaves) }
}

fn Naming.read_bare_name(self, name: Str) -> Pitch? {
  letter = min(try "cdefgabh".bytes.find(try name.bytes.first()), 6)
  for accidental in Accidental.all {
    pitch = Pitch { step: unmarked_c + letter, accidental }
    if @bare_name(pitch) == name { return pitch }
  }

  none
}

pub fn Naming.key_name(self, key: Tonality) -> Text {
  name = @shown(key.tonic()).replace("′", "")
  capitalized = name[..1].upper_ascii() + name[1..]
  match (self, key.is_minor) {
    (:german, false) => "{capitalized}-Dur"
    (:german, true) => "{name}-Moll"
    (:english, false) => "{capitalized} major"
    (:english, true) => "{capitalized} minor"
  }
}

// Reads a key such as "Es-Dur" or "F# minor". The languages can't be mixed, or "B major" in a
// German part would quietly get two flats.
pub fn Naming.read_key(self, text: Str) -> Tonality? {
  plain = text.lower_ascii().replace("-", " ").replace("♯", "#").replace("♭", "b")
  [name, mode] = plain.words().list() else return none
  is_minor = match (self, mode) {
    (:german, "dur") | (:english, "major") => false
    (:german, "moll") | (:english, "minor") => true
    else => return none
  }

  for signature in -7..=7 {
    key = Tonality { signature, is_minor }
    if @bare_name(key.tonic()) == name { return key }
  }

  none
}
