// Reads one word as a note or a rest.
import ../rules/pitch { Pitch }
import ../rules/rhythm { Dots, Length, Value }
import ./names { Naming }
import ./problem { error }
import ./words { Word }

// Returns the pitch, or none for a rest, and the length. That's `last_length` unless the word has
// its own. Fails with a Problem if the word is neither a note nor a rest.
pub fn read(word: Word, naming: Naming, last_length: Length) -> (Pitch?, Length) {
  name_size = word.text.bytes.find_where(byte => byte.is_digit() or byte == '.') else word.text.size
  (name, rest) = (word.text[..name_size], word.text[name_size..])
  pitch = naming.read_pitch(name)
  if pitch is none and name != "r" {
    fail error(word.span, "“{word.text}” isn't a note. {naming_hint(naming, name)}")
  }

  if rest.is_empty() { return (pitch, last_length) }
  length = read_length(rest) else fail error(
    word.span,
    "“{rest}” isn't a length. Write 1, 2, 4, 8, 16 or 32, after any octave marks.",
  )
  (pitch, length)
}

pub fn read_value(text: Str) -> Value? { Value.all.first_where(value => "{value.number}" == text) }

fn read_length(text: Str) -> Length? {
  plain = text.strip_suffix("t") else text
  digits = plain.cut('.').0
  dots = try Dots.of(plain.size - digits.size)
  if plain != digits + ".".repeat(dots) { return none }
  Length { value: try read_value(digits), dots, is_triplet: plain.size < text.size }
}

fn naming_hint(naming: Naming, name: Str) -> Text {
  if name.starts_with("[") { return "The endings are [1 and [2." }
  if name.size > 1 and name.ends_with(":") { return "A setting goes on a line of its own." }
  if naming.read_pitch(name.lower_ascii()) is not none { return "Write names in small letters." }
  other: Naming = if naming == :german { :english } else { :german }
  if other.read_pitch(name) is some(pitch) {
    return "Write {naming.typed(pitch)}, or begin the part with “names: {other.name}”."
  }

  example = if naming == :german { "fis'4" } else { "f#'4" }
  "Write a name, its octave marks and then its length, as in {example}."
}
