import ./pitch { Accidental, Pitch, Signature, in_signature }
import ./rhythm { Length }

// A note as it's meant to sound. `bar` is the index of its bar.
pub data Note {
  pitch: Pitch,
  length: Length = Length {},
  bar: Size,
  signature: Signature = 0,
  starts_tie: Bool = false,
  // For the note that opens a second ending, the one that's played just before it.
  follows: Size? = none,
  // The signature of each bar of rests since the note before, in order.
  rest_signatures: List<Signature> = [],
  // Whether its bar makes a split bar with the one before it on paper.
  is_in_second_half: Bool = false,
  // Whether it comes straight after a |:, so that a jump back lands on it.
  opens_section: Bool = false,
}

// What the key signature alone would make of this note.
pub fn Note.in_key(self) -> Accidental { in_signature(@signature, @pitch.step) }

// A new key signature counts as a bar line.
pub fn Note.shares_bar(self, other: Note) -> Bool {
  @bar == other.bar and @signature == other.signature
}

// Whether just a repeat sign in mid-bar lies between the two notes' bars, with no new signature.
pub fn Note.follows_first_half(self, earlier: Note) -> Bool {
  @is_in_second_half and @bar == earlier.bar + 1 and @signature == earlier.signature
}

// The earlier note that this one only continues, through a tie, when it's first played.
pub fn held_from(notes: [Note], at: Size) -> Size? {
  require at < notes.size

  if at == 0 { return none }
  before = notes[at].follows else (at - 1)
  is_tied = before < at and notes[before].starts_tie and notes[before].pitch == notes[at].pitch
  if is_tied { before } else { none }
}

pub fn is_held(notes: [Note], at: Size) -> Bool {
  require at < notes.size

  held_from(notes, at) is not none
}

// A note that's tied into a section is held only the first time.
pub fn is_never_struck(notes: [Note], at: Size) -> Bool {
  require at < notes.size

  is_held(notes, at) and not notes[at].opens_section
}
