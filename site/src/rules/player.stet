// How a careful player reads a printed part. This is the standard that signs.stet is proved
// against, so it sees only what's on the paper, and must stay apart from the code that it checks.
import ./pitch { Accidental, in_signature }
import ./signs { Printed }

// A note is what its own sign says. Without one, a tied note keeps sounding, and any other is what
// the player remembers for its line or space.
pub spec fn reads(printed: [Printed], at: Size) -> Accidental {
  require at < printed.size

  if printed[at].sign is some(sign) { return sign }
  if at > 0 and printed[at].is_held { return reads(printed, at - 1) }
  remembers(printed, at, printed[at])
}

// The last sign before `end` on the note's line or space in its bar, or else the key signature's.
pub spec fn remembers(printed: [Printed], end: Size, note: Printed) -> Accidental {
  require end <= printed.size

  in_key = in_signature(note.signature, note.step)
  if end == 0 { return in_key }
  earlier = printed[end - 1]
  if earlier.bar != note.bar or earlier.signature != note.signature { return in_key }
  if earlier.step == note.step and earlier.sign is some(sign) { return sign }
  remembers(printed, end - 1, note)
}
