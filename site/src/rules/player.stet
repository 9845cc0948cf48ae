// How a careful player reads a printed part. This is the standard that signs.stet is proved
// against, so it sees only what's on the paper, and must stay apart from the code that it checks.
//
// Players differ on whether a sign outlasts a repeat sign in mid-bar, and `carries` is true for one
// who thinks so. Whoever has just jumped starts the bar afresh, as if it were false.
import ./pitch { Accidental, Step, in_signature }
import ./signs { Printed }

// Both kinds of player read the note this way, whichever section they last went back to, if any.
pub spec fn always_reads(printed: [Printed], at: Size, accidental: Accidental) -> Bool {
  require at < printed.size

  every carries: Bool {
    every landing: Size? { reads(printed, at, carries, landing) == accidental }
  }
}

// A note is what its own sign says. Without one, a tied note keeps sounding, unless it's the
// `landing` of a jump back, and any other is what the player remembers for its line or space.
pub spec fn reads(printed: [Printed], at: Size, carries: Bool, landing: Size?) -> Accidental {
  require at < printed.size
  decreases at

  if printed[at].sign is some(sign) { return sign }
  has_jumped = printed[at].opens_section and landing == at
  if printed[at].held_from is some(start) and start < at and not has_jumped {
    return reads(printed, start, carries, landing)
  }

  remembers(printed, at, printed[at].step, carries)
}

// The last sign on a line or space before the note at `at`, in its bar, or else the key
// signature's.
pub spec fn remembers(printed: [Printed], at: Size, step: Step, carries: Bool) -> Accidental {
  require at < printed.size

  note = printed[at]
  in_key = in_signature(note.signature, step)
  if at == 0 { return in_key }
  earlier = printed[at - 1]
  is_carried = carries and note.is_in_second_half and earlier.bar == note.bar - 1
  if earlier.signature != note.signature or not (earlier.bar == note.bar or is_carried) {
    return in_key
  }

  if earlier.step == step and earlier.sign is some(sign) { return sign }
  remembers(printed, at - 1, step, carries and not is_carried)
}
