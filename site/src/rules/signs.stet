// Which signs are printed. The claims on `engrave` are the first two rules of the brief.
import json { Json }
import ./note { Note, held_from, is_never_struck }
import ./pitch { Accidental, Signature, Step, in_signature }
import ./player

pub type Verdict = add | bracket | omit
Verdict is Json

// All that a player sees of a note's pitch.
pub data Printed {
  step: Step,
  bar: Size,
  is_in_second_half: Bool,
  opens_section: Bool,
  signature: Signature,
  held_from: Size?,
  sign: Accidental?,
  is_bracketed: Bool,
}

// Whether a note is held from one that isn't printed just before it.
pub fn has_half_tie(printed: [Printed], at: Size) -> Bool {
  printed[at].held_from is some(start) and start + 1 != at
}

// The accidental that holds on a line or space just before the note at `at`. With `carries`, signs
// outlast a repeat sign in mid-bar. It's none after a foreign note has been tied into the bar,
// since the answer would then depend on whether that note was given a reminder.
pub fn in_force(notes: [Note], at: Size, step: Step, carries: Bool) -> Accidental? {
  require at < notes.size

  note = notes[at]
  if at == 0 { return in_signature(note.signature, step) }
  earlier = notes[at - 1]
  is_same_bar = earlier.shares_bar(note)
  if not is_same_bar and not (carries and note.follows_first_half(earlier)) {
    return in_signature(note.signature, step)
  }

  if earlier.pitch.step != step {
    return in_force(notes, at - 1, step, carries and is_same_bar)
  }

  if is_never_struck(notes, at - 1)
      and in_force(notes, at - 1, step, carries and is_same_bar) != earlier.pitch.accidental {
    return none
  }

  earlier.pitch.accidental
}

// Whether a note could be read at the wrong pitch if it had no sign. No verdict affects this.
pub fn needs_sign(notes: [Note], at: Size) -> Bool {
  require at < notes.size

  pitch = notes[at].pitch
  not is_never_struck(notes, at)
    and (in_force(notes, at, pitch.step, false) != pitch.accidental
      or in_force(notes, at, pitch.step, true) != pitch.accidental)
}

fn print_note(notes: [Note], at: Size, verdict: Verdict) -> Printed {
  require at < notes.size

  note = notes[at]
  is_needed = needs_sign(notes, at)
  Printed {
    step: note.pitch.step,
    bar: note.bar,
    is_in_second_half: note.is_in_second_half,
    opens_section: note.opens_section,
    signature: note.signature,
    held_from: held_from(notes, at),
    sign: if is_needed or verdict != :omit { note.pitch.accidental } else { none },
    is_bracketed: not is_needed and verdict == :bracket,
  }
}

pub fn engrave(notes: [Note], verdicts: [Verdict]) -> List<Printed> {
  require verdicts.size == notes.size
  claim result.size == notes.size

  // Whatever the verdicts are, either kind of player reads each note at the pitch that was typed,
  // on either pass.
  claim every at in 0..notes.size {
    result[at].step == notes[at].pitch.step
      and player.always_reads(result, at, notes[at].pitch.accidental)
  }

  // The player goes by the bars, sections, keys and ties that were typed. A tie joins two notes of
  // one pitch.
  claim every at, note in notes {
    result[at].bar == note.bar
      and result[at].is_in_second_half == note.is_in_second_half
      and result[at].opens_section == note.opens_section
      and result[at].signature == note.signature
      and every start: Size {
        (result[at].held_from == start)
          == (start < at
            and start == (note.follows else at - 1)
            and notes[start].starts_tie
            and notes[start].pitch == note.pitch)
      }
  }

  // A sign that's needed is printed, and never in brackets.
  claim every at in 0..notes.size {
    if needs_sign(notes, at) { result[at].sign is not none and not result[at].is_bracketed }
  }

  // Every other note gets just what its verdict says.
  claim every at in 0..notes.size {
    if not needs_sign(notes, at) {
      (result[at].sign is none) == (verdicts[at] == :omit)
        and result[at].is_bracketed == (verdicts[at] == :bracket)
    }
  }

  printed = List.filled_by(notes.size, at => print_note(notes, at, verdicts[at]))
  prove every at in 0..notes.size {
    player.always_reads(printed, at, notes[at].pitch.accidental)
  } by {
    // The lemma is used once for each kind of player.
    is_read_as_typed(notes, verdicts, printed, at, false)
    is_read_as_typed(notes, verdicts, printed, at, true)
  }

  printed
}

spec fn is_engraving(notes: [Note], verdicts: [Verdict], printed: [Printed]) -> Bool {
  verdicts.size == notes.size
    and printed.size == notes.size
    and every at in 0..notes.size { printed[at] == print_note(notes, at, verdicts[at]) }
}

// Where `in_force` has an answer, a player who goes by the printed signs has the same one.
proof fn player_agrees(
  notes: [Note],
  verdicts: [Verdict],
  printed: [Printed],
  at: Size,
  step: Step,
  carries: Bool,
) {
  require is_engraving(notes, verdicts, printed) and at < notes.size
  claim if in_force(notes, at, step, carries) is some(accidental) {
    player.remembers(printed, at, step, carries) == accidental
  }

  if at > 0 {
    player_agrees(
      notes,
      verdicts,
      printed,
      at - 1,
      step,
      carries and notes[at - 1].shares_bar(notes[at]),
    )
  }
}

proof fn is_read_as_typed(
  notes: [Note],
  verdicts: [Verdict],
  printed: [Printed],
  at: Size,
  carries: Bool,
) {
  require is_engraving(notes, verdicts, printed) and at < notes.size
  claim every landing: Size? {
    player.reads(printed, at, carries, landing) == notes[at].pitch.accidental
  }

  decreases at

  player_agrees(notes, verdicts, printed, at, notes[at].pitch.step, carries)
  if held_from(notes, at) is some(start) {
    is_read_as_typed(notes, verdicts, printed, start, carries)
  }
}

// The engraver is never denied a choice without cause. A sign is called needed only if some player
// would misread the note without it, in the part with no reminders or the part with all of them.
pub proof fn needed_signs_matter(notes: [Note], bare: [Printed], full: [Printed], at: Size) {
  require are_extremes(notes, bare, full) and half_ties_open_bars(notes)
  require at < notes.size and needs_sign(notes, at)

  spec pitch = notes[at].pitch
  claim any carries: Bool {
    player.remembers(bare, at, pitch.step, carries) != pitch.accidental
      or player.remembers(full, at, pitch.step, carries) != pitch.accidental
  }

  doubt_is_real(notes, bare, full, at, pitch.step, false)
  doubt_is_real(notes, bare, full, at, pitch.step, true)
}

// This is true of any part that can be typed, since an ending can't begin in mid-bar.
spec fn half_ties_open_bars(notes: [Note]) -> Bool {
  every at in 1..notes.size {
    notes[at].follows is none
      or (notes[at - 1].bar != notes[at].bar and not notes[at].is_in_second_half)
  }
}

spec fn are_extremes(notes: [Note], bare: [Printed], full: [Printed]) -> Bool {
  bare.size == notes.size and full.size == notes.size and every at in 0..notes.size {
    bare[at] == print_note(notes, at, :omit) and full[at] == print_note(notes, at, :add)
  }
}

// `in_force` has no answer just where the reminders would change what a player remembers.
proof fn doubt_is_real(
  notes: [Note],
  bare: [Printed],
  full: [Printed],
  at: Size,
  step: Step,
  carries: Bool,
) {
  require are_extremes(notes, bare, full) and half_ties_open_bars(notes) and at < notes.size

  spec with_none = player.remembers(bare, at, step, carries)
  spec with_all = player.remembers(full, at, step, carries)
  claim if in_force(notes, at, step, carries) is some(accidental) {
    with_none == accidental and with_all == accidental
  } else {
    with_none != with_all
  }

  if at > 0 {
    doubt_is_real(notes, bare, full, at - 1, step, carries and notes[at - 1].shares_bar(notes[at]))
  }
}
