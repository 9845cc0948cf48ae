// Which signs are printed. The claims on `engrave` are the first two rules of the brief.
import json { Json }
import ./note { Note, is_held }
import ./pitch { Accidental, Signature, Step }
import ./player

pub type Verdict = add | bracket | omit
Verdict is Json

// All that a player sees of a note's pitch.
pub data Printed {
  step: Step,
  bar: Size,
  signature: Signature,
  is_held: Bool,
  sign: Accidental?,
  is_bracketed: Bool,
}

// The accidental that holds on a note's line or space, going by the notes before `end`. It's none
// after a foreign note has been tied into the bar, since the answer would then depend on whether
// that note was given a reminder.
pub fn in_force(notes: [Note], end: Size, note: Note) -> Accidental? {
  require end <= notes.size

  if end == 0 or not notes[end - 1].shares_bar(note) { return note.in_key() }
  earlier = notes[end - 1].pitch
  if earlier.step != note.pitch.step { return in_force(notes, end - 1, note) }
  if is_held(notes, end - 1) and in_force(notes, end - 1, note) != earlier.accidental {
    return none
  }

  earlier.accidental
}

// Whether a note could be read at the wrong pitch if it had no sign. No verdict affects this.
pub fn needs_sign(notes: [Note], at: Size) -> Bool {
  require at < notes.size

  not is_held(notes, at) and in_force(notes, at, notes[at]) != notes[at].pitch.accidental
}

fn print_note(notes: [Note], at: Size, verdict: Verdict) -> Printed {
  require at < notes.size

  note = notes[at]
  is_needed = needs_sign(notes, at)
  Printed {
    step: note.pitch.step,
    bar: note.bar,
    signature: note.signature,
    is_held: is_held(notes, at),
    sign: if is_needed or verdict != :omit { note.pitch.accidental } else { none },
    is_bracketed: not is_needed and verdict == :bracket,
  }
}

pub fn engrave(notes: [Note], verdicts: [Verdict]) -> List<Printed> {
  require verdicts.size == notes.size
  claim result.size == notes.size

  // Whatever the verdicts are, a player reads each note at the pitch that was typed.
  claim every at in 0..notes.size {
    result[at].step == notes[at].pitch.step
      and player.reads(result, at) == notes[at].pitch.accidental
  }

  // The player goes by the bars, keys and ties that were typed. A tie joins two notes of one pitch.
  claim every at, note in notes {
    result[at].bar == note.bar
      and result[at].signature == note.signature
      and result[at].is_held
        == (at > 0 and notes[at - 1].starts_tie and notes[at - 1].pitch == note.pitch)
  }

  // A sign that's needed is printed, and never in brackets.
  claim every at in 0..notes.size {
    if needs_sign(notes, at) { result[at].sign is not none and not result[at].is_bracketed }
  }

  // Every other note gets just what its verdict says.
  claim every at in 0..notes.size {
    if not needs_sign(notes, at) {
      (result[at].sign is none) == (verdicts[at] == :omit)
        and result[at].is_bracketed == (verdicts[at] == :bracket)
    }
  }

  printed = List.filled_by(notes.size, at => print_note(notes, at, verdicts[at]))
  prove every at in 0..notes.size { player.reads(printed, at) == notes[at].pitch.accidental } by {
    is_read_as_typed(notes, verdicts, printed, at)
  }

  printed
}

spec fn is_engraving(notes: [Note], verdicts: [Verdict], printed: [Printed]) -> Bool {
  verdicts.size == notes.size
    and printed.size == notes.size
    and every at in 0..notes.size { printed[at] == print_note(notes, at, verdicts[at]) }
}

// Where `in_force` has an answer, a player who goes by the printed signs has the same one.
proof fn player_agrees(
  notes: [Note],
  verdicts: [Verdict],
  printed: [Printed],
  end: Size,
  at: Size,
) {
  require is_engraving(notes, verdicts, printed) and end <= at < notes.size
  claim if in_force(notes, end, notes[at]) is some(accidental) {
    player.remembers(printed, end, printed[at]) == accidental
  }

  if end > 0 { player_agrees(notes, verdicts, printed, end - 1, at) }
}

proof fn is_read_as_typed(notes: [Note], verdicts: [Verdict], printed: [Printed], at: Size) {
  require is_engraving(notes, verdicts, printed) and at < notes.size
  claim player.reads(printed, at) == notes[at].pitch.accidental

  player_agrees(notes, verdicts, printed, at, at)
  if at > 0 { is_read_as_typed(notes, verdicts, printed, at - 1) }
}

// The engraver is never denied a choice without cause. A sign is called needed only if a player
// would misread the note without it, in the part with no reminders or the part with all of them.
pub proof fn needed_signs_matter(notes: [Note], bare: [Printed], full: [Printed], at: Size) {
  require are_extremes(notes, bare, full) and at < notes.size and needs_sign(notes, at)
  claim player.remembers(bare, at, bare[at]) != notes[at].pitch.accidental
    or player.remembers(full, at, full[at]) != notes[at].pitch.accidental

  doubt_is_real(notes, bare, full, at, at)
}

spec fn are_extremes(notes: [Note], bare: [Printed], full: [Printed]) -> Bool {
  bare.size == notes.size and full.size == notes.size and every at in 0..notes.size {
    bare[at] == print_note(notes, at, :omit) and full[at] == print_note(notes, at, :add)
  }
}

// `in_force` has no answer just where the reminders would change what a player remembers.
proof fn doubt_is_real(notes: [Note], bare: [Printed], full: [Printed], end: Size, at: Size) {
  require are_extremes(notes, bare, full) and end <= at < notes.size

  spec with_none = player.remembers(bare, end, bare[at])
  spec with_all = player.remembers(full, end, full[at])
  claim if in_force(notes, end, notes[at]) is some(accidental) {
    with_none == accidental and with_all == accidental
  } else {
    with_none != with_all
  }

  if end > 0 { doubt_is_real(notes, bare, full, end - 1, at) }
}
