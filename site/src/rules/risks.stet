// Finds the notes that need no sign, but that a player might misread without one.
import ./music { Music }
import ./note { Note, is_held }
import ./pitch { Accidental, Pitch, in_signature }
import ./risky
import ./signs { needs_sign }

pub type RiskKind = tie | lapsed | octave | key_change

// `source` is the note that's to blame, if one is, and `misread` is the likely mistake.
pub data Risk { kind: RiskKind, source: Size?, misread: Accidental }

// A note has the risks of both passes.
pub fn risks_at(music: Music, at: Size) -> List<Risk> {
  require at < music.notes.size
  claim every risk: Risk { result.has(risk) == risky.has_risk(music, at, risk) }
  claim are_distinct(result)

  playings = music.playings_of[at]
  if playings.is_empty() { return [] }
  first = risks_of_playing(music, playings[0])
  if playings.size == 1 { return first }
  first + risks_of_playing(music, playings[1]).filter(risk => not first.has(risk))
}

spec fn are_distinct(risks: [Risk]) -> Bool {
  every later in 0..risks.size {
    every earlier in 0..later { risks[earlier] != risks[later] }
  }
}

// Whether a sign is needed goes by the paper, and the rest by what's played before the note.
pub fn risks_of_playing(music: Music, playing: Size) -> List<Risk> {
  require playing < music.played.size
  claim every risk: Risk {
    result.has(risk) == risky.has_risk_in_playing(music, playing, risk)
  }

  claim are_distinct(result)

  if needs_sign(music.notes, music.playings[playing].note) { return [] }
  risks_in_order(music.played, playing)
    .map(risk => Risk { ..risk, source: risk.source.map(cause => music.playings[cause].note) })
}

// The risks that a note with no sign has if these notes are played straight through.
pub fn risks_in_order(notes: [Note], at: Size) -> List<Risk> {
  require at < notes.size
  claim every risk: Risk { result.has(risk) == risky.has_risk_in_order(notes, at, risk) }

  // There's at most one of each kind, in a fixed order.
  claim every later in 0..result.size {
    every earlier in 0..later { Int(result[earlier].kind) < Int(result[later].kind) }
  }

  if is_held(notes, at) { return [tie_risk(notes, at)].filter_map(risk => risk) }
  [lapsed_risk(notes, at), octave_risk(notes, at), key_risk(notes, at)].filter_map(risk => risk)
}

spec fn is_only_risk(found: Risk?, kind: RiskKind, notes: [Note], at: Size) -> Bool {
  require at < notes.size

  every risk: Risk {
    (found == risk) == (risk.kind == kind and risky.invites_mistake(notes, at, risk))
  }
}

// A tie carries a note that's foreign to the key over a bar line.
fn tie_risk(notes: [Note], at: Size) -> Risk? {
  require 0 < at < notes.size
  claim is_only_risk(result, :tie, notes, at)

  note = notes[at]
  if notes[at - 1].shares_bar(note) or note.pitch.accidental == note.in_key() { return none }
  Risk { kind: :tie, source: at - 1, misread: note.in_key() }
}

// The bar before left this line or space with another accidental.
fn lapsed_risk(notes: [Note], at: Size) -> Risk? {
  require at < notes.size
  claim is_only_risk(result, :lapsed, notes, at)

  pitch = notes[at].pitch
  source = try find_recent(notes, at, other => other.pitch.step == pitch.step)
  misread = notes[source].pitch.accidental
  if misread == pitch.accidental { none } else { Risk { kind: :lapsed, source, misread } }
}

// This letter was last played in another octave, with another accidental.
fn octave_risk(notes: [Note], at: Size) -> Risk? {
  require at < notes.size
  claim is_only_risk(result, :octave, notes, at)

  pitch = notes[at].pitch
  source = try find_recent(notes, at, other => other.pitch.letter() == pitch.letter())
  earlier = notes[source].pitch
  if earlier.step == pitch.step or earlier.accidental == pitch.accidental { return none }
  Risk { kind: :octave, source, misread: earlier.accidental }
}

// A new signature has changed this letter, and no note has been struck in that form since.
fn key_risk(notes: [Note], at: Size) -> Risk? {
  require at < notes.size
  claim is_only_risk(result, :key_change, notes, at)

  pitch = notes[at].pitch
  if pitch.accidental != notes[at].in_key() { return none }
  for index in reverse 0..=at {
    if changed_from(notes, index, pitch) is some(misread) {
      return Risk { kind: :key_change, source: none, misread }
    }

    if index == 0 { break }
    earlier = notes[index - 1].pitch
    is_alike = earlier.letter() == pitch.letter() and earlier.accidental == pitch.accidental
    if is_alike and not is_held(notes, index - 1) { return none }
  }

  none
}

// What the last key to differ made of this pitch, looking back only as far as the note before `at`.
fn changed_from(notes: [Note], at: Size, pitch: Pitch) -> Accidental? {
  require at < notes.size
  claim every former: Accidental {
    (result == former)
      == (former != pitch.accidental and risky.follows_change(notes, at, pitch, former))
  }

  claim (result is none)
    == (risky.rests_agree(notes[at], 0, pitch)
      and (at == 0 or in_signature(notes[at - 1].signature, pitch.step) == pitch.accidental))

  for signature in reverse notes[at].rest_signatures {
    former = in_signature(signature, pitch.step)
    if former != pitch.accidental { return former }
  }

  if at == 0 { return none }
  former = in_signature(notes[at - 1].signature, pitch.step)
  if former == pitch.accidental { none } else { former }
}

// The last match before a note, in its own bar or the one before.
fn find_recent(notes: [Note], at: Size, matches: fn(Note) -> Bool) -> Size? {
  for index in reverse 0..at {
    if notes[index].bar + 1 < notes[at].bar { return none }
    if matches(notes[index]) { return index }
  }

  none
}
