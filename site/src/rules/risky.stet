// The four risks, in the README's terms. This is the standard that risks.stet is proved against, so
// it must stay apart from the code that it checks.
import ./music { Music }
import ./note { Note, is_held }
import ./pitch { Accidental, Pitch, in_signature }
import ./risks { Risk }
import ./signs { needs_sign }

// A printed note has a risk if any playing of it has.
pub spec fn has_risk(music: Music, at: Size, risk: Risk) -> Bool {
  any index, playing in music.playings {
    playing.note == at and has_risk_in_playing(music, index, risk)
  }
}

// A printed sign leaves no doubt. Any note that's to blame has been played before this one.
pub spec fn has_risk_in_playing(music: Music, playing: Size, risk: Risk) -> Bool {
  require playing < music.played.size

  if needs_sign(music.notes, music.playings[playing].note) { return false }
  cause = risk.source else return has_risk_in_order(music.played, playing, risk)
  any earlier in 0..playing {
    music.playings[earlier].note == cause
      and has_risk_in_order(music.played, playing, Risk { ..risk, source: earlier })
  }
}

pub spec fn has_risk_in_order(notes: [Note], at: Size, risk: Risk) -> Bool {
  require at < notes.size

  // A tied note isn't struck, so only its tie can mislead.
  is_held(notes, at) == (risk.kind == :tie) and invites_mistake(notes, at, risk)
}

pub spec fn invites_mistake(notes: [Note], at: Size, risk: Risk) -> Bool {
  require at < notes.size

  note = notes[at]
  if risk.misread == note.pitch.accidental { return false }
  source =
    risk.source else return risk.kind == :key_change and is_first_in_key(notes, at, risk.misread)
  if source >= at { return false }
  cause = notes[source]
  is_in_mind = risk.misread == cause.pitch.accidental
    and every since in source..at { notes[since].bar >= note.bar - 1 }
  match risk.kind {
    :tie => source == at - 1 and not cause.shares_bar(note) and risk.misread == note.in_key()
    :lapsed => is_in_mind
      and cause.pitch.step == note.pitch.step
      and every since in source + 1..at { notes[since].pitch.step != note.pitch.step }
    :octave => is_in_mind
      and cause.pitch.step != note.pitch.step
      and share_letter(cause, note)
      and every since in source + 1..at { not share_letter(notes[since], note) }
    :key_change => false
  }
}

spec fn share_letter(one: Note, other: Note) -> Bool { one.pitch.step % 7 == other.pitch.step % 7 }

// The key has changed this letter from `former` to what the note is, and it's the first note to be
// struck in that form.
spec fn is_first_in_key(notes: [Note], at: Size, former: Accidental) -> Bool {
  require at < notes.size

  pitch = notes[at].pitch
  any first in 0..=at {
    follows_change(notes, first, pitch, former) and every since in first..=at {
      other = notes[since]
      is_alike = share_letter(other, notes[at]) and other.pitch.accidental == pitch.accidental
      in_signature(other.signature, pitch.step) == pitch.accidental
        and (since == first or rests_agree(other, 0, pitch))
        and (since == at or not is_alike or is_held(notes, since))
    }
  }
}

// The last key to differ on this letter had `former`. It was that of the note before `first`, or of
// a bar of rests since then.
pub spec fn follows_change(notes: [Note], first: Size, pitch: Pitch, former: Accidental) -> Bool {
  require first < notes.size

  note = notes[first]
  was_played = first > 0
    and in_signature(notes[first - 1].signature, pitch.step) == former
    and rests_agree(note, 0, pitch)
  was_played or any bar, signature in note.rest_signatures {
    in_signature(signature, pitch.step) == former and rests_agree(note, bar + 1, pitch)
  }
}

// The pitch is in the key of each bar of rests before this note, from the one at `start` on.
pub spec fn rests_agree(note: Note, start: Int, pitch: Pitch) -> Bool {
  every bar, signature in note.rest_signatures {
    bar < start or in_signature(signature, pitch.step) == pitch.accidental
  }
}
