// Follows a risk back through what's played before it, to explain it. A visit is named by its index
// in the route.
import ./music { Music }
import ./note { is_held }
import ./part { Part }
import ./pitch { in_signature }
import ./risks { Risk, risks_in_order, risks_of_playing }

// The last visit before a risk's cause took effect: that of the note to blame, or of the old key.
pub fn origin(part: Part, music: Music, at: Size, risk: Risk) -> Size {
  playing = first_playing_with(music, at, risk)
  found = if risk.source is some(source) {
    music.playings[..playing].last_where(earlier => earlier.note == source)?.visit
  } else {
    note = music.notes[at]
    music.route[..music.playings[playing].visit].find_last_where(visit => {
      in_signature(part.bars[visit.bar].key.signature, note.pitch.step) != note.in_key()
    })
  }

  found else panic("every risk has a cause")
}

// The visit that's jumped from, if a player who read straight on wouldn't meet the risk.
pub fn jump(part: Part, music: Music, at: Size, risk: Risk) -> Size? {
  if risks_in_order(music.notes, at).has(risk) { return none }
  end = music.playings[first_playing_with(music, at, risk)].visit

  // A note that's tied into a section is at risk only once the jump back has it struck.
  if music.notes[at].opens_section and is_held(music.notes, at) { return end - 1 }
  for visit in origin(part, music, at, risk)..end {
    if music.jumps_after(visit) { return visit }
  }

  none
}

fn first_playing_with(music: Music, at: Size, risk: Risk) -> Size {
  music.playings_of[at].first_where(playing => risks_of_playing(music, playing).has(risk))
    else panic("the note hasn't that risk")
}
