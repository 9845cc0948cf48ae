// Plays generated dances as a player would, and holds the signs and the risks to what's heard.
import random
import ../dances { Dance, dance }
import ./pitch { Accidental, Pitch, in_signature }
import ./risks { Risk, risks_at }
import ./signs { Verdict, engrave, needs_sign }

// A note or a rest as it's played. `bar` is its printed bar, and `count` its written-out one.
data Event { note: Size?, bar: Size, count: Size }

fn events_of(piece: Dance) -> List<Event> {
  var events = List<Event>()
  for count, bars in piece.played {
    for bar in bars {
      for entry in piece.part.bars[bar].entries {
        events.push(Event { note: entry.note, bar, count })
      }
    }
  }

  events
}

// The note that's just been played, if it's tied to this one.
fn tied_from(piece: Dance, earlier: [Event], at: Size) -> Size? {
  before = try (try earlier.last()).note
  notes = piece.part.notes
  if notes[before].starts_tie and notes[before].pitch == notes[at].pitch { before } else { none }
}

test "the notes are played in the order, and the bars, of the written-out part" (seed: u32) {
  piece = dance(seed)
  events = events_of(piece).filter(event => event.note is not none)
  expect piece.music.playings.map(playing => some(playing.note)) == events.map(event => event.note)
  expect piece.music.played.map(note => note.bar) == events.map(event => event.count)
}

test "whatever the verdicts, either kind of player reads each note right on both passes" (
  seed: u32,
) {
  (piece, carries) = (dance(seed), each(false, true))
  var rng = random.new(seed)
  notes = piece.part.notes
  printed = engrave(notes, notes.map(_ => if rng.chance(0.2) { Verdict.add } else { :omit }))
  events = events_of(piece)
  var in_mind = Map<Int, Accidental>(), sounding = Accidental.natural
  for index, event in events {
    signature = piece.part.bars[event.bar].key.signature
    if events.get(index - 1) is some(last) and (last.bar, last.count) != (event.bar, event.count) {
      reads_on = last.count == event.count and last.bar + 1 == event.bar
      is_same_key = piece.part.bars[last.bar].key.signature == signature
      if not (carries and reads_on and is_same_key) { in_mind = Map() }
    }

    at = event.note else continue
    step = printed[at].step
    has_jumped_back = events.get(index - 1) is some(last)
      and last.bar >= event.bar
      and piece.part.bars[event.bar].entries[0].note == at
    held_from: Size? = if has_jumped_back { none } else { printed[at].held_from }
    expect held_from == tied_from(piece, events[..index], at)
    if printed[at].sign is some(sign) { in_mind[step] = sign }
    if held_from is none or printed[at].sign is not none {
      sounding = in_mind.get(step) else in_signature(signature, step)
    }

    expect sounding == notes[at].pitch.accidental
  }
}

test "a note has just the risks that either of its playings would have, written out" (seed: u32) {
  piece = dance(seed)
  notes = piece.part.notes
  events = events_of(piece)
  var due = notes.map(_ => List<Risk>())

  // For each letter, what it was before its last change, until it's struck in its new form.
  var former: List<Accidental?> = List.filled(7, none)
  for index, event in events {
    for letter in 0..7 {
      was = in_signature(piece.part.bars[events[max(index - 1, 0)].bar].key.signature, letter)
      now = in_signature(piece.part.bars[event.bar].key.signature, letter)
      if was != now { former[letter] = was }
    }

    at = event.note else continue
    is_in_key = notes[at].pitch.accidental == notes[at].in_key()
    if tied_from(piece, events[..index], at) is some(source) {
      if not is_in_key and events[index - 1].count != event.count {
        due[at].push(Risk { kind: :tie, source, misread: notes[at].in_key() })
      }

      continue
    }

    recent = events[..index].filter(one => one.count >= event.count - 1).filter_map(one => one.note)
    due[at] += lapsed_and_octave_risks(notes, recent, notes[at].pitch)
    if is_in_key and former[notes[at].pitch.letter()].take() is some(misread) {
      due[at].push(Risk { kind: :key_change, source: none, misread })
    }
  }

  for at, risks in due {
    found = risks_at(piece.music, at)
    if needs_sign(notes, at) {
      expect found.is_empty()
    } else {
      expect found.all(risk => risks.has(risk))
        and risks.all(risk => found.count(one => one == risk) == 1)
    }
  }
}

fn lapsed_and_octave_risks(notes: [Note], recent: [Size], pitch: Pitch) -> List<Risk> {
  var risks = List<Risk>()
  if recent.last_where(one => notes[one].pitch.step == pitch.step) is some(source) {
    risks.push(Risk { kind: :lapsed, source, misread: notes[source].pitch.accidental })
  }

  if recent.last_where(one => notes[one].pitch.letter() == pitch.letter()) is some(source)
      and notes[source].pitch.step != pitch.step {
    risks.push(Risk { kind: :octave, source, misread: notes[source].pitch.accidental })
  }

  risks.filter(risk => risk.misread != pitch.accidental)
}

test "a second half needs just the signs of a new bar, and those that its first half would spoil" (
  seed: u32,
) {
  piece = dance(seed)
  notes = piece.part.notes
  as_new_bars = notes.map(note => Note { ..note, is_in_second_half: false })
  for at, note in notes {
    last_there = notes[..at].last_where(other => other.pitch.step == note.pitch.step)
    is_spoiled = note.is_in_second_half
      and last_there is some(other)
      and other.bar == note.bar - 1
      and other.signature == note.signature
      and other.pitch != note.pitch
    expect needs_sign(notes, at) == (needs_sign(as_new_bars, at) or is_spoiled)
    if note.bar > 0 and piece.played.has([note.bar - 1, note.bar]) { expect note.is_in_second_half }
  }
}
