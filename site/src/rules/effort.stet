// What each kind of change costs, so that the cheapest edit is the one that was most likely made.
// The numbers only matter in proportion, and several_edits.tests shows whether they're in balance.
import ./part { Clef, Ending }
import ./pitch { Tonality }
import ./rhythm { Meter }

// For each note that's added or removed. A corrected note counts as both.
const note_cost = 4
pub const correction_cost = 2 * note_cost
const length_cost = 3

// For each gap, which is a run of added or removed pieces, on top of their notes. Adding one note
// comes to the same as correcting one.
const note_gap_cost = 4
const bar_gap_cost = 8

// For a bar that's split in two, or two that are joined.
const split_cost = note_cost

// For a piece that becomes first, or stops being. It's small, since a new bar may move every break.
pub const break_cost = 2

// For a piece whose details change. It's the least, since a new key changes those of every bar.
pub const detail_cost = 1

// For a gap that runs from within one line or bar into the next. It's just more than a correction,
// so a new line isn't taken for its corrected neighbor because it begins as that one used to.
const straddle_cost = correction_cost + 1

// A note or a rest. These numbers are only compared, so any that tell the values apart will do.
pub data Sound { pitch: Int, length: Int }

// What else can tell two pieces with the same sounds apart. `ties` has the places where one starts,
// and `repeat_signs` says whether a section starts, whether one ends, and which ending this is.
pub data Details {
  setting: (Clef, Tonality, Meter?)? = none,
  ties: List<Size> = [],
  repeat_signs: (Bool, Bool, Ending?)? = none,
}

// A bar, which may be first in its line, or a note, which may be first in its bar.
pub data Piece { sounds: List<Sound>, is_bar: Bool, is_first: Bool, details: Details = Details {} }

// What becomes of a piece. A gap is paid for once, and so is its straddling.
pub type Kind = matched | gap | straddle

// The kind and cost of a piece that's on one side only. `is_at_break` is about the other side.
pub fn skip(piece: Piece, is_at_break: Bool, last: Kind) -> (Kind, Int) {
  notes = note_cost * piece.sounds.size
  match last {
    :matched => (:gap, notes + (if piece.is_bar { bar_gap_cost } else { note_gap_cost }))
    :gap if piece.is_first and not is_at_break => (:straddle, notes + straddle_cost)
    else => (last, notes)
  }
}

// A bar can become the two at `at` if it's longer than either, and much like the two together.
pub fn cost_to_split(whole: Piece, parts: [Piece], at: Int) -> Int? {
  if at + 1 == parts.size { return none }
  (size, first, second) = (whole.sounds.size, parts[at].sounds.size, parts[at + 1].sounds.size)
  if max(first, second) >= size or first + second > size + size / 2 { return none }
  joined = parts[at].sounds + parts[at + 1].sounds
  if are_alike(whole.sounds, joined) { split_cost + edit_cost(whole.sounds, joined) } else { none }
}

pub fn edit_cost(one: [Sound], other: [Sound]) -> Int {
  difference(one, other) + min(bar_gap_cost, note_gap_cost * (one.size - other.size).abs())
}

// Whether at least half is the same, or just one note was corrected.
pub fn are_alike(one: [Sound], other: [Sound]) -> Bool {
  difference(one, other) <= note_cost * max(2, (one.size + other.size) / 2)
}

// If notes were added or removed, this counts all that lies between the ends that are alike.
pub fn difference(one: [Sound], other: [Sound]) -> Int {
  if one.size != other.size {
    return note_cost * (one.size + other.size - 2 * shared_ends(one, other))
  }

  var cost = 0
  for at, sound in one {
    if sound.pitch != other[at].pitch {
      cost += correction_cost
    } else if sound.length != other[at].length {
      cost += length_cost
    }
  }

  cost
}

fn shared_ends(one: [Sound], other: [Sound]) -> Int {
  shorter = min(one.size, other.size)
  var head = 0, tail = 0
  while head < shorter and one[head].pitch == other[head].pitch { head += 1 }
  while head + tail < shorter {
    if one[one.size - 1 - tail].pitch != other[other.size - 1 - tail].pitch { break }
    tail += 1
  }

  head + tail
}
