// Ties, which are level, and are drawn in two halves where one wouldn't reach both notes.
import ../rules/part { Clef, Part }
import ../rules/signs { Printed, has_half_tie }
import ./pen { stroke }
import ./repeat_signs { Extent }
import ./system { System }

// How far a tie begins from the middle of its first head.
const start_offset = 5.0

// How far a tie stops short of its second note, or of the bar line where it's broken.
const end_clearance = 1.0

// The half that arrives at the second note, and the extra room that it may need.
const arriving_half_length = 13.0
const arriving_half_padding = 6.0

// Whether the note at `at` is held by a tie that's in two halves. `follows_break` says that the
// note printed before it isn't drawn just before it, since the line or a gap lies between them.
fn is_broken(part: Part, printed: [Printed], at: Size, follows_break: Bool) -> Bool {
  start = printed[at].held_from else return false
  follows_break or has_half_tie(printed, at) or clef_of(part, start) != clef_of(part, at)
}

fn clef_of(part: Part, at: Size) -> Clef { part.bars[part.notes[at].bar].clef }

// The room to add before a bar's first note. A bar's own padding is enough for a half tie, except
// straight after a repeat sign. A gap adds none, since it's mostly a jump back, which has no tie.
pub fn room_before(part: Part, printed: [Printed], index: Size, starts_line: Bool) -> F64 {
  bar = part.bars[index]
  at = bar.entries[0].note else return 0.0
  follows_sign = bar.starts_repeat or bar.ending == :second
  if follows_sign and is_broken(part, printed, at, starts_line) {
    arriving_half_padding
  } else {
    0.0
  }
}

// Ties the line's heads, each on the side away from its stem. No tie leads into a note in
// `landings`.
pub fn draw(
  edit line: System,
  part: Part,
  printed: [Printed],
  stem_directions: [F64],
  extents: [Extent],
  landings: [Size],
) {
  heads = copy line.heads
  arrives_broken = List.filled_by(heads.size, place => {
    at = heads[place].note
    is_broken(part, printed, at, heads.get(place - 1)?.note != at - 1)
  })

  for place, head in heads {
    side = -stem_directions[place]
    if arrives_broken[place] and not landings.has(head.note) {
      line.mark(:tie, tie(head.left() - arriving_half_length, head.left(), side), 0.0, head.y)
    }

    if part.notes[head.note].starts_tie and not landings.has(head.note + 1) {
      is_whole = heads.get(place + 1)?.note == head.note + 1 and not arrives_broken[place + 1]
      end = if is_whole {
        heads[place + 1].left()
      } else {
        extents.first_where(bar => bar.right > head.x)?.right else line.width
      }

      line.mark(:tie, tie(head.x + start_offset, end - end_clearance, side), 0.0, head.y)
    }
  }
}

fn tie(left: F64, right: F64, side: F64) -> Text {
  height = min(7.0, (right - left) / 5.0)
  stroke([0.0, 0.2, 0.5, 0.8, 1.0].map(share => {
    bulge = 4.0 * share * (1.0 - share)
    (left + share * (right - left), side * (6.0 + height * bulge), 0.5 + 1.7 * bulge)
  }))
}
