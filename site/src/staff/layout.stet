// Breaks bars into lines, and spaces their notes. It says where each thing goes, and the files
// beside it draw them.
import ../rules/part { Entry, Part }
import ../rules/rhythm { Length }
import ../rules/signs { Printed }
import ../rules/triplets
import ./bar_lines
import ./glyphs
import ./notes
import ./repeat_signs { Extent }
import ./signatures
import ./stems { Placed }
import ./system { System, sign_room }
import ./ties

const bar_padding = 12.0
const announcement_padding = 4.0

// A last line that would be stretched by more than this is left short.
const most_stretch = 2.2

// The notes in `spots` have room kept for a reminder, so that a verdict moves nothing.
pub data Score { part: Part, printed: List<Printed>, spots: Set<Size> = Set() }

// A bar to draw. Its clef, key and time are compared with those of the bar at `previous`.
type Slot { index: Size, previous: Size?, opens_staff: Bool }

fn Slot.follows_gap(self) -> Bool { @previous is some(previous) and previous + 1 != @index }

pub fn Score.lay_out_all(self, width: F64) -> List<System> {
  @lay_out(List.filled_by(@part.bars.size, index => index), width)
}

// Lays out these bars, with a gap between any that aren't neighbors on paper. A bar that can't fit
// makes its line wider. No tie is drawn into the notes in `landings`.
pub fn Score.lay_out(self, bars: [Size], width: F64, landings: [Size] = []) -> List<System> {
  slots = List.filled_by(bars.size, at => {
    previous: Size? = if at > 0 { bars[at - 1] } else { Size.of(bars[0] - 1) }
    Slot { index: bars[at], previous, opens_staff: at == 0 }
  })

  var systems = List<System>(), start = 0
  while start < slots.size {
    var room = @measure(slots[start], true), stop = start + 1
    while stop < slots.size {
      more = @measure(slots[stop], false)
      ending = @announcement_width(slots[stop + 1..])
      if room.fixed + room.elastic + more.fixed + more.elastic + ending > width { break }
      room = Room { fixed: room.fixed + more.fixed, elastic: room.elastic + more.elastic }
      stop += 1
    }

    var stretch = max(1.0, (width - room.fixed - @announcement_width(slots[stop..])) / room.elastic)
    if stop == slots.size { stretch = min(stretch, most_stretch) }
    var line = @draw_line(slots[start..stop], stretch, landings)
    @announce(edit line, slots[stop..])
    systems.push(line)
    start = stop
  }

  systems
}

// A line ends with any new clef, key or time that the next one begins with.
fn Score.announce(self, edit line: System, to_come: [Slot]) {
  next = to_come.first() else return
  bar_line_x = line.width
  signatures.draw(edit line, @part.bars, next.index, next.previous, false)
  if line.width > bar_line_x { line.width += announcement_padding }
}

fn Score.announcement_width(self, to_come: [Slot]) -> F64 {
  var ending = System {}
  @announce(edit ending, to_come)
  ending.width
}

// Only the gaps between notes are stretched to fill a line.
type Room { fixed: F64, elastic: F64 }

fn Score.measure(self, slot: Slot, starts_line: Bool) -> Room {
  var opening = System {}
  if not starts_line and slot.follows_gap() { bar_lines.draw_gap(edit opening) }
  @draw_opening(edit opening, slot, starts_line)
  var room = Room { fixed: opening.width + bar_padding, elastic: 0.0 }
  if @part.bars[slot.index].ends_repeat { room.fixed += repeat_signs.dots_width }
  for entry in @part.bars[slot.index].entries {
    room.fixed += @room_before(entry) + room_after(entry.length)
    room.elastic += gap_after(entry.length)
  }

  room
}

// All that comes before a bar's first note or rest.
fn Score.draw_opening(self, edit line: System, slot: Slot, starts_line: Bool) {
  (bar, bar_line_x) = (@part.bars[slot.index], line.width)
  is_announced = starts_line and not slot.opens_staff
  signatures.draw(
    edit line,
    @part.bars,
    slot.index,
    slot.previous,
    starts_line,
    is_announced: is_announced,
  )
  if bar.starts_repeat {
    if line.width > bar_line_x { line.width += bar_padding }
    repeat_signs.draw_start(edit line)
  }

  line.width += ties.room_before(@part, @printed, slot.index, starts_line)
}

fn Score.room_before(self, entry: Entry) -> F64 {
  radius = glyphs.head_radius(entry.length.value)
  at = entry.note else return radius
  if @spots.has(at) {
    return radius + sign_room(@part.notes[at].pitch.accidental, true)
  }

  radius + (@printed[at].sign.map(sign => sign_room(sign, @printed[at].is_bracketed)) else 0.0)
}

fn room_after(length: Length) -> F64 { glyphs.head_radius(length.value) + 6.0 * F64(length.dots) }

fn gap_after(length: Length) -> F64 { max(11.0, 0.62 * F64(length.ticks()).pow(0.78)) }

fn Score.draw_line(self, slots: [Slot], stretch: F64, landings: [Size]) -> System {
  var line = System {}, directions = List<F64>(), extents = List<Extent>()
  for place, slot in slots {
    (index, starts_line) = (slot.index, place == 0)
    if not starts_line and slot.follows_gap() { bar_lines.draw_gap(edit line) }
    (bar, bar_line_x) = (@part.bars[index], line.width)
    if starts_line or slot.follows_gap() or not bar.is_second_half {
      bar_lines.draw_number(edit line, @part.bar_number(index))
    }

    @draw_opening(edit line, slot, starts_line)
    left = if starts_line { line.width } else { bar_line_x }
    placed = @draw_entries(edit line, index, stretch)
    for at, direction in stems.draw(edit line, bar, placed, triplets.in_bar(@part, index)) {
      if not placed[at].is_rest { directions.push(direction) }
    }

    if bar.ends_repeat { repeat_signs.draw_end(edit line) }
    bar_lines.draw(edit line, @part.bars, index)
    is_resumed = slot.follows_gap() or slot.opens_staff
    extents.push(Extent { index, left, right: line.width, is_resumed })
  }

  ties.draw(edit line, @part, @printed, directions, extents, landings)
  repeat_signs.draw_endings(edit line, @part.bars, extents)
  line
}

fn Score.draw_entries(self, edit line: System, index: Size, stretch: F64) -> List<Placed> {
  bar = @part.bars[index]
  var placed = List<Placed>(), tick = @part.first_tick(index)
  line.width += bar_padding
  for entry in bar.entries {
    x = line.width + @room_before(entry)
    y = notes.draw(edit line, entry, @printed, bar.clef, x)
    line.width = x + room_after(entry.length) + stretch * gap_after(entry.length)
    placed.push(Placed { x, y, length: entry.length, tick, is_rest: entry.note is none })
    tick += entry.length.ticks()
  }

  placed
}
