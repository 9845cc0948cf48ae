// Breaks bars into lines, and spaces their notes.
import ../rules/part { Bar, Entry, Part }
import ../rules/rhythm { Length }
import ../rules/signs { Printed }
import ../rules/triplets
import ./glyphs
import ./pen { disc, slab, upright }
import ./repeat_signs { Extent }
import ./signatures
import ./stems { Placed }
import ./system { Head, System, sign_room }
import ./ties

const bar_padding = 12.0
const announcement_padding = 4.0
const gap_width = 22.0

// A last line that would be stretched by more than this is left short.
const most_stretch = 2.2

// The notes in `spots` have room kept for a reminder, so that a verdict moves nothing.
pub data Score { part: Part, printed: List<Printed>, spots: Set<Size> = Set() }

// A bar to draw. Its clef, key and time are compared with those of the bar at `previous`.
type Slot { index: Size, previous: Size?, opens_staff: Bool }

fn Slot.follows_gap(self) -> Bool { @previous is some(previous) and previous + 1 != @index }

pub fn Score.lay_out_all(self, width: F64) -> List<System> {
  @lay_out(List.filled_by(@part.bars.size, index => index), width)
}

// Lays out these bars, with a gap between any that aren't neighbors on paper. A bar that can't fit
// makes its line wider. No tie is drawn into the notes in `landings`.
pub fn Score.lay_out(self, bars: [Size], width: F64, landings: [Size] = []) -> List<System> {
  slots = List.filled_by(bars.size, at => {
    previous: Size? = if at > 0 { bars[at - 1] } else { Size.of(bars[0] - 1) }
    Slot { index: bars[at], previous, opens_staff: at == 0 }
  })

  var systems = List<System>(), start = 0
  while start < slots.size {
    var room = @measure(slots[start], true), stop = start + 1
    while stop < slots.size {
      more = @measure(slots[stop], false)
      ending = @announcement_width(slots[stop + 1..])
      if room.fixed + room.elastic + more.fixed + more.elastic + ending > width { break }
      room = Room { fixed: room.fixed + more.fixed, elastic: room.elastic + more.elastic }
      stop += 1
    }

    var stretch = max(1.0, (width - room.fixed - @announcement_width(slots[stop..])) / room.elastic)
    if stop == slots.size { stretch = min(stretch, most_stretch) }
    var line = @draw_line(slots[start..stop], stretch, landings)
    @announce(edit line, slots[stop..])
    systems.push(line)
    start = stop
  }

  systems
}

// A line ends with any new clef, key or time that the next one begins with.
fn Score.announce(self, edit line: System, to_come: [Slot]) {
  next = to_come.first() else return
  bar_line_x = line.width
  signatures.draw(edit line, @part.bars, next.index, next.previous, false)
  if line.width > bar_line_x { line.width += announcement_padding }
}

fn Score.announcement_width(self, to_come: [Slot]) -> F64 {
  var ending = System {}
  @announce(edit ending, to_come)
  ending.width
}

// Only the gaps between notes are stretched to fill a line.
type Room { fixed: F64, elastic: F64 }

fn Score.measure(self, slot: Slot, starts_line: Bool) -> Room {
  var opening = System {}
  if not starts_line { draw_gap(edit opening, slot) }
  @draw_opening(edit opening, slot, starts_line)
  var room = Room { fixed: opening.width + bar_padding, elastic: 0.0 }
  if @part.bars[slot.index].ends_repeat { room.fixed += repeat_signs.dots_width }
  for entry in @part.bars[slot.index].entries {
    room.fixed += @room_before(entry) + room_after(entry.length)
    room.elastic += gap_after(entry.length)
  }

  room
}

// It hides the staff's lines.
fn draw_gap(edit line: System, slot: Slot) {
  if not slot.follows_gap() { return }
  line.mark(:gap, slab(0.0, 0.0, gap_width, 0.0, 44.0), line.width)
  line.width += gap_width
}

// All that comes before a bar's first note or rest.
fn Score.draw_opening(self, edit line: System, slot: Slot, starts_line: Bool) {
  (bar, bar_line_x) = (@part.bars[slot.index], line.width)
  is_announced = starts_line and not slot.opens_staff
  signatures.draw(
    edit line,
    @part.bars,
    slot.index,
    slot.previous,
    starts_line,
    is_announced: is_announced,
  )
  if bar.starts_repeat {
    if line.width > bar_line_x { line.width += bar_padding }
    repeat_signs.draw_start(edit line)
  }

  line.width += ties.room_before(@part, @printed, slot.index, starts_line)
}

fn Score.room_before(self, entry: Entry) -> F64 {
  radius = glyphs.head_radius(entry.length.value)
  at = entry.note else return radius
  if @spots.has(at) {
    return radius + sign_room(@part.notes[at].pitch.accidental, true)
  }

  radius + (@printed[at].sign.map(sign => sign_room(sign, @printed[at].is_bracketed)) else 0.0)
}

fn room_after(length: Length) -> F64 { glyphs.head_radius(length.value) + 6.0 * F64(length.dots) }

fn gap_after(length: Length) -> F64 { max(11.0, 0.62 * F64(length.ticks()).pow(0.78)) }

fn Score.draw_line(self, slots: [Slot], stretch: F64, landings: [Size]) -> System {
  var line = System {}, directions = List<F64>(), extents = List<Extent>()
  for place, slot in slots {
    (index, starts_line) = (slot.index, place == 0)
    if not starts_line { draw_gap(edit line, slot) }
    (bar, number, bar_line_x) = (@part.bars[index], @part.bar_number(index), line.width)
    if number > 0 and (starts_line or slot.follows_gap() or not bar.is_second_half) {
      line.label(:bar_number, "{number}", line.width, -36.0)
    }

    @draw_opening(edit line, slot, starts_line)
    left = if starts_line { line.width } else { bar_line_x }
    placed = @draw_entries(edit line, index, stretch)
    for at, direction in stems.draw(edit line, bar, placed, triplets.in_bar(@part, index)) {
      if not placed[at].is_rest { directions.push(direction) }
    }

    if bar.ends_repeat { repeat_signs.draw_end(edit line) }
    line.mark(:bar_line, bar_line(@part.bars, index), line.width)
    is_resumed = slot.follows_gap() or slot.opens_staff
    extents.push(Extent { index, left, right: line.width, is_resumed })
  }

  ties.draw(edit line, @part, @printed, directions, extents, landings)
  repeat_signs.draw_endings(edit line, @part.bars, extents)
  line
}

fn Score.draw_entries(self, edit line: System, index: Size, stretch: F64) -> List<Placed> {
  bar = @part.bars[index]
  var placed = List<Placed>(), tick = @part.first_tick(index)
  line.width += bar_padding
  for entry in bar.entries {
    (x, value) = (line.width + @room_before(entry), entry.length.value)
    y = entry.note.map(at => F64(5 * (bar.clef.middle - @printed[at].step))) else 0.0
    if entry.note is some(note) {
      shown = @printed[note]
      draw_head(edit line, Head {
        note,
        x,
        y,
        value,
        sign: shown.sign,
        is_bracketed: shown.is_bracketed,
      })
    } else {
      line.mark(:rest, glyphs.rest(value), x)
    }

    draw_dots(edit line, entry.length, x, y)
    line.width = x + room_after(entry.length) + stretch * gap_after(entry.length)
    placed.push(Placed { x, y, length: entry.length, tick, is_rest: entry.note is none })
    tick += entry.length.ticks()
  }

  placed
}

fn draw_head(edit line: System, head: Head) {
  radius = glyphs.head_radius(head.value) + 3.2
  for space in 3..=(head.y.abs() / 10.0).floor().to_int_clamped(0, 99) {
    y = F64(if head.y < 0.0 { -10 * space } else { 10 * space })
    line.mark(:ledger, slab(-radius, 0.0, radius, 0.0, 1.4), head.x, y)
  }

  line.reach(head.y, 22.0)
  line.heads.push(head)
}

fn draw_dots(edit line: System, length: Length, x: F64, y: F64) {
  // A dot goes in the note's space, or in the one above its line.
  space_y = (y / 10.0).ceil() * 10.0 - 5.0
  for dot in 1..=length.dots {
    line.mark(
      :dot,
      disc(0.0, 0.0, 1.9),
      x + glyphs.head_radius(length.value) + 5.5 * F64(dot),
      space_y,
    )
  }
}

fn bar_line(bars: [Bar], index: Size) -> Text {
  if index + 1 == bars.size or bars[index].ends_repeat {
    return upright(-2.2, -20.5, 20.5, 4.4) + upright(-8.0, -20.0, 20.0, 1.2)
  }

  single = upright(-0.6, -20.5, 20.5, 1.2)
  if bars[index + 1].key.signature == bars[index].key.signature { return single }
  single + upright(-5.0, -20.0, 20.0, 1.2)
}
