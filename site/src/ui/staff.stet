import ../staff/glyphs
import ../staff/layout { Score }
import ../staff/system { Head, System }

// On a narrow screen the music shrinks, so that a line still holds about this many units.
const least_line_width = 440.0

var window_width = Window.size().0

task follow_window {
  loop {
    await Window.wait_for(["resize"])
    @window_width = Window.size().0
  }
}

// The color of the ring behind a note.
pub type Tint = open | reopened | settled | cause | inconsistent

// Draws the bars in `bars`, or all of them if it's empty. The fewer units in `line_width`, the
// larger they look. A jump back leads to each note in `landings`, in place of any tie.
pub view Staff(
  score: Score,
  label: Str,
  bars: List<Size> = [],
  landings: List<Size> = [],
  line_width: F64 = 1080.0,
  tints: Map<Size, Tint> = Map(),
  current: Size? = none,
  on.pick: Size,
  ...div,
) {
  live width = min(line_width, max(F64(@window_width) * 1.2, least_line_width))
  live systems = if bars.is_empty() {
    score.lay_out_all(@width)
  } else {
    score.lay_out(bars, @width, landings: landings)
  }

  <div class="staff" role="img" aria-label={label} ...>
    for index, line in @systems key index {
      margin = if bars.is_empty() { 0.0 } else { max(0.0, @width - line.width) / 2.0 }
      <svg viewBox="{-margin} {line.top} {max(line.width, @width)} {line.bottom - line.top}">
        for head in line.heads {
          if tints.get(head.note) is some(tint) {
            <Ring head={head} class="ring tint-{tint.name}"/>
          }
          if current == head.note { <Ring head={head} class="cursor"/> }
        }
        <Ink line={line}/>
        for head in line.heads { <NoteHead head={head} on.click={on.pick(head.note)}/> }
      </svg>
    }
  </div>
}

// A ring takes in the note's sign as well as its head.
view Ring(head: Head, ...rect) {
  left = head.left() - 6.0
  <rect
    data-around={head.note}
    x={left}
    y={head.y - 14.0}
    width={head.x + 12.0 - left}
    height="28"
    rx="11"
    ...
  />
}

view Ink(line: System) {
  for y in [-20, -10, 0, 10, 20] { <line x1="0" x2={line.width} y1={y} y2={y}/> }
  for index, mark in line.marks key index {
    <path class="mark-{mark.kind.name}" d={mark.path} transform="translate({mark.x} {mark.y})"/>
  }
  for index, label in line.labels key index {
    <text class="label-{label.kind.name}" x={label.x} y={label.y}>{label.text}</text>
  }
}

pub view NoteHead(head: Head, on.click) {
  left = head.left() - head.x

  <g
    class="note"
    role="presentation"
    data-note={head.note}
    transform="translate({head.x} {head.y})"
    on.click={on.click()}
  >
    <rect class="target" x={left - 4.0} y="-16" width={16.0 - left} height="32" rx="6"/>
    if head.sign is some(sign) {
      inset = if head.is_bracketed { glyphs.bracket_width } else { 0.0 }
      <path class="sign" d={glyphs.sign(sign)} transform="translate({left + inset})"/>
      if head.is_bracketed {
        right = left + inset + glyphs.sign_width(sign)
        <path class="bracket" d={glyphs.open_bracket} transform="translate({left})"/>
        <path class="bracket" d={glyphs.close_bracket} transform="translate({right})"/>
      }
    }
    <path d={glyphs.head(head.value)}/>
  </g>
}
