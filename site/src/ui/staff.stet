import browser
import ../staff/glyphs
import ../staff/layout { Score }
import ../staff/system { Head, System }

// On a narrow screen the music shrinks, so that a line still holds about this many units.
const least_line_width = 440.0

// The color of the ring behind a note.
pub type Tint = open | reopened | settled | cause | clash

// Draws the bars in `bars`, or all of them. `zoom` is the pixels to a unit.
pub view Staff(
  score: Score,
  label: Str,
  bars: (Size, Size)? = none,
  zoom: F64 = 0.85,
  tints: Map<Size, Tint> = Map(),
  current: Size? = none,
  on.pick: Size,
  ...div,
) {
  var pixels = 900.0
  live range = bars else (0, score.part.bars.size)
  live width = max(@pixels / zoom, least_line_width)
  live systems = score.lay_out(@range.0, @range.1, @width)

  fn follow_width(element: HTMLElement) {
    if not window.supports("ResizeObserver") { return }
    ResizeObserver(_ => @pixels = F64(element.client_width)).observe(element)
  }

  <div class="staff" role="img" aria-label={label} on.mount={follow_width(element)} ...>
    for index, line in @systems key index {
      <svg viewBox="0 {line.top} {max(line.width, @width)} {line.bottom - line.top}">
        for head in line.heads {
          if tints.get(head.note) is some(tint) {
            <circle class="ring tint-{tint.name}" cx={head.x} cy={head.y} r="12"/>
          }
          if current == head.note { <circle class="cursor" cx={head.x} cy={head.y} r="13"/> }
        }
        <Ink line={line}/>
        for head in line.heads { <NoteHead head={head} on.click={on.pick(head.note)}/> }
      </svg>
    }
  </div>
}

view Ink(line: System) {
  for y in [-20, -10, 0, 10, 20] { <line x1="0" x2={line.width} y1={y} y2={y}/> }
  for index, mark in line.marks key index {
    <path class="mark-{mark.kind.name}" d={mark.path} transform="translate({mark.x} {mark.y})"/>
  }
  for index, label in line.labels key index {
    <text class="label-{label.kind.name}" x={label.x} y={label.y}>{label.text}</text>
  }
}

view NoteHead(head: Head, on.click) {
  left = head.left() - head.x

  <g
    class="note"
    role="presentation"
    data-note={head.note}
    transform="translate({head.x} {head.y})"
    on.click={on.click()}
  >
    <rect class="target" x={left - 4.0} y="-16" width={16.0 - left} height="32" rx="6"/>
    if head.sign is some(sign) {
      inset = if head.is_bracketed { glyphs.bracket_width } else { 0.0 }
      <path class="sign" d={glyphs.sign(sign)} transform="translate({left + inset})"/>
      if head.is_bracketed {
        right = left + inset + glyphs.sign_width(sign)
        <path class="bracket" d={glyphs.open_bracket} transform="translate({left})"/>
        <path class="bracket" d={glyphs.close_bracket} transform="translate({right})"/>
      }
    }
    <path d={glyphs.head(head.value)}/>
  </g>
}
