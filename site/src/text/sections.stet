// Follows the repeat signs and endings as they're read, and refuses any that can't be played. In
// each method, `bars` are the ones that have been read so far.
import ../rules/part { Bar, Ending }
import ./problem { Problem, error }
import ./words { Span }

pub type Sections {
  // Where the music since the last repeat sign begins, and where its |: was typed, if it has one.
  first_bar: Size = 0,
  opening: Span? = none,
  endings: Endings = Endings {},
}

// Endings go [1, some bars, :|, [2, one bar. Mistakes can leave both spans set at once.
type Endings {
  // The [1, until its :| has been read.
  first_start: Span? = none,
  // That :|, until the bar after it has been read.
  first_end: Span? = none,
  // The bracket over the bar that's being read.
  bracket: Ending? = none,
}

const missing_second_ending = "A first ending needs a second. Follow its :| with [2 and a bar."

pub fn Sections.new() -> Sections { Sections {} }

// Whether the bar that's being read comes straight after a |:.
pub fn Sections.is_at_opening(self, bars: [Bar]) -> Bool {
  @opening is not none and @first_bar == bars.size
}

pub fn Sections.bracket(self) -> Ending? { @endings.bracket }

pub fn Sections.start(edit self, sign: Span, bars: [Bar], edit problems: List<Problem>) {
  if @opening is not none or @endings.first_start is not none {
    message = "A section can't be inside another. End the one before with :| first."
    return problems.push(error(sign, message))
  }

  (@first_bar, @opening) = (bars.size, sign)
}

// Puts the sign on the last bar, unless the section itself is at fault.
pub fn Sections.end(edit self, sign: Span, edit bars: List<Bar>, edit problems: List<Problem>) {
  (first_bar, opening) = (replace(edit @first_bar, bars.size), @opening.take())
  first_ending = @endings.end_first(sign)
  if first_bar == bars.size {
    message = "This section is empty. Put a bar before the :|, or remove it."
    return problems.push(error(sign, message))
  }

  if opening is none and first_bar > 0 {
    message = "Begin this section with |:, which only the first can do without."
    return problems.push(error(sign, message))
  }

  if first_ending is some(start) and bars[bars.size - 1].ending != :first {
    problems.push(error(start, "This ending is empty. Put a bar between the [1 and the :|."))
  }

  bars[bars.size - 1].ends_repeat = true
}

pub fn Sections.start_ending(edit self, ending: Ending, sign: Span, edit problems: List<Problem>) {
  @endings.start(ending, sign, edit problems)
}

// Checks the bar that's just been read, which begins at `start` and isn't yet in `bars`.
pub fn Sections.end_bar(
  edit self,
  bar: Bar,
  start: Span,
  bars: [Bar],
  edit problems: List<Problem>,
) {
  @endings.end_bar(edit problems)
  if bar.ending is none { return }
  if bar.starts_repeat or bars.is_empty() {
    message = "An ending can't be on a section's first bar. Put a bar between them."
    return problems.push(error(start, message))
  }

  previous = bars[bars.size - 1]
  is_changed = (bar.key, bar.clef, bar.meter) != (previous.key, previous.clef, previous.meter)
  if bar.ending == :first and is_changed {
    message = "A first ending can't change the key, clef or time. Move the change out of it."
    problems.push(error(start, message))
  }
}

pub fn Sections.end_part(self, edit problems: List<Problem>) {
  if @endings.first_end is some(sign) { problems.push(error(sign, missing_second_ending)) }
  if @opening is some(sign) {
    problems.push(error(sign, "This section isn't closed. End it with :|."))
  } else if @endings.first_start is some(sign) {
    message = "This ending isn't closed. End it with :|, and mark the next bar with [2."
    problems.push(error(sign, message))
  }
}

fn Endings.start(edit self, ending: Ending, sign: Span, edit problems: List<Problem>) {
  match ending {
    :first if @first_start is not none =>
      problems.push(error(sign, "This section already has a first ending. Remove one [1."))
    :first => (@first_start, @bracket) = (sign, :first)
    :second if @first_end is none or @bracket == :second => problems.push(
      error(
        sign,
        "A second ending needs a first. Put [2 straight after an ending that runs from [1 to :|.",
      )
    )
    :second => @bracket = :second
  }
}

// A :| ends any bracket. Returns the [1 if the section had one.
fn Endings.end_first(edit self, sign: Span) -> Span? {
  @bracket = none
  if @first_start is not none { @first_end = sign }
  @first_start.take()
}

// A second ending has to be the bar after the first, and is just that bar.
fn Endings.end_bar(edit self, edit problems: List<Problem>) {
  first_end = @first_end.take()
  if @bracket == :second {
    @bracket = none
  } else if first_end is some(sign) {
    problems.push(error(sign, missing_second_ending))
  }
}
