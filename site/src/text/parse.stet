// Reads a typed part. It carries on past a mistake, so that the editor can show them all at once.
import ../rules/music { Music }
import ../rules/note { Note }
import ../rules/part { Bar, Clef, Ending, Entry, Part }
import ../rules/pitch { Pitch }
import ../rules/rhythm { Length }
import ../rules/route
import ../rules/split_bars
import ./entries
import ./lines { Setting }
import ./names { Naming }
import ./problem { Problem }
import ./settings { Settings }
import ./words { Span, Word }

// A bar has to fit on one line of the staff.
const max_entries_in_bar = 64

pub data Parsed {
  part: Part = Part {},
  music: Music = Music(Part {}),
  naming: Naming = :german,
  // Where each of the part's notes was typed.
  spans: List<Span> = [],
  problems: List<Problem> = [],
}

pub fn Parsed.has_errors(self) -> Bool { @problems.any(problem => problem.is_error) }

// The last note that begins within `prefix`, which is the start of the text that was parsed.
pub fn Parsed.note_ending(self, prefix: Str) -> Size? {
  lines = prefix.split('\n').list()
  end = (lines.size, lines[lines.size - 1].size)
  @spans.find_last_where(span => (span.line, span.start) < end)
}

type Parser {
  parsed: Parsed = Parsed {},
  settings: Settings = Settings {},
  bar: Bar = Bar {},
  bar_starts: List<Span> = [],
  length: Length = Length {},
  open_tie: Span? = none,
  section: Section = Section {},
  // The :| of a first ending, until the bar after it has been read.
  first_ending_close: Span? = none,
}

// The music since the last repeat sign, and where its |: and its [1 were typed.
type Section { first_bar: Size = 0, opening: Span? = none, first_ending: Span? = none }

pub fn parse(source: Str) -> Parsed {
  var parser = Parser {}
  for index, line in source.lines() { parser.read_line(line, index + 1) }
  parser.end_bar()
  parser.end_tie(none)
  parser.check_last_section()
  split_bars.mark_on_paper(edit parser.parsed.part)
  parser.check_bar_lengths()
  parser.parsed.problems.sort_by(problem => problem.span.line)
  parser.parsed.naming = parser.settings.naming
  parser.parsed.music = Music(parser.parsed.part)
  parser.parsed
}

fn Parser.refuse(edit self, span: Span, message: Str) {
  @parsed.problems.push(Problem { span, message })
}

fn Parser.read_line(edit self, text: Str, number: Size) {
  match lines.read(text, number) {
    :title(title) => if not title.is_empty() { @parsed.part.title = title }
    :setting(setting) => @read_setting(setting) catch problem { @parsed.problems.push(problem) }
    :music(words) => for word in words {
      @read_word(word) catch problem { @parsed.problems.push(problem) }
    }
  }
}

fn Parser.read_setting(edit self, setting: Setting) {
  @settings.change(setting, not @bar.entries.is_empty(), not @parsed.part.notes.is_empty())
  (@bar.clef, @bar.key, @bar.meter) = (@settings.clef, @settings.key, @settings.meter)
}

fn Parser.read_word(edit self, word: Word) {
  match word.text {
    "|" => @end_bar()
    "|:" => @start_section(word.span)
    ":|" => @end_section(word.span)
    ":|:" => {
      @end_section(word.span)
      @start_section(word.span)
    }
    "[1" => @start_ending(:first, word.span)
    "[2" => @start_ending(:second, word.span)
    "~" => @start_tie(word.span)
    else => @read_entry(word)
  }
}

fn Parser.read_entry(edit self, word: Word) {
  (pitch, length) = entries.read(word, @settings.naming, @length)
  @length = length
  if @bar.entries.size == max_entries_in_bar {
    @refuse(word.span, "A bar holds {max_entries_in_bar} notes and rests at most. Is a | missing?")
    @end_bar()
  }

  @add_entry(pitch, word.span)
}

fn Parser.add_entry(edit self, sound: Pitch?, span: Span) {
  @end_tie(sound)
  if @bar.entries.is_empty() {
    @bar_starts.push(span)
    @bar.line = span.line
  }

  pitch = sound else return @bar.entries.push(Entry { length: @length, note: none })
  edit part = @parsed.part
  first_silent = part.notes.last().map(last => min(last.bar + 1, part.bars.size)) else 0
  opens_second_ending = @bar.ending == :second and @bar.entries.is_empty()
  follows = if opens_second_ending { note_before_first_ending(part.bars) } else { none }
  opens_section = @bar.starts_repeat and @bar.entries.is_empty()
  @bar.entries.push(Entry { length: @length, note: part.notes.size })
  part.notes.push(Note {
    pitch,
    length: @length,
    bar: part.bars.size,
    signature: @bar.key.signature,
    follows,
    opens_section,
    rest_signatures: part.bars[first_silent..].map(bar => bar.key.signature),
  })

  @parsed.spans.push(span)
}

// It's none if a rest leads into the ending.
fn note_before_first_ending(bars: [Bar]) -> Size? {
  bar = try bars.last_where(one => one.ending != :first)
  (try bar.entries.last()).note
}

fn Parser.start_tie(edit self, span: Span) {
  if @bar.entries.last()?.note is none { return @refuse(span, "Put ~ straight after a note.") }
  @open_tie = span
}

fn Parser.end_tie(edit self, next: Pitch?) {
  span = @open_tie.take() else return
  edit notes = @parsed.part.notes
  if next != notes[notes.size - 1].pitch {
    return @refuse(span, "A tie has to lead to the same note, in the same octave.")
  }

  notes[notes.size - 1].starts_tie = true
}

fn Parser.end_bar(edit self) {
  if @bar.entries.is_empty() { return }
  @check_ending(@bar_starts[@parsed.part.bars.size])
  @parsed.part.bars.push(@bar)
  @bar.entries = []
  @bar.starts_repeat = false
  if @bar.ending == :second { @bar.ending = none }
}

fn Parser.start_section(edit self, span: Span) {
  @end_bar()
  if @section.opening is not none or @section.first_ending is not none {
    return @refuse(span, "A section can't be inside another. End the one before with :| first.")
  }

  @section = Section { first_bar: @parsed.part.bars.size, opening: span }
  @bar.starts_repeat = true
}

const tie_at_section_end = "A tie can't cross :| or :|:, out of a section or back to its start. Remove the ~, or move the sign."

fn Parser.end_section(edit self, span: Span) {
  @end_bar()
  if @open_tie.take() is some(tie) { @refuse(tie, tie_at_section_end) }
  end = @parsed.part.bars.size
  section = replace(edit @section, Section { first_bar: end })
  (@bar.starts_repeat, @bar.ending) = (false, none)
  if section.first_ending is not none { @first_ending_close = span }
  if section.first_bar == end {
    return @refuse(span, "This section is empty. Put a bar before the :|, or remove it.")
  }

  if section.opening is none and section.first_bar > 0 {
    return @refuse(span, "Begin this section with |:, which only the first can do without.")
  }

  if section.first_ending is some(sign) and @parsed.part.bars[end - 1].ending != :first {
    @refuse(sign, "This ending is empty. Put a bar between the [1 and the :|.")
  }

  @parsed.part.bars[end - 1].ends_repeat = true
}

fn Parser.start_ending(edit self, ending: Ending, span: Span) {
  if not @bar.entries.is_empty() {
    @refuse(span, "An ending can't begin in mid-bar. Move it to the start of a bar.")
    @end_bar()
  }

  match ending {
    :first if @section.first_ending is not none =>
      return @refuse(span, "This section already has a first ending. Remove one [1.")
    :first => @section.first_ending = span
    :second if @first_ending_close is none or @bar.ending == :second => return @refuse(
      span,
      "A second ending needs a first. Put [2 straight after an ending that runs from [1 to :|.",
    )
    :second => {}
  }

  @bar.ending = ending
}

const missing_second_ending = "A first ending needs a second. Follow its :| with [2 and a bar."

// Checks the bar that's just been read, which begins at `start`.
fn Parser.check_ending(edit self, start: Span) {
  if @first_ending_close.take() is some(close) and @bar.ending != :second {
    @refuse(close, missing_second_ending)
  }

  if @bar.ending is none { return }
  if @bar.starts_repeat or @parsed.part.bars.is_empty() {
    return @refuse(start, "An ending can't be on a section's first bar. Put a bar between them.")
  }

  previous = @parsed.part.bars[@parsed.part.bars.size - 1]
  is_changed = (@bar.key, @bar.clef, @bar.meter) != (previous.key, previous.clef, previous.meter)
  if @bar.ending == :first and is_changed {
    @refuse(start, "A first ending can't change the key, clef or time. Move the change out of it.")
  }
}

fn Parser.check_last_section(edit self) {
  if @first_ending_close is some(close) { @refuse(close, missing_second_ending) }
  if @section.opening is some(sign) {
    @refuse(sign, "This section isn't closed. End it with :|.")
  } else if @section.first_ending is some(sign) {
    @refuse(sign, "This ending isn't closed. End it with :|, and mark the next bar with [2.")
  }
}

// A missing bar line changes which signs are needed, so an odd length is worth a warning.
fn Parser.check_bar_lengths(edit self) {
  // A note that was refused leaves its bar short, which needs no second message.
  if @parsed.has_errors() { return }
  halves = split_bars.ever_filled(@parsed.part.bars, route.playing_order(@parsed.part.bars))
  for index, bar in @parsed.part.bars {
    meter = bar.meter else continue
    if halves.has(index) { continue }
    is_at_an_end = index == 0 or index == @parsed.part.bars.size - 1
    if bar.ticks() == meter.ticks() or (is_at_an_end and bar.is_short()) { continue }
    fault = if bar.is_short() { "short" } else { "long" }
    message = "Bar {@parsed.part.bar_number(index)} is too {fault} for {meter.label()}."
    @parsed.problems.push(Problem { span: @bar_starts[index], message, is_error: false })
  }
}
