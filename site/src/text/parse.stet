// Reads a typed part. It carries on past a mistake, so that the editor can show them all at once.
import ../rules/music { Music }
import ../rules/note { Note }
import ../rules/part { Bar, Ending, Entry, Part }
import ../rules/pitch { Pitch }
import ../rules/rhythm { Length }
import ../rules/split_bars
import ./bar_lengths
import ./entries
import ./lines
import ./names { Naming }
import ./problem { Problem, error }
import ./sections { Sections }
import ./settings { Settings }
import ./words { Span, Word }

// A bar has to fit on one line of the staff.
const max_entries_in_bar = 64

pub data Parsed {
  part: Part = Part {},
  music: Music = Music(Part {}),
  naming: Naming = :german,
  // Where each of the part's notes was typed.
  spans: List<Span> = [],
  problems: List<Problem> = [],
}

pub fn Parsed.has_errors(self) -> Bool { @problems.any(problem => problem.is_error) }

// The last note that begins within `prefix`, which is the start of the text that was parsed.
pub fn Parsed.note_ending(self, prefix: Str) -> Size? {
  lines = prefix.split('\n').list()
  end = (lines.size, lines[lines.size - 1].size)
  @spans.find_last_where(span => (span.line, span.start) < end)
}

// Gathers notes and rests into bars, and ties them.
type Parser {
  part: Part = Part {},
  note_spans: List<Span> = [],
  bar_starts: List<Span> = [],
  problems: List<Problem> = [],
  settings: Settings = Settings {},
  sections: Sections = Sections(),
  // What the bar that's being read has so far.
  open_bar: List<Entry> = [],
  length: Length = Length {},
  open_tie: Span? = none,
}

pub fn parse(source: Str) -> Parsed {
  var parser = Parser {}
  for index, line in source.lines() { parser.read_line(line, index + 1) }
  parser.end_part()
  Parser { part, note_spans, problems, settings, .. } = take parser
  music = Music(part)
  Parsed { part, music, naming: settings.naming, spans: note_spans, problems }
}

fn Parser.refuse(edit self, span: Span, message: Str) { @problems.push(error(span, message)) }

fn Parser.read_line(edit self, text: Str, number: Size) {
  match lines.read(text, number) {
    :title(title) => if not title.is_empty() { @part.title = title }
    :setting(setting) => {
      (is_in_bar, has_notes) = (not @open_bar.is_empty(), not @part.notes.is_empty())
      @settings.change(setting, is_in_bar, has_notes) catch problem { @problems.push(problem) }
    }
    :music(words) => for word in words { @read_word(word) }
  }
}

fn Parser.read_word(edit self, word: Word) {
  match word.text {
    "|" => @end_bar()
    "|:" => @start_section(word.span)
    ":|" => @end_section(word.span)
    ":|:" => {
      @end_section(word.span)
      @start_section(word.span)
    }
    "[1" => @start_ending(:first, word.span)
    "[2" => @start_ending(:second, word.span)
    "~" => @start_tie(word.span)
    else => @read_entry(word) catch problem { @problems.push(problem) }
  }
}

fn Parser.read_entry(edit self, word: Word) {
  (sound, length) = entries.read(word, @settings.naming, @length)
  @length = length
  if @open_bar.size == max_entries_in_bar {
    @refuse(word.span, "A bar holds {max_entries_in_bar} notes and rests at most. Is a | missing?")
    @end_bar()
  }

  @end_tie(sound)
  if @open_bar.is_empty() { @bar_starts.push(word.span) }
  pitch = sound else return @open_bar.push(Entry { length, note: none })
  @add_note(pitch, word.span)
}

fn Parser.add_note(edit self, pitch: Pitch, span: Span) {
  opens_bar = @open_bar.is_empty()
  opens_second_ending = opens_bar and @sections.bracket() == :second
  first_silent = @part.notes.last().map(last => min(last.bar + 1, @part.bars.size)) else 0
  note = Note {
    pitch,
    length: @length,
    bar: @part.bars.size,
    signature: @settings.key.signature,
    follows: if opens_second_ending { note_before_first_ending(@part.bars) } else { none },
    opens_section: opens_bar and @sections.is_at_opening(@part.bars),
    rest_signatures: @part.bars[first_silent..].map(bar => bar.key.signature),
  }

  @open_bar.push(Entry { length: @length, note: @part.notes.size })
  @part.notes.push(note)
  @note_spans.push(span)
}

// It's none if a rest leads into the ending.
fn note_before_first_ending(bars: [Bar]) -> Size? {
  bar = try bars.last_where(one => one.ending != :first)
  (try bar.entries.last()).note
}

fn Parser.start_tie(edit self, span: Span) {
  if @open_bar.last()?.note is none { return @refuse(span, "Put ~ straight after a note.") }
  @open_tie = span
}

fn Parser.end_tie(edit self, next: Pitch?) {
  span = @open_tie.take() else return
  edit notes = @part.notes
  if next != notes[notes.size - 1].pitch {
    return @refuse(span, "A tie has to lead to the same note, in the same octave.")
  }

  notes[notes.size - 1].starts_tie = true
}

fn Parser.end_bar(edit self) {
  if @open_bar.is_empty() { return }
  start = @bar_starts[@part.bars.size]
  bar = Bar {
    clef: @settings.clef,
    key: @settings.key,
    meter: @settings.meter,
    entries: replace(edit @open_bar, []),
    line: start.line,
    starts_repeat: @sections.is_at_opening(@part.bars),
    ending: @sections.bracket(),
  }

  @sections.end_bar(bar, start, @part.bars, edit @problems)
  @part.bars.push(bar)
}

fn Parser.start_section(edit self, sign: Span) {
  @end_bar()
  @sections.start(sign, @part.bars, edit @problems)
}

const tie_at_section_end = "A tie can't cross :| or :|:, out of a section or back to its start. Remove the ~, or move the sign."

fn Parser.end_section(edit self, sign: Span) {
  @end_bar()
  if @open_tie.take() is some(tie) { @refuse(tie, tie_at_section_end) }
  @sections.end(sign, edit @part.bars, edit @problems)
}

fn Parser.start_ending(edit self, ending: Ending, sign: Span) {
  if not @open_bar.is_empty() {
    @refuse(sign, "An ending can't begin in mid-bar. Move it to the start of a bar.")
    @end_bar()
  }

  @sections.start_ending(ending, sign, edit @problems)
}

fn Parser.end_part(edit self) {
  @end_bar()
  @end_tie(none)
  @sections.end_part(edit @problems)
  split_bars.mark_on_paper(edit @part)

  // Only errors have been found so far. A note that was refused leaves its bar short, which needs
  // no second message.
  if @problems.is_empty() { @problems = bar_lengths.warnings(@part, @bar_starts) }
  @problems.sort_by(problem => problem.span.line)
}
