// Reads the download back by LilyPond's own vocabulary, using none of the writer's tables.
import ../composer { Measure, Symbol, compose, compose_dance, is_close }
import ../rules/part { Clef }
import ../rules/pitch { Accidental, Pitch, Tonality }
import ../rules/review { Review }
import ../rules/rhythm { Length, Meter, Value }
import ./parse { parse }

test "every note, sign, tie, triplet, clef, key and time reads back" (seed: u32) {
  piece = compose(seed)
  expect read_measures(write(piece.part, piece.printed)) == piece.measures
}

test "so does every repeat sign, ending, split bar and half tie" (seed: u32) {
  piece = compose_dance(seed)

  // Where a section is just half a bar, LilyPond can count it with only one of its neighbors.
  var due = copy piece.measures
  for at in 1..due.size {
    if piece.measures[at - 1].is_second_half { due[at].is_second_half = false }
  }

  expect read_measures(write(piece.part, piece.printed)) == due
}

test "a dance is written with LilyPond's own repeats" {
  parsed = parse("time: 2/4\ng4 | fis2~ | [1 fis4 :| [2 fis4 |: a | h2 | c4 :|")
  expect write(parsed.part, Review(parsed.music).printed()).lines()[5..] == [
    `  \repeat volta 2 {`,
    `    \clef treble`,
    `    \key c \major`,
    `    \time 2/4`,
    `    \partial 1*96/384`,
    `    g4 |`,
    `    fis!2~ |`,
    `  }`,
    `  \alternative {`,
    `    {`,
    `      \partial 1*96/384`,
    `      fis4 |`,
    `    }`,
    `    {`,
    `      \once \omit Accidental fis4\repeatTie`,
    `    }`,
    `  }`,
    `  \repeat volta 2 {`,
    `    a4 |`,
    `    h2 |`,
    `    \partial 1*96/384`,
    `    c4 |`,
    `  }`,
    `}`,
  ]
}

test "a title can't end its string early" {
  expect write(Part { title: `a\" b\` }, []).lines()[2] == `\header { title = "a\\\" b\\" }`
}

fn read_measures(file: Str) -> List<Measure> {
  lines = file.lines()
  expect lines[1] == `\language "deutsch"` and lines[4] == `{` and lines.last() == `}`
  var measures = List<Measure>(), measure = Measure {}, partial: F64? = none, wholes = 0.0
  var blocks = Blocks {}
  has_final_bar = lines[lines.size - 2] == `  \bar "|."`
  for line in lines[5..lines.size - (if has_final_bar { 2 } else { 1 })] {
    words = line.words().list()
    match words {
      [`\clef`, name] => measure.clef = read_clef(name)
      [`\key`, tonic, mode] => measure.key = read_key(tonic, mode)
      [`\time`, time] => {
        (beats, unit) = fraction(time)
        measure.meter = Meter { beats, unit: read_value("{unit}") }
      }
      [`\partial`, length] => {
        (above, below) = fraction(length.strip_prefix("1*") else panic("not a length"))
        partial = F64(above) / F64(below)
      }
      [`\bar`, `".|:"`] => measure.starts_repeat = true
      [.., `{`] | [`}`] => blocks.read(line.trim(), edit measure, edit measures)
      else => {
        measure.symbols = read_bar(words)

        // LilyPond's count has to reach the bar line just here, or signs would lapse elsewhere.
        full = measure.meter.map(meter => F64(meter.beats) / F64(meter.unit.number)) else 1.0
        for symbol in measure.symbols { wholes += symbol.wholes() }
        measures.push(measure)
        (measure.starts_repeat, measure.is_second_half) = (false, words.last() != "|")
        if measure.is_second_half { continue }
        expect is_close(replace(edit wholes, 0.0), partial.take() else full)
      }
    }
  }

  expect blocks.open.is_empty() and not measure.is_second_half
  expect has_final_bar == not measures[measures.size - 1].ends_repeat
  measures
}

// The lines that began the blocks that are still open, and the one that was closed last.
type Blocks { open: List<Text> = [], closed: Text = "" }

const repeat = `\repeat volta 2 {`
const alternative = `\alternative {`

fn Blocks.read(edit self, line: Str, edit next: Measure, edit measures: List<Measure>) {
  if line == `}` {
    @closed = @open.pop() else panic("nothing is open")
    if @closed == repeat or next.ending == :first { measures[measures.size - 1].ends_repeat = true }
    if @closed == alternative { expect measures.last()?.ending == :second }
    next.ending = none
    return
  }

  if line == repeat {
    // No sign is printed where the part begins.
    expect @open.is_empty()
    next.starts_repeat = not measures.is_empty()
  } else if line == alternative {
    expect @open.is_empty() and @closed == repeat
    measures[measures.size - 1].ends_repeat = false
  } else {
    expect line == `{` and @open == [alternative]
    next.ending = if @closed == repeat { :first } else { :second }
  }

  @open.push(line)
}

fn read_bar(words: [Str]) -> List<Symbol> {
  var symbols = List<Symbol>(), is_triplet = false
  for at, word in words {
    match word {
      `\tuplet` | "3/2" | `\once` | `\omit` | "Accidental" => continue
      "|" => { expect at == words.size - 1 }
      `{` => {
        expect not is_triplet and words[at - 2..at] == [`\tuplet`, "3/2"]
        is_triplet = true
      }
      `}` => {
        expect is_triplet
        is_triplet = false
        symbols[symbols.size - 1].ends_triplet = true
      }
      else => {
        var symbol = read_symbol(word, is_triplet)
        symbol.starts_triplet = words[..at].ends_with([`{`])
        is_omitted = words[..at].ends_with([`\once`, `\omit`, "Accidental"])
        expect is_omitted == (symbol.has_half_tie and symbol.sign is none)
        symbols.push(symbol)
      }
    }
  }

  expect not is_triplet
  symbols
}

// A note is its name, octave marks, ! or ?, value, dots, half tie and tie, in that order.
fn read_symbol(word: Str, is_triplet: Bool) -> Symbol {
  var rest: Text = word
  name = take_run(edit rest, "abcdefghirs")
  octave = 3 + take_run(edit rest, "'").size - take_run(edit rest, ",").size
  mark = take_run(edit rest, "!?")
  value = read_value(take_run(edit rest, "0123456789"))
  length = Length { value, dots: take_run(edit rest, ".").size, is_triplet }
  expect rest is "" | "~" | `\repeatTie` | `\repeatTie~`
  if name == "r" { return Symbol { pitch: none, length } }
  (letter, semitones) = read_name(name)
  accidental = Accidental.all[2 + semitones]
  Symbol {
    pitch: Pitch { step: 7 * octave + letter, accidental },
    length,
    starts_tie: rest.ends_with("~"),
    has_half_tie: rest.starts_with(`\repeatTie`),
    sign: if mark.is_empty() { none } else { accidental },
    is_bracketed: mark.has('?'),
  }
}

fn take_run(edit text: Text, allowed: Str) -> Text {
  size = text.bytes.find_where(byte => not allowed.bytes.has(byte)) else text.size
  run: Text = text[..size]
  text = text[size..]
  run
}

const deutsch = """
  ceses ces c cis cisis
  deses des d dis disis
  eses  es  e eis eisis
  feses fes f fis fisis
  geses ges g gis gisis
  ases  as  a ais aisis
  heses b   h his hisis
  """

// A name's letter, counted from C, and how many semitones it's raised by.
fn read_name(name: Str) -> (Int, Int) {
  at = position(name, deutsch)
  (at / 5, at % 5 - 2)
}

fn read_key(tonic: Str, mode: Str) -> Tonality {
  (letter, semitones) = read_name(tonic)
  is_minor = position(mode, `\major \minor`) == 1
  in_major = [0, 2, 4, -1, 1, 3, 5][letter] + 7 * semitones
  Tonality { signature: if is_minor { in_major - 3 } else { in_major }, is_minor }
}

fn read_clef(name: Str) -> Clef {
  [Clef.treble, :alto, :tenor, :bass][position(name, "treble alto tenor bass")]
}

fn read_value(number: Str) -> Value { Value.all[position(number, "1 2 4 8 16 32")] }

fn position(word: Str, known: Str) -> Int {
  known.words().list().find(word) else panic("LilyPond has no such word here")
}

fn fraction(text: Str) -> (Int, Int) {
  [some(above), some(below)] =
    text.split('/').list().map(part => part.to_int()) else panic("not a fraction")
  (above, below)
}
