// Reads the download back by LilyPond's own vocabulary, using none of the writer's tables.
import ../composer { Measure, Symbol, compose, is_close }
import ../rules/part { Clef }
import ../rules/pitch { Accidental, Pitch, Tonality }
import ../rules/rhythm { Length, Meter, Value }

test "every note, sign, tie, clef, key and time reads back" (seed: u32) {
  piece = compose(seed)
  expect read_measures(write(piece.part, piece.printed)) == piece.measures
}

test "a title can't end its string early" {
  expect write(Part { title: `a\" b\` }, []).lines()[2] == `\header { title = "a\\\" b\\" }`
}

fn read_measures(file: Str) -> List<Measure> {
  lines = file.lines()
  expect lines[1] == `\language "deutsch"` and lines[4] == `{`
  expect lines[lines.size - 2..] == [`  \bar "|."`, `}`]
  var measures = List<Measure>(), measure = Measure {}, partial: F64? = none
  for line in lines[5..lines.size - 2] {
    words = line.words().list()
    match words {
      [`\clef`, name] => measure.clef = read_clef(name)
      [`\key`, tonic, mode] => measure.key = read_key(tonic, mode)
      [`\time`, time] => {
        (beats, unit) = fraction(time)
        measure.meter = Meter { beats, unit: read_value("{unit}") }
      }
      [`\partial`, length] => {
        (above, below) = fraction(length.strip_prefix("1*") else panic("not a length"))
        partial = F64(above) / F64(below)
      }
      else => {
        measure.symbols = read_bar(words)

        // LilyPond's count has to reach the bar line just here, or signs would lapse elsewhere.
        full = measure.meter.map(meter => F64(meter.beats) / F64(meter.unit.number)) else 1.0
        var wholes = 0.0
        for symbol in measure.symbols { wholes += symbol.wholes() }
        expect is_close(wholes, partial.take() else full)
        measures.push(measure)
      }
    }
  }

  measures
}

fn read_bar(words: [Str]) -> List<Symbol> {
  var symbols = List<Symbol>(), is_triplet = false
  for at, word in words[..words.size - 1] {
    match word {
      `\tuplet` | "3/2" => continue
      `{` => {
        expect not is_triplet and words[at - 2..at] == [`\tuplet`, "3/2"]
        is_triplet = true
      }
      `}` => {
        expect is_triplet
        is_triplet = false
      }
      else => symbols.push(read_symbol(word, is_triplet))
    }
  }

  expect words.last() == "|" and not is_triplet
  symbols
}

// A note is its name, octave marks, ! or ?, value, dots and tie, in that order.
fn read_symbol(word: Str, is_triplet: Bool) -> Symbol {
  var rest: Text = word
  name = take_run(edit rest, "abcdefghirs")
  octave = 3 + take_run(edit rest, "'").size - take_run(edit rest, ",").size
  mark = take_run(edit rest, "!?")
  value = read_value(take_run(edit rest, "0123456789"))
  length = Length { value, dots: take_run(edit rest, ".").size, is_triplet }
  expect rest is "" | "~"
  if name == "r" { return Symbol { pitch: none, length } }
  (letter, semitones) = read_name(name)
  accidental = Accidental.all[2 + semitones]
  Symbol {
    pitch: Pitch { step: 7 * octave + letter, accidental },
    length,
    starts_tie: rest == "~",
    sign: if mark.is_empty() { none } else { accidental },
    is_bracketed: mark.has('?'),
  }
}

fn take_run(edit text: Text, allowed: Str) -> Text {
  size = text.bytes.find_where(byte => not allowed.bytes.has(byte)) else text.size
  run: Text = text[..size]
  text = text[size..]
  run
}

const deutsch = """
  ceses ces c cis cisis
  deses des d dis disis
  eses  es  e eis eisis
  feses fes f fis fisis
  geses ges g gis gisis
  ases  as  a ais aisis
  heses b   h his hisis
  """

// A name's letter, counted from C, and how many semitones it's raised by.
fn read_name(name: Str) -> (Int, Int) {
  at = position(name, deutsch)
  (at / 5, at % 5 - 2)
}

fn read_key(tonic: Str, mode: Str) -> Tonality {
  (letter, semitones) = read_name(tonic)
  is_minor = position(mode, `\major \minor`) == 1
  in_major = [0, 2, 4, -1, 1, 3, 5][letter] + 7 * semitones
  Tonality { signature: if is_minor { in_major - 3 } else { in_major }, is_minor }
}

fn read_clef(name: Str) -> Clef {
  [Clef.treble, :alto, :tenor, :bass][position(name, "treble alto tenor bass")]
}

fn read_value(number: Str) -> Value { Value.all[position(number, "1 2 4 8 16 32")] }

fn position(word: Str, known: Str) -> Int {
  known.words().list().find(word) else panic("LilyPond has no such word here")
}

fn fraction(text: Str) -> (Int, Int) {
  [some(above), some(below)] =
    text.split('/').list().map(part => part.to_int()) else panic("not a fraction")
  (above, below)
}
