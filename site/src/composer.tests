// Generates marked parts, along with what any copy of one has to show.
import random { Rng }
import ./dances { dance }
import ./rules/part { Clef, Ending, Part }
import ./rules/pitch { Accidental, Pitch, Tonality }
import ./rules/review { Decision, Review }
import ./rules/rhythm { Length, Meter, Value }
import ./rules/signs { Printed }
import ./text/names { Naming }
import ./text/parse { parse }

// A note, or a rest if it has no pitch.
pub data Symbol {
  pitch: Pitch?,
  length: Length,
  starts_tie: Bool = false,
  has_half_tie: Bool = false,
  sign: Accidental? = none,
  is_bracketed: Bool = false,
  starts_triplet: Bool = false,
  ends_triplet: Bool = false,
}

pub data Measure {
  clef: Clef = :treble,
  key: Tonality = Tonality {},
  meter: Meter? = none,
  symbols: List<Symbol> = [],
  starts_repeat: Bool = false,
  ends_repeat: Bool = false,
  ending: Ending? = none,
  is_second_half: Bool = false,
}

// The measures are made first and then typed, so a mistake in reading the text shows too.
pub data Piece { measures: List<Measure>, part: Part, printed: List<Printed> }

const decisions: List<Decision> = [
  :open, :reopened(:add), :settled(:add), :settled(:bracket), :settled(:omit),
]

pub fn compose(seed: u32) -> Piece {
  var rng = random.new(seed)
  var measures = random_measures(edit rng)
  for index in 0..measures.size {
    mark_triplets(edit measures[index], may_be_upbeat: index == 0)
  }

  parsed = parse(typed(measures, pick(edit rng, Naming.all)))
  expect not parsed.has_errors()
  notes = parsed.part.notes
  printed = Review.restore(parsed.music, notes.map(_ => pick(edit rng, decisions))).printed()
  var at = 0
  for edit measure in measures {
    for edit symbol in measure.symbols {
      if symbol.pitch is none { continue }
      (symbol.sign, symbol.is_bracketed) = (printed[at].sign, printed[at].is_bracketed)
      at += 1
    }
  }

  Piece { measures, part: parsed.part, printed }
}

// A marked part with repeats. Its measures come from reading it, which music.tests checks.
pub fn compose_dance(seed: u32) -> Piece {
  var rng = random.new(seed)
  piece = dance(seed)
  notes = piece.part.notes
  printed = Review.restore(piece.music, notes.map(_ => pick(edit rng, decisions))).printed()
  measures = piece.part.bars.map(bar => Measure {
    key: bar.key,
    meter: bar.meter,
    starts_repeat: bar.starts_repeat,
    ends_repeat: bar.ends_repeat,
    ending: bar.ending,
    is_second_half: bar.is_second_half,
    symbols: bar.entries.map(entry => {
      at = entry.note else return Symbol { pitch: none, length: entry.length }
      Symbol {
        pitch: notes[at].pitch,
        length: entry.length,
        starts_tie: notes[at].starts_tie,
        has_half_tie: notes[at].follows is not none and printed[at].held_from is not none,
        sign: printed[at].sign,
        is_bracketed: printed[at].is_bracketed,
      }
    }),
  })

  Piece { measures, part: piece.part, printed }
}

fn pick<T: Copy>(edit rng: Rng, choices: [T]) -> T { choices[rng.below(choices.size)] }

fn random_measures(edit rng: Rng) -> List<Measure> {
  // With few pitches, a sign is often still in force, which leaves room for a verdict.
  pitches = List.filled_by(3, _ => Pitch {
    step: rng.below(63),
    accidental: pick(edit rng, Accidental.all),
  })

  var measures = List<Measure>(), measure = Measure {}, held: Pitch? = none
  for bars_left in reverse 0..8 {
    change_settings(edit rng, edit measure)
    measure.symbols = []
    is_full_of_triplets = rng.chance(0.3)
    for _ in 0..=rng.below(if is_full_of_triplets { 12 } else { 5 }) {
      is_in_run = is_full_of_triplets and rng.chance(0.9)
      length = if is_in_run { pick(edit rng, common_triplets) } else { random_length(edit rng) }
      var symbol = Symbol { pitch: held, length }
      if held is none and rng.chance(0.85) { symbol.pitch = pick(edit rng, pitches) }
      symbol.starts_tie = symbol.pitch is not none and bars_left > 0 and rng.chance(0.25)
      held = if symbol.starts_tie { symbol.pitch } else { none }
      measure.symbols.push(symbol)
    }

    measures.push(measure)
  }

  measures
}

fn change_settings(edit rng: Rng, edit measure: Measure) {
  if rng.chance(0.3) { measure.clef = pick(edit rng, Clef.all) }
  if rng.chance(0.3) { measure.key.signature = rng.below(15) - 7 }
  if rng.chance(0.2) { measure.key.is_minor = not measure.key.is_minor }
  if rng.chance(0.3) {
    measure.meter = Meter { beats: 1 + rng.below(6), unit: pick(edit rng, Value.all) }
  }
}

// Plain quarters are common, so that some bars come out full.
fn random_length(edit rng: Rng) -> Length {
  if rng.chance(0.5) { return Length {} }
  Length { value: pick(edit rng, Value.all), dots: rng.below(3), is_triplet: rng.chance(0.4) }
}

const common_triplets: List<Length> = [
  Length { value: :quarter, is_triplet: true },
  Length { value: :eighth, dots: 1, is_triplet: true },
  Length { value: :eighth, is_triplet: true },
  Length { value: :eighth, is_triplet: true },
  Length { value: :sixteenth, is_triplet: true },
  Length { value: :sixteenth, is_triplet: true },
]

// A plain model of README.md's rule, which mustn't share code with the page.
fn mark_triplets(edit measure: Measure, may_be_upbeat: Bool) {
  beats_in_whole = F64(max(4, measure.meter?.unit.number else 4))
  full = measure.meter.map(meter => F64(meter.beats) / F64(meter.unit.number)) else 0.0
  missing = max(0.0, full - measure.symbols.sum(symbol => symbol.wholes()))
  var wholes = if may_be_upbeat { missing } else { 0.0 }, so_far = List<Length>()
  for at in 0..measure.symbols.size {
    is_last = measure.symbols.get(at + 1)?.length.is_triplet != true
    edit symbol = measure.symbols[at]
    wholes += symbol.wholes()
    if not symbol.length.is_triplet { continue }
    so_far.push(symbol.length)
    is_third_alike = so_far == [symbol.length, symbol.length, symbol.length]
    is_on_beat = is_close(wholes * beats_in_whole, (wholes * beats_in_whole).round())
    symbol.starts_triplet = so_far.size == 1
    symbol.ends_triplet = is_third_alike or (is_on_beat and not symbol.starts_triplet) or is_last
    if symbol.ends_triplet { so_far.clear() }
  }
}

fn typed(measures: [Measure], naming: Naming) -> Text {
  var text = "names: {naming.name}\n"
  for measure in measures {
    text += "clef: {measure.clef.name}\nkey: {naming.key_name(measure.key)}\n"
    if measure.meter is some(meter) { text += "time: {meter.beats}/{meter.unit.number}\n" }
    for symbol in measure.symbols {
      text += symbol.pitch.map(pitch => naming.typed(pitch)) else "r"
      text += "{symbol.length.value.number}{".".repeat(symbol.length.dots)}"
      if symbol.length.is_triplet { text += "t" }
      text += if symbol.starts_tie { "~ " } else { " " }
    }

    text += "|\n"
  }

  text
}

// A symbol's length in whole notes, worked out without the code's ticks.
pub fn Symbol.wholes(self) -> F64 {
  dotted = [1.0, 1.5, 1.75][@length.dots] / F64(@length.value.number)
  if @length.is_triplet { dotted / 1.5 } else { dotted }
}

pub fn is_close(one: F64, other: F64) -> Bool { (one - other).abs() < 0.000001 }
