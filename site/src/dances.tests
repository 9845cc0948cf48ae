// Generates short parts with repeats. Each is put together section by section, so its playing order
// is known without reading its signs.
import random { Rng }
import ./rules/music { Music }
import ./rules/part { Part }
import ./text/parse { parse }

// `played` has the bars as if they were written out, each as the indexes of one or two printed
// bars.
pub data Dance { part: Part, music: Music, played: List<List<Size>> }

type Writer {
  text: Text = "time: 2/4\n",
  is_short: List<Bool> = [],
  played: List<List<Size>> = [],
  is_at_repeat_sign: Bool = false,
  is_tied: Bool = false,
  phrases: List<Text>,
}

// With so few notes, most of them affect each other.
const phrases: List<Text> = [
  "f2", "fis2", "r2", "fis4 f", "r4 fis", "g4 fis'", "f4 gis", "g8 fis f4", "d8 cis c4",
]

const halves: List<Text> = ["f4", "fis4", "r4", "g8 f'", "gis8 fis"]
const after_tie: List<Text> = ["fis2", "fis2", "fis4", "fis4 f", "fis4 fis"]
const keys: List<Text> = ["C-Dur", "G-Dur", "e-Moll", "Ces-Dur"]

pub fn dance(seed: u32) -> Dance {
  var rng = random.new(seed)
  var writer = Writer { phrases: rng.sample(phrases, 3) + rng.sample(halves, 2) }
  for _ in 0..3 {
    if rng.chance(0.3) { writer.play(writer.write_bars(edit rng, 1 + rng.below(2))) }
    writer.write_section(edit rng)
  }

  parsed = parse(writer.text)
  expect not parsed.has_errors()
  expect parsed.part.notes.count(note => note.starts_tie)
    == writer.text.bytes.count(byte => byte == '~')
  Dance { part: parsed.part, music: parsed.music, played: writer.played }
}

fn Writer.write_section(edit self, edit rng: Rng) {
  if rng.chance(0.8) { @tie() }
  if not @is_short.is_empty() or rng.chance(0.5) { @text += "|: " }
  @is_at_repeat_sign = true
  body = @write_bars(edit rng, 1 + rng.below(3))
  var first_ending = List<Size>(), second_ending = List<Size>()
  if rng.chance(0.5) {
    if rng.chance(0.5) { @tie() }
    @text += "| [1 "
    first_ending = @write_bars(edit rng, 1 + rng.below(2), may_change_key: false)
    @text += ":| [2 "
    second_ending = @write_bars(edit rng, 1)
  } else {
    @text += ":| "
  }

  @play(body + first_ending)
  @is_at_repeat_sign = true
  @play(body)
  @is_at_repeat_sign = second_ending.is_empty()
  @play(second_ending)
}

fn Writer.write_bars(
  edit self,
  edit rng: Rng,
  count: Int,
  may_change_key: Bool = true,
) -> List<Size> {
  var written = List<Size>()
  for index in 0..count {
    if index > 0 and rng.chance(0.2) { @tie() }
    @text += "| "
    if may_change_key and rng.chance(0.2) { @text += "\nkey: {keys[rng.below(keys.size)]}\n" }
    choices = if replace(edit @is_tied, false) { after_tie } else { @phrases }
    phrase = choices[rng.below(choices.size)]
    @text += phrase
    written.push(@is_short.size)
    @is_short.push(halves.has(phrase))
  }

  written
}

fn Writer.tie(edit self) {
  @is_tied = ["fis", "fis2", "fis4"].any(note => @text.ends_with(note))
  if @is_tied { @text += "~" }
}

fn Writer.play(edit self, bars: [Size]) {
  for bar in bars {
    follows_half = @played.last() is some([before]) and @is_short[before]
    if @is_at_repeat_sign and follows_half and @is_short[bar] {
      @played[@played.size - 1].push(bar)
    } else {
      @played.push([bar])
    }

    @is_at_repeat_sign = false
  }
}
