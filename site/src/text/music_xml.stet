// Writes the marked part as MusicXML, which most notation programs open.
import ../rules/part { Bar, Clef, Entry, Part }
import ../rules/pitch { Accidental, Pitch }
import ../rules/rhythm { Value, whole_note_ticks }
import ../rules/signs { Printed }
import ../rules/triplets

pub fn write(part: Part, printed: [Printed]) -> Text {
  var lines: List<Text> = [
    `<?xml version="1.0" encoding="UTF-8"?>`,
    `<score-partwise version="4.0">`,
    "<work><work-title>{escaped(part.title)}</work-title></work>",
    `<part-list><score-part id="P1"><part-name/></score-part></part-list>`,
    `<part id="P1">`,
  ]
  for index, bar in part.bars {
    number = part.bar_number(index)
    is_uncounted = number == 0 or bar.is_second_half
    lines.push("<measure number=\"{number}\"{only_if(is_uncounted, ` implicit="yes"`)}>")
    lines += bar_line("left", opening_signs(bar, part.bars.get(index - 1)))
    changes = attributes(bar, part.bars.get(index - 1))
    if not changes.is_empty() { lines.push("  <attributes>{changes}</attributes>") }
    lines += notes(part, printed, index)
    lines += bar_line("right", closing_signs(bar))
    lines.push("</measure>")
  }

  lines += ["</part>", "</score-partwise>", ""]
  lines.join("\n")
}

fn only_if(condition: Bool, text: Str) -> Text {
  if condition { text } else { "" }
}

fn escaped(text: Str) -> Text {
  // XML has no way to write most of these, and one of them would spoil the whole file.
  var plain = ""
  for character in text.chars {
    plain.push_char(
      if character < ' ' or character is '\u{fffe}' | '\u{ffff}' { ' ' } else { character }
    )
  }

  plain.replace("&", "&amp;").replace("<", "&lt;").replace(">", "&gt;")
}

fn bar_line(side: Str, signs: Str) -> List<Text> {
  if signs.is_empty() { [] } else { ["  <barline location=\"{side}\">{signs}</barline>"] }
}

// An ending is never on a section's first bar, so no bar opens with both.
fn opening_signs(bar: Bar, previous: read Bar?) -> Text {
  if bar.starts_repeat {
    return `<bar-style>heavy-light</bar-style><repeat direction="forward"/>`
  }

  ending = bar.ending else return ""
  number = Int(ending) + 1
  only_if(
    previous?.ending != ending,
    "<ending number=\"{number}\" type=\"start\">{number}.</ending>",
  )
}

fn closing_signs(bar: Bar) -> Text {
  if bar.ending == :second { return `<ending number="2" type="discontinue"/>` }
  ending = only_if(bar.ending == :first, `<ending number="1" type="stop"/>`)
  only_if(
    bar.ends_repeat,
    "<bar-style>light-heavy</bar-style>{ending}<repeat direction=\"backward\"/>",
  )
}

fn attributes(bar: Bar, previous: read Bar?) -> Text {
  var xml = only_if(previous is none, "<divisions>{whole_note_ticks / 4}</divisions>")
  if previous?.key != bar.key {
    mode = if bar.key.is_minor { "minor" } else { "major" }
    xml += "<key><fifths>{bar.key.signature}</fifths><mode>{mode}</mode></key>"
  }

  if bar.meter is some(meter) and previous?.meter != meter {
    xml += "<time><beats>{meter.beats}</beats><beat-type>{meter.unit.number}</beat-type></time>"
  }

  xml + only_if(previous?.clef != bar.clef, "<clef>{clef_body(bar.clef)}</clef>")
}

fn notes(part: Part, printed: [Printed], index: Size) -> List<Text> {
  var bodies = part.bars[index].entries.map(entry => note_body(part, printed, entry))
  for triplet in triplets.in_bar(part, index) {
    bodies[triplet.first] += `<notations><tuplet type="start"/></notations>`
    bodies[triplet.last] += `<notations><tuplet type="stop"/></notations>`
  }

  bodies.map(body => "  <note>{body}</note>")
}

// The format fixes the order of these elements.
fn note_body(part: Part, printed: [Printed], entry: Entry) -> Text {
  var sound = "<rest/>", sign = "", ties = List<Text>()
  if entry.note is some(at) {
    sound = pitch_element(part.notes[at].pitch)
    sign = sign_element(printed[at])
    if printed[at].held_from is not none { ties.push("stop") }
    if part.notes[at].starts_tie { ties.push("start") }
  }

  var xml = "{sound}<duration>{entry.length.ticks()}</duration>"
  for end in ties { xml += "<tie type=\"{end}\"/>" }
  xml += "<type>{value_name(entry.length.value)}</type>{"<dot/>".repeat(entry.length.dots)}{sign}"
  if entry.length.is_triplet {
    ratio = "<actual-notes>3</actual-notes><normal-notes>2</normal-notes>"
    xml += "<time-modification>{ratio}</time-modification>"
  }

  for end in ties { xml += "<notations><tied type=\"{end}\"/></notations>" }
  xml
}

fn pitch_element(pitch: Pitch) -> Text {
  step = "<step>{Char("CDEFGAB"[pitch.letter()])}</step>"
  "<pitch>{step}<alter>{pitch.accidental.semitones}</alter><octave>{pitch.octave()}</octave></pitch>"
}

fn sign_element(note: Printed) -> Text {
  sign = note.sign else return ""
  "<accidental{only_if(note.is_bracketed, ` parentheses="yes"`)}>{sign_name(sign)}</accidental>"
}

table clef_body(clef: Clef) -> Str {
  :treble => "<sign>G</sign><line>2</line>"
  :alto   => "<sign>C</sign><line>3</line>"
  :tenor  => "<sign>C</sign><line>4</line>"
  :bass   => "<sign>F</sign><line>4</line>"
}

fn value_name(value: Value) -> Text {
  match value {
    :sixteenth => "16th"
    :thirty_second => "32nd"
    else => value.name
  }
}

fn sign_name(sign: Accidental) -> Text {
  match sign {
    :double_flat => "flat-flat"
    :double_sharp => "double-sharp"
    else => sign.name
  }
}
