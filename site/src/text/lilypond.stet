// Writes the marked part for LilyPond, where ! forces a sign and ? brackets one.
import ../rules/part { Bar, Entry, Part }
import ../rules/rhythm { whole_note_ticks }
import ../rules/signs { Printed, has_half_tie }
import ../rules/triplets
import ./names { Naming }

pub fn write(part: Part, printed: [Printed]) -> Text {
  title = part.title.replace(`\`, `\\`).replace(`"`, `\"`)
  var lines: List<Text> = [`\version "2.24.0"`, `\language "deutsch"`]
  lines += ["\\header \{ title = \"{title}\" }", "", `{`]
  var depth = 1
  for index in 0..part.bars.size {
    for line in bar_lines(part, printed, index) {
      if line == `}` { depth -= 1 }
      lines.push("  ".repeat(depth) + line)
      if line.ends_with(`{`) { depth += 1 }
    }
  }

  // A final bar line would take the place of a repeat sign.
  if part.bars.last()?.ends_repeat != true { lines.push(`  \bar "|."`) }
  lines += [`}`, ""]
  lines.join("\n")
}

fn bar_lines(part: Part, printed: [Printed], index: Size) -> List<Text> {
  bar = part.bars[index]
  var lines = openings(part.bars, index) + settings(part.bars, index)
  lines.push(bar_text(part, printed, index) + (if runs_on(part.bars, index) { "" } else { " |" }))
  if bar.ends_repeat { lines.push(`}`) }
  if bar.ending == :second { lines += [`}`, `}`] }
  lines
}

fn openings(bars: [Bar], index: Size) -> List<Text> {
  repeat = `\repeat volta 2 {`
  match bars[index].ending {
    some(:first) => if bars[index - 1].ending == :first { [] } else { [`}`, `\alternative {`, `{`] }
    some(:second) => [`{`]
    // LilyPond leaves out the sign at the very start, unless it's asked for.
    none if bars[index].starts_repeat => if index == 0 { [repeat, `\bar ".|:"`] } else { [repeat] }
    none => if index == 0 and begins_with_section(bars) { [repeat] } else { [] }
  }
}

fn begins_with_section(bars: [Bar]) -> Bool {
  bars.first_where(bar => bar.starts_repeat or bar.ends_repeat)?.starts_repeat == false
}

// Whether LilyPond should count on into the next bar, as the second half of this one.
fn runs_on(bars: [Bar], index: Int) -> Bool {
  index >= 0 and bars.get(index + 1)?.is_second_half == true and not bars[index].is_second_half
}

fn settings(bars: [Bar], index: Size) -> List<Text> {
  bar = bars[index]
  previous: read Bar? = bars.get(index - 1)
  var found = List<Text>()
  if previous?.clef != bar.clef { found.push("\\clef {bar.clef.name}") }
  if previous?.key != bar.key {
    mode = if bar.key.is_minor { "minor" } else { "major" }
    found.push("\\key {Naming.german.bare_name(bar.key.tonic())} \\{mode}")
  }

  if bar.meter is some(meter) and previous?.meter != meter { found.push("\\time {meter.label()}") }

  // LilyPond places bar lines by counting, so it has to be told of a bar of any other length.
  is_half = runs_on(bars, index) or runs_on(bars, index - 1)
  if not is_half and bar.ticks() != (bar.meter?.ticks() else whole_note_ticks) {
    found.push("\\partial 1*{bar.ticks()}/{whole_note_ticks}")
  }

  found
}

fn bar_text(part: Part, printed: [Printed], index: Size) -> Text {
  var words = part.bars[index].entries.map(entry => entry_text(part, printed, entry))
  for triplet in triplets.in_bar(part, index) {
    words[triplet.first] = `\tuplet 3/2 { ` + words[triplet.first]
    words[triplet.last] += ` }`
  }

  words.join(" ")
}

fn entry_text(part: Part, printed: [Printed], entry: Entry) -> Text {
  length = "{entry.length.value.number}{".".repeat(entry.length.dots)}"
  at = entry.note else return "r{length}"
  mark = if printed[at].is_bracketed { "?" } else if printed[at].sign is none { "" } else { "!" }
  tie = if part.notes[at].starts_tie { "~" } else { "" }
  note = "{Naming.german.typed(part.notes[at].pitch)}{mark}{length}"
  if not has_half_tie(printed, at) { return note + tie }

  // LilyPond takes a note with a half tie to be struck, and would give it a sign of its own accord.
  "{if mark.is_empty() { `\once \omit Accidental ` } else { "" }}{note}\\repeatTie{tie}"
}
