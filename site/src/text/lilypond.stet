// Writes the marked part for LilyPond, where ! forces a sign and ? brackets one.
import ../rules/part { Bar, Entry, Part }
import ../rules/rhythm { whole_note_ticks }
import ../rules/signs { Printed }
import ./names { Naming }

pub fn write(part: Part, printed: [Printed]) -> Text {
  title = part.title.replace(`\`, `\\`).replace(`"`, `\"`)
  var lines: List<Text> = [`\version "2.24.0"`, `\language "deutsch"`]
  lines += ["\\header \{ title = \"{title}\" }", "", `{`]
  for index, bar in part.bars {
    for setting in settings(bar, part.bars.get(index - 1)) { lines.push("  {setting}") }
    lines.push("  {bar_text(part, printed, bar)} |")
  }

  lines += [`  \bar "|."`, `}`, ""]
  lines.join("\n")
}

fn settings(bar: Bar, previous: read Bar?) -> List<Text> {
  var found = List<Text>()
  if previous?.clef != bar.clef { found.push("\\clef {bar.clef.name}") }
  if previous?.key != bar.key {
    mode = if bar.key.is_minor { "minor" } else { "major" }
    found.push("\\key {Naming.german.bare_name(bar.key.tonic())} \\{mode}")
  }

  if bar.meter is some(meter) and previous?.meter != meter { found.push("\\time {meter.label()}") }

  // LilyPond places bar lines by counting, so it has to be told of a bar of any other length.
  if bar.ticks() != (bar.meter?.ticks() else whole_note_ticks) {
    found.push("\\partial 1*{bar.ticks()}/{whole_note_ticks}")
  }

  found
}

fn bar_text(part: Part, printed: [Printed], bar: Bar) -> Text {
  var words = List<Text>(), is_in_triplets = false
  for entry in bar.entries {
    if entry.length.is_triplet != is_in_triplets {
      is_in_triplets = entry.length.is_triplet
      words.push(if is_in_triplets { `\tuplet 3/2 {` } else { `}` })
    }

    words.push(entry_text(part, printed, entry))
  }

  if is_in_triplets { words.push(`}`) }
  words.join(" ")
}

fn entry_text(part: Part, printed: [Printed], entry: Entry) -> Text {
  length = "{entry.length.value.number}{".".repeat(entry.length.dots)}"
  at = entry.note else return "r{length}"
  mark = if printed[at].is_bracketed { "?" } else if printed[at].sign is none { "" } else { "!" }
  tie = if part.notes[at].starts_tie { "~" } else { "" }
  "{Naming.german.typed(part.notes[at].pitch)}{mark}{length}{tie}"
}
