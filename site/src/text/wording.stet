// Says in words where a note is, and why it's risky or needs its sign.
import ../rules/causes
import ../rules/note { is_held }
import ../rules/pitch { Accidental, Pitch }
import ../rules/review { Decision }
import ../rules/rhythm { Value, whole_note_ticks }
import ../rules/risks { Risk, RiskKind, risks_at }
import ../rules/signs { Verdict, in_force, needs_sign }
import ./parse { Parsed }

pub table risk_name(kind: RiskKind) -> Str {
  :tie        => "Tie across the bar"
  :lapsed     => "Lapsed sign"
  :octave     => "Octave clash"
  :key_change => "Key change"
}

pub table outcome(verdict: Verdict) -> Str {
  :add     => "added"
  :bracket => "bracketed"
  :omit    => "left out"
}

pub fn status(decision: Decision) -> Text {
  match decision {
    :open => "open"
    :reopened(_) => "reopened"
    :settled(verdict) => outcome(verdict)
  }
}

pub fn note_name(parsed: Parsed, at: Size) -> Text {
  parsed.naming.shown(parsed.part.notes[at].pitch)
}

fn misread_name(parsed: Parsed, at: Size, accidental: Accidental) -> Text {
  parsed.naming.shown(Pitch { ..parsed.part.notes[at].pitch, accidental })
}

pub fn bar_name(parsed: Parsed, at: Size) -> Text {
  numbered_bar(parsed.part.bar_number(parsed.part.notes[at].bar))
}

fn numbered_bar(number: Int) -> Text {
  if number == 0 { "The upbeat" } else { "Bar {number}" }
}

// The bar, and the beat during which the note begins.
pub fn place(parsed: Parsed, at: Size) -> Text {
  index = parsed.part.notes[at].bar
  bar = parsed.part.bars[index]
  var tick = parsed.part.first_tick(index)
  for entry in bar.entries {
    if entry.note == at { break }
    tick += entry.length.ticks()
  }

  unit = bar.meter?.unit else Value.quarter
  "{bar_name(parsed, at)}, beat {tick * unit.number / whole_note_ticks + 1}"
}

pub fn topics(parsed: Parsed, at: Size) -> List<Text> {
  if needs_sign(parsed.part.notes, at) { return ["Needed sign"] }
  risks = risks_at(parsed.music, at)
  if risks.is_empty() { return ["No risk found"] }
  risks.map(risk => {
    "{risk_name(risk.kind)}{if jumped_from(parsed, at, risk) is none { "" } else { " after a jump" }}"
  })
}

// There's one reason for each topic.
pub fn reasons(parsed: Parsed, at: Size) -> List<Text> {
  if needs_sign(parsed.part.notes, at) { return [why_needed(parsed, at)] }
  risks = risks_at(parsed.music, at)
  if risks.is_empty() {
    return ["Nothing nearby makes this note risky, but it can have a reminder."]
  }

  risks.map(risk => {
    reason = why_risky(parsed, at, risk)
    number = jumped_from(parsed, at, risk) else return reason
    "{reason} The risk comes only through the jump from {numbered_bar(number).lower_ascii()}."
  })
}

fn why_needed(parsed: Parsed, at: Size) -> Text {
  notes = parsed.part.notes
  pitch = notes[at].pitch
  sign = pitch.accidental.word
  match in_force(notes, at, pitch.step, false) {
    none =>
      "A sign that's tied into a bar counts only for the tied note, so this {sign} has to stay."
    some(accidental) if accidental == pitch.accidental =>
      "Some players carry a sign over a repeat sign in mid-bar, so this {sign} has to stay."
    some(misread) if is_held(notes, at) =>
      "This note is struck after the jump back. Without its {sign} it would then be "
        + "{misread_name(parsed, at, misread)}, so the sign has to stay."
    some(misread) => "Without its {sign} this note would be {misread_name(parsed, at, misread)}, so the sign has to stay."
  }
}

fn why_risky(parsed: Parsed, at: Size, risk: Risk) -> Text {
  (name, misread) = (note_name(parsed, at), misread_name(parsed, at, risk.misread))
  source = risk.source else at
  match risk.kind {
    :tie => "The tie carries {name} over the bar line. A player who starts here sees {misread}."
    :lapsed =>
      "{bar_name(parsed, source)} had {misread}. That ended at the bar line, so this is {name}."
    :octave => "After {note_name(parsed, source)} in another octave, this {name} could be taken for {misread}."
    :key_change => "{key_change_name(parsed, at, risk)} turned {misread} into {name}."
  }
}

fn key_change_name(parsed: Parsed, at: Size, risk: Risk) -> Text {
  old_key = causes.origin(parsed.part, parsed.music, at, risk)
  (from, to) = (parsed.music.route[old_key].bar, parsed.music.route[old_key + 1].bar)
  key = parsed.naming.key_name(parsed.part.bars[to].key)
  if to <= from {
    "Going back to {key}"
  } else {
    "The change to {key} in bar {parsed.part.bar_number(to)}"
  }
}

// The number of the bar that's jumped from, if the risk comes only that way.
fn jumped_from(parsed: Parsed, at: Size, risk: Risk) -> Int? {
  visit = try causes.jump(parsed.part, parsed.music, at, risk)
  parsed.part.bar_number(parsed.music.route[visit].bar)
}

// Such as "bar 6", or "bars 6, 10 and 18".
pub fn bar_list(parsed: Parsed, notes: [Size]) -> Text {
  var numbers = List<Text>()
  for number in Set.of(notes.map(at => parsed.part.bar_number(parsed.part.notes[at].bar))) {
    numbers.push("{number}")
  }

  last = numbers.last() else return "no bars"
  if numbers.size == 1 { return "bar {last}" }
  "bars {numbers[..numbers.size - 1].join(", ")} and {last}"
}
