import ../dances { dance }
import ./parse { parse }

fn last_reason(source: Str) -> Text {
  parsed = parse(source)
  reasons(parsed, parsed.part.notes.size - 1).join(" ")
}

test "each risk names the right notes" {
  expect last_reason("c | fis' | f'")
    == "Bar 2 had fis′. That ended at the bar line, so this is f′."
  expect last_reason("b~ | b")
    == "The tie carries b over the bar line. A player who starts here sees h."
  expect last_reason("es e'") == "After es in another octave, this e′ could be taken for es′."
  expect last_reason("c |\nkey: G-Dur\nd |\nkey: D-Dur\nfis")
    == "The change to G-Dur in bar 2 turned f into fis."
}

test "a key change is told from the key just before it, even one that had only rests" {
  expect last_reason("key: Fis-Dur\nh |\nkey: B-Dur\nr |\nkey: C-Dur\ne")
    == "The change to C-Dur in bar 3 turned es into e."
}

test "a needed sign says what the note would be without it" {
  expect last_reason("fis f")
    == "Without its natural this note would be fis, so the sign has to stay."
  expect last_reason("fis~ | fis fis").ends_with("so this sharp has to stay.")
  expect last_reason("time: 2/4\nfis :| f")
    == "Some players carry a sign over a repeat sign in mid-bar, so this natural has to stay."
  expect last_reason("fis~ |: fis :|")
    == "This note is struck after the jump back. Without its sharp it would then be f, so the sign has to stay."
}

test "beats count rests, and an upbeat's are counted from the end" {
  parsed = parse("time: 6/8\nc8 | r4 d16 e")
  expect [0, 1, 2].map(at => place(parsed, at))
    == ["The upbeat, beat 6", "Bar 1, beat 3", "Bar 1, beat 3"]
}

fn places(music: Str) -> List<Text> {
  parsed = parse("time: 3/4\n{music}")
  List.filled_by(parsed.part.notes.size, at => place(parsed, at))
}

test "halves that are neighbors share a number, and the beats count on" {
  expect places("|: g4 | c2. | g2 :|: c8 d | h2. | g2 :|")[2..]
    == ["Bar 2, beat 1", "Bar 2, beat 3", "Bar 2, beat 3", "Bar 3, beat 1", "Bar 4, beat 1"]
  expect places("c4 |: d2 | e2. | f4 :|")
    == ["Bar 1, beat 1", "Bar 1, beat 2", "Bar 2, beat 1", "Bar 3, beat 1"]
  expect bar_list(parse("time: 2/4\nc2 | d4 :| e4 | f2"), [1, 2, 3]) == "bars 2 and 3"
}

test "endings and other halves are numbered in printed order" {
  expect places("c2. |: g4 | c2. | [1 g2 :| [2 g4")
    == [1, 2, 3, 4, 5].map(bar => "Bar {bar}, beat 1")
}

fn explained(source: Str, at: Size) -> List<Text> {
  parsed = parse(source)
  sentences = reasons(parsed, at)
  List.filled_by(sentences.size, index => "{topics(parsed, at)[index]}. {sentences[index]}")
}

test "a risk that comes only through a jump says so, and the note's other risks don't" {
  expect explained("fis |: f | g | fes :|", 1) == [
    "Lapsed sign. Bar 1 had fis. That ended at the bar line, so this is f.",
    "Lapsed sign after a jump. Bar 4 had fes. That ended at the bar line, so this is f. "
      + "The risk comes only through the jump from bar 4.",
  ]
  expect explained("|: fis | f :|", 1)
    == ["Lapsed sign. Bar 1 had fis. That ended at the bar line, so this is f."]
  expect explained("c | fis~ | [1 fis :| [2 fis", 3)[0].ends_with("the jump from bar 2.")
}

test "a key change names the jump that makes it, or that brings the player to the note" {
  expect explained("key: G-Dur\ng | g | fis |\nkey: C-Dur\nr :|", 2) == [
    "Key change after a jump. Going back to G-Dur turned f into fis. "
      + "The risk comes only through the jump from bar 4.",
  ]
  expect explained("f |\nkey: G-Dur\ng |\nkey: C-Dur\ng | g :|", 0) == [
    "Key change after a jump. The change to C-Dur in bar 3 turned fis into f. "
      + "The risk comes only through the jump from bar 4.",
  ]
}

test "a note that's tied into a section names the jump back to it, and no earlier one" {
  expect explained("key: G-Dur\nf~ |\nkey: C-Dur\nf~ | [1 f :| [2 f~ |: f | g :|", 4) == [
    "Key change after a jump. The change to C-Dur in bar 2 turned fis into f. "
      + "The risk comes only through the jump from bar 6.",
  ]
}

test "a key change that's there without the jump doesn't blame it" {
  source = each("c |\nkey: G-Dur\n|: g | a :| fis", "c | [1 d :|\nkey: G-Dur\n[2 g | fis")
  expect topics(parse(source), 3) == ["Key change"]
}

test "in a dance, a cause that's printed later or before a skipped ending is told as a jump" (
  seed: u32,
) {
  piece = dance(seed)
  parsed = Parsed { part: piece.part, music: piece.music }
  for at, note in piece.part.notes {
    for index, risk in risks_at(piece.music, at) {
      says_jump = reasons(parsed, at)[index].contains("jump")
      expect topics(parsed, at)[index].contains("jump") == says_jump
      source = risk.source else continue
      between = piece.part.bars[min(piece.part.notes[source].bar + 1, note.bar)..note.bar]
      if source > at or between.any(bar => bar.ending == :first and bar.ends_repeat) {
        expect says_jump
      }

      if source < at and piece.part.notes[source].bar >= note.bar - 1 { expect not says_jump }
    }
  }
}
