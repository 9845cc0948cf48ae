import ../text/parse { parse }

// Lists each risk by the index of its note.
fn found(source: Str) -> List<(Int, RiskKind)> {
  music = parse(source).music
  var risks = List<(Int, RiskKind)>()
  for at in 0..music.notes.size {
    for risk in risks_at(music, at) { risks.push((at, risk.kind)) }
  }

  risks
}

test "a lapsed sign puts just the first note on its line in the next bar at risk" {
  expect found("fis g | f f | f") == [(2, :lapsed)]
  expect found("key: G-Dur\nf | fis") == [(1, :lapsed)]
  expect found(each("fis f | f", "fis | g | f", "fis | r | f", "fis | fis", "")).is_empty()
}

test "a tie is a risk if it takes a foreign note over the bar line" {
  expect found("fis~ | fis~ | fis | f") == [(1, :tie), (2, :tie), (3, :lapsed)]
  expect found("key: G-Dur\nfis~ |\nkey: C-Dur\nfis") == [(1, :tie)]
  expect found(each("fis~ fis", "f~ | f", "key: G-Dur\nfis~ | fis")).is_empty()
}

test "octaves clash within a bar and into the next" {
  expect found("fis f' f' fis") == [(1, :octave), (3, :octave)]
  expect found("fis | f' f") == [(1, :octave), (2, :lapsed)]
  expect found(each("fis fis'", "f f'", "fis | g | f'")).is_empty()
}

test "a key change puts the first note of each changed letter at risk, however late it comes" {
  expect found("key: D-Dur\nd |\nkey: F-Dur\ng | g | f c b f c' b")
    == [(3, :key_change), (4, :key_change), (5, :key_change)]
  expect found("key: G-Dur\ng |\nkey: C-Dur\ng |\nkey: F-Dur\nf") == [(2, :key_change)]
  expect found("key: G-Dur\nf~ |\nkey: C-Dur\nf f") == [(2, :key_change)]
  expect found("key: G-Dur\ng |\nkey: e-Moll\nfis").is_empty()
}

test "a key counts even if the player only rests in it" {
  expect found("key: G-Dur\nr1 | r |\nkey: C-Dur\nf") == [(0, :key_change)]
  expect found("f |\nkey: G-Dur\nr |\nkey: C-Dur\nf f") == [(1, :key_change)]
}

const keys: List<Text> = ["C-Dur", "G-Dur", "D-Dur", "Ces-Dur"]
const bars: List<Text> = ["r", "r r", "g", "f", "r fis'", "fis f", "c f' r", "ces cis'"]
type KeyIndex = Int where 0 <= it < 4
type BarIndex = Int where 0 <= it < 8

// The proof begins with the notes, so this reads the keys from the bars, as a player does.
test "each key on the page counts, whatever is played in it" (tune: [(KeyIndex, BarIndex); 8]) {
  part = parse(tune.map(((key, bar)) => "key: {keys[key]}\n{bars[bar]} |").join("\n")).part
  music = Music(part)

  // For each letter, what it was before its last change, until it's played in its new form.
  var former: List<Accidental?> = List.filled(7, none)
  for index, bar in part.bars {
    for letter in 0..7 {
      was = in_signature(part.bars[max(index - 1, 0)].key.signature, letter)
      if was != in_signature(bar.key.signature, letter) { former[letter] = was }
    }

    for at in bar.entries.filter_map(entry => entry.note) {
      note = part.notes[at]
      due = if note.pitch.accidental == note.in_key() {
        former[note.pitch.letter()].take()
      } else {
        none
      }

      risk = risks_at(music, at).first_where(risk => risk.kind == :key_change)
      expect risk?.misread == (if needs_sign(part.notes, at) { none } else { due })
    }
  }
}

test "a note can have several risks, each with its source and its likely mistake" {
  music = parse("key: G-Dur\nfes fisis' |\nkey: C-Dur\nf").music
  expect risks_at(music, 2) == [
    Risk { kind: :lapsed, source: 0, misread: :flat },
    Risk { kind: :octave, source: 1, misread: :double_sharp },
    Risk { kind: :key_change, source: none, misread: :sharp },
  ]
}

// Lists each risk as its note, its kind and its source.
fn caused(source: Str) -> Text {
  music = parse("time: 2/4\n{source}").music
  var risks = List<Text>()
  for at in 0..music.notes.size {
    for risk in risks_at(music, at) {
      risks.push("{at} {risk.kind.name}{risk.source.map(cause => " {cause}") else ""}")
    }
  }

  risks.join(", ")
}

test "a note has the risks of both passes, each once" {
  expect caused("f2 | g | fis :| g") == "0 lapsed 2"
  expect caused("f4 fis :|") == "0 lapsed 1"
  expect caused("fis2 |: f | g | fis :|") == "1 lapsed 0, 1 lapsed 3"
  expect caused("|: fis2 | f | g :|") == "1 lapsed 0"
}

test "a second ending follows the bar before the first" {
  expect caused("cis2 | [1 c4 gis :| [2 c g") == "1 lapsed 0, 3 lapsed 0"
  expect caused("fis2~ | [1 fis :| [2 fis") == "1 tie 0, 2 tie 0"
  expect caused("fis2~ | [1 fis :| [2 f") == "1 tie 0, 2 lapsed 0"
  expect caused("key: G-Dur\nfis'4 f~ | [1 f2 :|\nkey: C-Dur\n[2 r4 f")
    == "0 octave 2, 2 tie 1, 3 key_change"
}

test "a split bar is one bar, and a sign that the paper doesn't need is still a risk in it" {
  expect caused("|: g4 | f2 | fis4 :|") == "1 lapsed 2"
  expect caused("|: f4 | g2 | fis4 :|") == "0 lapsed 2"
  expect caused("g2 | fis4 :| g | f2") == "3 lapsed 1"
  expect caused("fis2 | g4 :| f") == "2 lapsed 0"
}

test "going back can be a key change, even from a bar of rests" {
  expect caused("key: G-Dur\n|: g2 | g | fis |\nkey: C-Dur\nr :|") == "2 key_change"
}

test "a note that's tied into a section has the risks of a struck note, the second time" {
  expect caused("g2~ |: g | gis :|") == "1 lapsed 2"
  expect caused("g2~ |: g | gis' :|") == "1 octave 2"
  expect caused("key: G-Dur\nf2~ |\nkey: C-Dur\n|: f | g :|") == "1 key_change"
  expect caused("key: G-Dur\nf2~ |\nkey: C-Dur\n|: f | f :|") == "2 key_change"
  expect caused(each("g2~ |: g | a :|", "fis2~ |: fis | g :|")).is_empty()
}
