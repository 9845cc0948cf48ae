// Reads the download back by MusicXML's own vocabulary, using none of the writer's tables.
import ../composer { Measure, Symbol, compose, compose_dance, is_close }
import ../rules/part { Ending }
import ../rules/pitch { Tonality }
import ../rules/review { Review }
import ../rules/rhythm { Length, Meter }
import ./parse { parse }

test "every note, sign, tie, triplet, clef, key and time reads back" (seed: u32) {
  piece = compose(seed)
  expect read_measures(document(write(piece.part, piece.printed))) == piece.measures
}

test "so does every repeat sign, ending, split bar and half tie" (seed: u32) {
  piece = compose_dance(seed)
  expect read_measures(document(write(piece.part, piece.printed))) == piece.measures
}

fn document_of(source: Str) -> Element {
  parsed = parse(source)
  document(write(parsed.part, Review(parsed.music).printed()))
}

test "bars are numbered from 1, after any upbeat" {
  expect document_of("time: 2/4\nc | d e | f").child("part").children.map(bar => bar.attributes)
    == [`number="0" implicit="yes"`, `number="1"`, `number="2"`]
  expect document_of("time: 2/4\nd e | f").child("part").children.map(bar => bar.attributes)
    == [`number="1"`, `number="2"`]
}

test "a title can't break the file" (title: Text) {
  expect document_of("title: {title}\nc").child("work").child("work-title").children.is_empty()
}

test "a control character that's pasted into the title becomes a space" {
  expect document_of("title: Trio\u{b}Viola\nc").child("work").text_of("work-title") == "Trio Viola"
}

fn read_measures(score: Element) -> List<Measure> {
  var measures = List<Measure>(), measure = Measure {}, divisions = 0, is_held = false
  var last_number = ""
  for bar in score.child("part").all("measure") {
    measure = Measure { ..measure, symbols: [], starts_repeat: false, ends_repeat: false }
    number = bar.attributes.cut(' ').0
    measure.is_second_half = number == last_number
    last_number = number
    expect bar.attributes.ends_with(`implicit="yes"`)
      == (measure.is_second_half or number == `number="0"`)
    var ending_stops = false
    for element in bar.children {
      if element.name == "barline" {
        ending_stops = read_bar_line(element, edit measure)
        continue
      }

      if element.name == "attributes" {
        expect measure.symbols.is_empty()
        if element.has("divisions") { divisions = element.number_of("divisions") }
        read_attributes(element, edit measure)
        continue
      }

      symbol = read_note(element, is_held, measure.ending == :second and measure.symbols.is_empty())
      expect is_close(F64(element.number_of("duration")), symbol.wholes() * F64(4 * divisions))
      is_held = symbol.starts_tie
      measure.symbols.push(symbol)
    }

    measures.push(measure)
    if ending_stops { measure.ending = none }
  }

  expect measure.ending is none
  measures
}

// Returns whether an ending stops here.
fn read_bar_line(element: Element, edit measure: Measure) -> Bool {
  expect element.is_in_order(["bar-style", "ending", "repeat"])
  is_left = position(element.attributes, [`location="right"`, `location="left"`]) == 1
  expect is_left == measure.symbols.is_empty()
  for repeat in element.all("repeat") {
    (direction, style) = if is_left {
      ("forward", "heavy-light")
    } else {
      ("backward", "light-heavy")
    }

    expect repeat.attributes == "direction=\"{direction}\""
      and element.text_of("bar-style") == style
    if is_left { measure.starts_repeat = true } else { measure.ends_repeat = true }
  }

  [ending] = element.all("ending") else return false
  if is_left {
    number = position(ending.attributes, [`number="1" type="start"`, `number="2" type="start"`])
    expect measure.ending is none and ending.text == ["1.", "2."][number]
    measure.ending = Ending.all[number]
    return false
  }

  number = position(ending.attributes, [`number="1" type="stop"`, `number="2" type="discontinue"`])
  expect measure.ending == Ending.all[number]
  true
}

fn read_attributes(element: Element, edit measure: Measure) {
  expect element.is_in_order(["divisions", "key", "time", "clef"])
  for key in element.all("key") {
    is_minor = position(key.text_of("mode"), ["major", "minor"]) == 1
    measure.key = Tonality { signature: key.number_of("fifths"), is_minor }
  }

  for time in element.all("time") {
    unit = Value.all[position(time.text_of("beat-type"), ["1", "2", "4", "8", "16", "32"])]
    measure.meter = Meter { beats: time.number_of("beats"), unit }
  }

  // The signs stand for F3, C4 and G4, and the lines count up from the bottom.
  for clef in element.all("clef") {
    step = [24, 28, 32][position(clef.text_of("sign"), ["F", "C", "G"])]
    middle = step + 2 * (3 - clef.number_of("line"))
    measure.clef = Clef.all.first_where(one => one.middle == middle) else panic("an unknown clef")
  }
}

const note_order: List<Text> = [
  "pitch", "rest", "duration", "tie", "type", "dot", "accidental", "time-modification", "notations",
]

const sign_names: List<Text> = ["flat-flat", "flat", "natural", "sharp", "double-sharp"]
const value_names: List<Text> = ["whole", "half", "quarter", "eighth", "16th", "32nd"]

fn read_note(note: Element, is_held: Bool, opens_second_ending: Bool) -> Symbol {
  expect note.name == "note" and note.is_in_order(note_order)
  expect note.has("pitch") != note.has("rest")
  value = Value.all[position(note.text_of("type"), value_names)]
  var symbol = Symbol { pitch: none, length: Length { value, dots: note.all("dot").size } }
  for pitch in note.all("pitch") {
    letter = position(pitch.text_of("step"), ["C", "D", "E", "F", "G", "A", "B"])
    accidental = Accidental.all[2 + pitch.number_of("alter")]
    symbol.pitch = Pitch { step: 7 * pitch.number_of("octave") + letter, accidental }
  }

  for sign in note.all("accidental") {
    symbol.sign = Accidental.all[position(sign.text, sign_names)]
    symbol.is_bracketed = position(sign.attributes, ["", `parentheses="yes"`]) == 1
  }

  for ratio in note.all("time-modification") {
    expect ratio.number_of("actual-notes") == 3 and ratio.number_of("normal-notes") == 2
    symbol.length.is_triplet = true
  }

  ends = note.all("notations").flat_map(one => one.all("tuplet")).map(end => end.attributes)
  (symbol.starts_triplet, symbol.ends_triplet) = (ends.has(`type="start"`), ends.has(`type="stop"`))
  expect ends.size < 2 or ends == [`type="start"`, `type="stop"`]

  // One element makes a tie sound, and another draws it.
  ties = note.all("tie").map(tie => tie.attributes)
  expect ties == note.all("notations").flat_map(one => one.all("tied")).map(tie => tie.attributes)
  symbol.has_half_tie = opens_second_ending and ties.has(`type="stop"`)
  expect ties.has(`type="stop"`) == (is_held or symbol.has_half_tie)
  symbol.starts_tie = ties.has(`type="start"`)
  symbol
}

fn position(word: Str, known: [Text]) -> Int {
  known.find(word) else panic("MusicXML has no such word here")
}

type Element { name: Text, attributes: Text = "", text: Text = "", children: List<Element> = [] }

// Reads as much of XML as the download uses, and expects it to be well formed.
fn document(xml: Str) -> Element {
  expect not xml.contains("\u{fffe}") and not xml.contains("\u{ffff}")
  expect xml.bytes.all(byte => byte >= ' ' or byte is '\t' | '\n' | '\r')
  expect not xml.replace("&amp;", "").replace("&lt;", "").replace("&gt;", "").has('&')
  body = xml.strip_prefix("<?xml version=\"1.0\" encoding=\"UTF-8\"?>\n<") else panic("not XML")
  var open: List<Element> = [Element { name: "" }]
  for piece in body.split('<') {
    (tag, some(text)) = piece.cut('>') else panic("a tag doesn't end")
    if tag.strip_prefix("/") is some(name) {
      expect open.last()?.name == name
    } else {
      (name, attributes) = (tag.strip_suffix("/") else tag).cut(' ')
      open.push(Element { name, attributes: attributes else "", text })
    }

    if tag.starts_with("/") or tag.ends_with("/") {
      closed = open.pop() else panic("nothing is open")
      open[open.size - 1].children.push(closed)
    }
  }

  expect open.size == 1
  open[0].child("score-partwise")
}

fn Element.all(self, name: Str) -> List<Element> { @children.filter(child => child.name == name) }

fn Element.has(self, name: Str) -> Bool { @children.any(child => child.name == name) }

fn Element.child(self, name: Str) -> Element {
  [only] = @all(name) else panic("an element is missing or repeated")
  only
}

fn Element.text_of(self, name: Str) -> Text { @child(name).text }

fn Element.number_of(self, name: Str) -> Int { @text_of(name).to_int() else panic("not a number") }

fn Element.is_in_order(self, names: [Text]) -> Bool {
  places = @children.map(child => position(child.name, names))
  places == places.sorted()
}
