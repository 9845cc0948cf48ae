// Transposing notes where they stand, and what that does to their verdicts.
import test_tabs { css }
import ../rules/pitch { Accidental, Pitch }
import ../rules/review { Decision, Review }
import ../rules/signs { Verdict }
import ../samples
import ../text/names { Naming }
import ../text/parse { parse }
import ./helpers {
  field, heading, in_three_four, open_reviewed, queue, sign_at, statuses, stored_work,
}

with test_tabs

test "a passage that's put up a tone has each spot reopened with its own verdict" {
  tab = in_three_four("e'4 fis' g' | f'4 gis' a' | g'2. |")
  for step in ["Add reminder", "Bracket it", "Notes"] { tab.click(step) }
  tab.type(field, "time: 3/4\nkey: D-Dur\nfis'4 gis' a' | g'4 ais' h' | a'2. |")
  expect tab.texts(css(".impact")) == ["This edit keeps 0 verdicts and reopens 2, in bars 2 and 3."]
  tab.click("Apply and review")
  expect statuses(tab) == ["reopened", "reopened"] and heading(tab) == "Bar 2, beat 1: g′"
  expect tab.has_text(css(".reasons"), "The reminder was added")
  tab.press("j")
  expect heading(tab) == "Bar 3, beat 1: a′"
  expect tab.has_text(css(".reasons"), "The reminder was bracketed")
}

test "lowering a theme and its parallel an octave up doesn't move a bracket to the parallel" {
  theme = "g'4 a' cis'' | c''4 h' a' |"
  tab = in_three_four("{theme}\ng''4 a'' cis''' | c'''4 h'' a'' |")
  for step in ["Bracket it", "Only here", "Notes"] { tab.click(step) }
  tab.type(field, "time: 3/4\ng4 a cis' | c'4 h a |\n{theme}")
  expect tab.texts(css(".impact")) == ["This edit keeps 0 verdicts and reopens 1, in bar 2."]
  tab.click("Apply and review")
  expect queue(tab) == ["Bar 2, beat 1: Lapsed sign", "Bar 4, beat 1: Lapsed sign"]
  expect statuses(tab) == ["reopened", "open"] and sign_at(tab, ".overview", 9) == ""
}

// Moves every note of these lines by one interval.
fn transposed(lines: [Str], steps: Int, semitones: Int) -> Text {
  lines
    .map(line => line.words().list().map(word => transposed_word(word, steps, semitones)).join(" "))
    .join("\n")
}

fn transposed_word(word: Str, steps: Int, semitones: Int) -> Text {
  size = word.bytes.find_where(byte => byte.is_digit() or byte == '~') else word.size
  pitch = Naming.german.read_pitch(word[..size]) else return word
  moved = Accidental.all
    .map(accidental => Pitch { step: pitch.step + steps, accidental })
    .first_where(one => one.midi_number() == pitch.midi_number() + semitones)
  Naming.german.typed(moved else panic("it can't be spelled")) + word[size..]
}

// Decides all of the Ländler's spots, applies `text`, and expects them to be the whole queue, each
// with its own verdict. Returns the ones that were reopened, such as "17 h".
fn reopened_in_laendler(text: Str, counts: Str) -> List<Text> {
  var review = Review(parse(samples.laendler).music)
  spots = review.queue()
  for index, at in spots { review.decide(at, :settled(Verdict.all[index % 3])) }
  tab = open_reviewed(samples.laendler, review.decisions)
  tab.click("Notes")
  tab.type(field, text)
  expect tab.has_text(css(".impact"), counts) and not tab.has_text(css(".impact"), "drops")
  tab.click("Apply and review")
  expect spots.size == 15 and statuses(tab).size == 15

  decisions = stored_work(tab).decisions
  part = parse(text).part
  var reopened = List<Text>()
  for at in spots {
    if decisions[at] == review.decisions[at] { continue }
    expect decisions[at] is :reopened(verdict) and review.decisions[at] == :settled(verdict)
    note = part.notes[at]
    reopened.push("{part.bar_number(note.bar)} {Naming.german.typed(note.pitch)}")
  }

  reopened
}

test "lowering the sample's last three lines reopens their six spots, and keeps the rest" {
  set_time_limit(120s)
  lines = samples.laendler.lines()
  lowered = lines[..lines.size - 3].join("\n") + "\n" + transposed(lines[lines.size - 3..], -7, -12)
  expect reopened_in_laendler(lowered, "keeps 9 verdicts and reopens 6,")
    == ["17 h", "18 c'", "18 fis", "19 e'", "20 dis'", "21 g'"]
}

test "putting the whole sample up a tone reopens every spot where it stands" {
  set_time_limit(120s)
  raised =
    transposed(samples.laendler.lines(), 1, 2).replace("G-Dur", "A-Dur").replace("g-Moll", "a-Moll")
  expect reopened_in_laendler(raised, "keeps 0 verdicts and reopens 15,").size == 15
}
