// One player's music, bar by bar.
import ./note { Note }
import ./pitch { Tonality }
import ./rhythm { Length, Meter }

// `middle` is the step of the staff's middle line.
pub table Clef | middle: Int {
  treble       | 34
  alto         | 28
  tenor        | 26
  bass         | 22
}

// `note` is an index into the part's notes, or none for a rest.
pub data Entry { length: Length, note: Size? }

pub type Ending = first | second

pub data Bar {
  clef: Clef = :treble,
  key: Tonality = Tonality {},
  meter: Meter? = none,
  entries: List<Entry> = [],
  // The line of text where the bar begins.
  line: Size = 0,
  // A first section can do without its opening sign.
  starts_repeat: Bool = false,
  ends_repeat: Bool = false,
  // The bracket that the bar stands under.
  ending: Ending? = none,
  // Whether it makes a split bar with the one before it on paper.
  is_second_half: Bool = false,
  // How many such bars there are, up to and including this one.
  second_halves: Size = 0,
}

pub fn Bar.ticks(self) -> Int { @entries.sum(entry => entry.length.ticks()) }

pub fn Bar.is_short(self) -> Bool { @meter is some(meter) and @ticks() < meter.ticks() }

pub data Part { title: Text = "Untitled part", notes: List<Note> = [], bars: List<Bar> = [] }

// An upbeat isn't counted, so it's bar 0.
pub fn Part.bar_number(self, bar: Int) -> Int {
  has_upbeat = @bars.size > 1 and @bars[0].is_short() and not @bars[1].is_second_half
  bar - @bars[bar].second_halves + (if has_upbeat { 0 } else { 1 })
}

// How far into its bar the first entry comes, which is 0 except in an upbeat or a second half.
pub fn Part.first_tick(self, bar: Int) -> Int {
  if (@bar_number(bar) == 0 or @bars[bar].is_second_half) and @bars[bar].meter is some(meter) {
    meter.ticks() - @bars[bar].ticks()
  } else {
    0
  }
}
