// Reads the lines that choose the names, the clef, the key and the time.
import ../rules/part { Clef }
import ../rules/pitch { Tonality }
import ../rules/rhythm { Beats, Meter }
import ./entries { read_value }
import ./lines { Setting }
import ./names { Naming }
import ./problem { error }

// Each holds until it's changed.
pub data Settings {
  naming: Naming = :german,
  clef: Clef = :treble,
  key: Tonality = Tonality {},
  meter: Meter? = none,
}

// Fails with a Problem, and changes nothing, if the setting is wrong or comes in the wrong place.
pub fn Settings.change(edit self, setting: Setting, is_in_bar: Bool, has_notes: Bool) {
  Setting { name, value, span } = setting
  match name.lower_ascii() {
    "key" | "time" | "clef" if is_in_bar =>
      fail error(span, "End the bar with | before you change the {name}.")
    "key" => @key =
      @naming.read_key(value) else fail error(span, "Write a key such as {key_examples(@naming)}.")
    "time" => @meter = read_meter(value) else fail error(span, "Write a time such as 3/4 or 6/8.")
    "clef" => @clef = Clef.from_name(value.lower_ascii())
      else fail error(span, "The clefs are treble, alto, tenor and bass.")
    "names" if has_notes or @key.signature != 0 =>
      fail error(span, "Choose the names before the key and the first note.")
    "names" => @naming = Naming.from_name(value.lower_ascii())
      else fail error(span, "The names can be german or english.")
    else => fail error(span, "The settings are title, names, clef, key and time.")
  }
}

table key_examples(naming: Naming) -> Str {
  :german  => "Es-Dur or fis-Moll, with at most seven signs"
  :english => "Eb major or F# minor, with at most seven signs"
}

fn read_meter(text: Str) -> Meter? {
  (beats, unit) = text.cut('/')
  Meter { beats: try Beats.of(try beats.trim().to_int()), unit: try read_value((try unit).trim()) }
}
