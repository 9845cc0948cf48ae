// Lengths of notes and of bars, counted in ticks.

// This is the least number that gives every length a whole number of ticks.
pub const whole_note_ticks = 384

pub table Value | number: Int | flags: Int {
  whole         | 1           | 0
  half          | 2           | 0
  quarter       | 4           | 0
  eighth        | 8           | 1
  sixteenth     | 16          | 2
  thirty_second | 32          | 3
}

pub type Dots = Int where 0 <= it <= 2

pub data Length { value: Value = :quarter, dots: Dots = 0, is_triplet: Bool = false }

pub fn Length.ticks(self) -> Int {
  dotted = whole_note_ticks / @value.number * [4, 6, 7][@dots] / 4
  if @is_triplet { dotted * 2 / 3 } else { dotted }
}

expect Length { value: :half, dots: 1 }.ticks() == 3 * Length {}.ticks()
expect 3 * Length { value: :eighth, is_triplet: true }.ticks() == Length {}.ticks()
expect Length { value: :thirty_second, dots: 2, is_triplet: true }.ticks() == 14

pub type Beats = Int where 1 <= it <= 32

pub data Meter { beats: Beats, unit: Value }

pub fn Meter.ticks(self) -> Int { @beats * whole_note_ticks / @unit.number }

pub fn Meter.label(self) -> Text { "{@beats}/{@unit.number}" }

expect Meter { beats: 6, unit: :eighth }.ticks() == Length { value: :half, dots: 1 }.ticks()
