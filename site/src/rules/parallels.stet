// Finds the same spot in parallel passages.
import ./music { Music }
import ./note { Note, is_never_struck }
import ./part { Entry, Part }
import ./partition { Partition }
import ./pitch { Pitch }
import ./risks { risks_at }
import ./route { Visit }
import ./signs { needs_sign }

// Fewer notes than this would match too much.
const least_notes_in_passage = 3
const most_bars_in_passage = 3

// Each set is two or more notes that a chain of parallels connects. Notes are parallel if they
// are of one kind, and have a role in common.
pub fn sets(part: Part, music: Music) -> List<List<Size>> {
  // Each note of a set is offered just the rest of it, so it doesn't matter which comes first.
  claim every set in result {
    every one in set {
      every other: Size {
        parallels_of(result, one).has(other) == (set.has(other) and other != one)
      }
    }
  }

  // However long the chain, a set never mixes notes that call for different treatment.
  claim every set in result {
    every one in set {
      every other in set { may_share_verdict(music, one, other) }
    }
  }

  var partition = Partition(music.notes.size), first_with = Map<(Kind, Role), Size>()
  for at, roles in roles_of_notes(music.notes, written_out(part, music.route)) {
    invariant keeps_kinds_apart(music, partition, first_with)

    kind = kind_of(music, at) else continue
    for role in roles {
      partition.join(first_with.get_or_insert((kind, role), at), at)
    }
  }

  found = partition.shared_sets()
  proof sets_give_the_rest(partition, found)

  // The invariant is about two different notes, which every set has.
  prove every set in found {
    set[0] != set[1] and every one in set { kind_of(music, one) is not none }
  }

  found
}

// A note is in just one set, so the first that has it is its own.
proof fn sets_give_the_rest(partition: Partition, all: [List<Size>]) {
  require every set in all {
    every one in set {
      every other: Size { set.has(other) == partition.are_together(one, other) }
    }
  }

  claim every set in all {
    every one in set {
      every other: Size {
        parallels_of(all, one).has(other) == (set.has(other) and other != one)
      }
    }
  }
}

spec fn may_share_verdict(music: Music, one: Size, other: Size) -> Bool {
  notes = music.notes
  if one >= notes.size or other >= notes.size { return false }
  is_safe = risks_at(music, one).is_empty()
  not needs_sign(notes, one)
    and is_never_struck(notes, one) == is_never_struck(notes, other)
    and is_safe == risks_at(music, other).is_empty()
    and (not is_safe or notes[one].pitch == notes[other].pitch)
}

spec fn keeps_kinds_apart(
  music: Music,
  partition: Partition,
  first_with: Map<(Kind, Role), Size>,
) -> Bool {
  partition.size() == music.notes.size
    and every key, first in first_with {
      first < music.notes.size and kind_of(music, first) == key.0
    }
    and every one in 0..music.notes.size {
      every other in 0..music.notes.size {
        if one != other and partition.are_together(one, other) {
          kind_of(music, one) is not none and kind_of(music, one) == kind_of(music, other)
        }
      }
    }
}

// A risk can come back at another pitch, but a safe note is only matched at its own pitch.
data Kind { is_never_struck: Bool, safe_pitch: Pitch? }

// It's none for a note that needs its sign.
fn kind_of(music: Music, at: Size) -> Kind? {
  notes = music.notes
  if needs_sign(notes, at) { return none }
  safe_pitch: Pitch? = if risks_at(music, at).is_empty() { notes[at].pitch } else { none }
  Kind { is_never_struck: is_never_struck(notes, at), safe_pitch }
}

// A note's place among the notes of a stretch of music, which begins at a bar line.
data Role { shape: Shape, place: Size }

// The entries of each bar in playing order, with a split bar as one.
fn written_out(part: Part, visits: [Visit]) -> List<List<Entry>> {
  var bars = List<List<Entry>>()
  for visit in visits {
    if visit.played_bar == bars.size { bars.push([]) }
    bars[visit.played_bar].extend(part.bars[visit.bar].entries)
  }

  bars
}

// A note has the roles of all its playings.
fn roles_of_notes(all: [Note], bars: [List<Entry>]) -> List<List<Role>> {
  claim result.size == all.size

  var roles = List.filled_by(all.size, _ => List<Role>()), shapes = Shapes {}
  for first in 0..bars.size {
    var shape = empty_shape, notes = List<Size>()
    for last in first..min(first + most_bars_in_passage, bars.size) {
      shape = shapes.after(shape, :bar_line)
      in_earlier_bars = notes.size
      for entry in bars[last] {
        if entry.note is some(at) {
          shape = shapes.after(shape, interval(all, notes.last() else at, at))
          notes.push(at)

          // The note's approach stops short of its length.
          if last > first and notes.size >= least_notes_in_passage {
            roles[at].push(Role { shape, place: notes.size - 1 })
          }
        }

        shape = shapes.after(shape, :length(entry.length.ticks()))
      }

      // A run of whole bars surrounds each of its notes. With too few, it counts just for those in
      // its last bar, and only if it can't begin any earlier.
      is_longest = first == max(0, last + 1 - most_bars_in_passage)
      for place, at in notes {
        if notes.size >= least_notes_in_passage or (is_longest and place >= in_earlier_bars) {
          roles[at].push(Role { shape, place })
        }
      }
    }
  }

  roles
}

// What stays the same when music is transposed. A note is an interval and then a length, and a rest
// is just a length.
type Feature = bar_line | interval(steps: Int, semitones: Int) | length(ticks: Int)

fn interval(notes: [Note], from: Size, to: Size) -> Feature {
  (start, end) = (notes[from].pitch, notes[to].pitch)
  :interval(end.step - start.step, end.midi_number() - start.midi_number())
}

// Each series of features gets a number, so that long stretches are as quick to compare as short.
type Shape = Int
type Shapes { numbers: Map<(Shape, Feature), Shape> = Map() }

const empty_shape: Shape = 0

fn Shapes.after(edit self, shape: Shape, next: Feature) -> Shape {
  unused = @numbers.size + 1
  @numbers.get_or_insert((shape, next), unused)
}

pub fn parallels_of(all: [List<Size>], at: Size) -> List<Size> {
  set = all.first_where(members => members.has(at)) else return []
  set.filter(other => other != at)
}
