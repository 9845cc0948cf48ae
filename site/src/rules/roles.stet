// The three ways in which the music round two notes can be alike: the same passage, the same
// surroundings and the same approach. Each way gives a note some roles, and the music is alike if
// two notes have one in common.
import ./note { Note }
import ./part { Entry, Part }
import ./route { Visit }

// Fewer notes than this would match too much.
const least_notes_in_run = 3
const most_bars_in_run = 3

// A note's place among the notes of a stretch of music, which begins at a bar line.
pub data Role { shape: Shape, place: Size }

// A note has the roles of all its playings.
pub fn of_notes(part: Part, notes: [Note], visits: [Visit]) -> List<List<Role>> {
  claim result.size == notes.size

  bars = written_out(part, visits)
  var roles = List.filled_by(notes.size, _ => List<Role>()), shapes = Shapes {}
  for first in 0..bars.size {
    var run = Run { opens_part: first == 0 }
    for last in first..min(first + most_bars_in_run, bars.size) {
      run.add_bar(bars[last], notes, edit shapes)
      add_short_passage(edit roles, run)
      add_surroundings(edit roles, run)
      add_approaches(edit roles, run)
    }
  }

  roles
}

// A note's passage is its own bar, with as many of the two before as it takes to have enough notes.
// If it does get enough, it's one of the note's surroundings. So only one that's still too short,
// and can't begin any earlier, needs a role of its own.
fn add_short_passage(edit roles: List<List<Role>>, run: Run) {
  can_begin_earlier = run.bar_count < most_bars_in_run and not run.opens_part
  if run.notes.size >= least_notes_in_run or can_begin_earlier { return }
  for place in run.last_bar_start..run.notes.size {
    roles[run.notes[place]].push(Role { shape: run.shape, place })
  }
}

// A run with enough notes surrounds each of them, whichever of its bars that's in.
fn add_surroundings(edit roles: List<List<Role>>, run: Run) {
  if run.notes.size < least_notes_in_run { return }
  for place, at in run.notes { roles[at].push(Role { shape: run.shape, place }) }
}

// An approach begins in an earlier bar, and has enough notes by the time that it reaches this one.
fn add_approaches(edit roles: List<List<Role>>, run: Run) {
  if run.bar_count == 1 { return }
  for place in run.last_bar_start..run.notes.size {
    if place + 1 < least_notes_in_run { continue }
    roles[run.notes[place]].push(Role { shape: run.approach_shapes[place], place })
  }
}

// The entries of each bar in playing order, with a split bar as one.
fn written_out(part: Part, visits: [Visit]) -> List<List<Entry>> {
  var bars = List<List<Entry>>()
  for visit in visits {
    if visit.played_bar == bars.size { bars.push([]) }
    bars[visit.played_bar].extend(part.bars[visit.bar].entries)
  }

  bars
}

// Some whole bars that are played in a row.
type Run {
  opens_part: Bool,
  bar_count: Int = 0,
  shape: Shape = empty_shape,
  // Indexes into the part's notes, and how many of them come before the run's last bar.
  notes: List<Size> = [],
  last_bar_start: Size = 0,
  // For each note, the run's shape up to it, stopping short of its length.
  approach_shapes: List<Shape> = [],
}

fn Run.add_bar(edit self, entries: [Entry], all: [Note], edit shapes: Shapes) {
  @bar_count += 1
  @last_bar_start = @notes.size
  @shape = shapes.after(@shape, :bar_line)
  for entry in entries {
    if entry.note is some(at) {
      @shape = shapes.after(@shape, interval(all, @notes.last() else at, at))
      @notes.push(at)
      @approach_shapes.push(@shape)
    }

    @shape = shapes.after(@shape, :length(entry.length.ticks()))
  }
}

// What stays the same when music is transposed. A note is an interval and then a length, and a rest
// is just a length.
type Feature = bar_line | interval(steps: Int, semitones: Int) | length(ticks: Int)

fn interval(notes: [Note], from: Size, to: Size) -> Feature {
  (start, end) = (notes[from].pitch, notes[to].pitch)
  :interval(end.step - start.step, end.midi_number() - start.midi_number())
}

// Each series of features gets a number, so that long stretches are as quick to compare as short.
type Shape = Int
type Shapes { numbers: Map<(Shape, Feature), Shape> = Map() }

const empty_shape: Shape = 0

fn Shapes.after(edit self, shape: Shape, next: Feature) -> Shape {
  unused = @numbers.size + 1
  @numbers.get_or_insert((shape, next), unused)
}
