// Works out which note of an edited part was which before, so that decisions stay with their notes.
// It matches whole lines first, then bars, and then the notes that are left.
import ./pairing
import ./part { Part }
import ./pitch { Pitch }
import ./rhythm { Length }

type Level = lines | bars | notes

// A note or a rest.
type Item { line: Size, bar: Size, note: Size?, pitch: Pitch?, length: Length }

// For each note of `after`, its index in `before`, or none if it's new.
pub fn find(before: Part, after: Part) -> List<Size?> {
  var origins: List<Size?> = List.filled(after.notes.size, none)

  // Lines help to tell which of two like passages was added or removed. If no bars were, the lines
  // may only have been broken in other places.
  level: Level = if before.bars.size == after.bars.size { :bars } else { :lines }
  match_up(items(before), items(after), level, edit origins)
  origins
}

fn items(part: Part) -> List<Item> {
  var found = List<Item>()
  for index, bar in part.bars {
    for entry in bar.entries {
      pitch = entry.note.map(at => part.notes[at].pitch)
      found.push(Item { line: bar.line, bar: index, note: entry.note, pitch, length: entry.length })
    }
  }

  found
}

fn match_up(before: [Item], after: [Item], level: Level, edit origins: List<Size?>) {
  if level == :notes { return match_notes(before, after, edit origins) }
  finer: Level = if level == :lines { :bars } else { :notes }
  (old_cuts, new_cuts) = (cuts(before, level), cuts(after, level))
  (old_groups, new_groups) = (groups(before, old_cuts), groups(after, new_cuts))
  var old_done = 0, new_done = 0
  for (was, now) in pairing.pair_up(old_groups, new_groups) {
    if old_groups[was] != new_groups[now] { continue }
    (old_start, new_start) = (old_cuts[was], new_cuts[now])
    match_up(before[old_done..old_start], after[new_done..new_start], finer, edit origins)
    (old_done, new_done) = (old_cuts[was + 1], new_cuts[now + 1])
    match_notes(before[old_start..old_done], after[new_start..new_done], edit origins)
  }

  match_up(before[old_done..], after[new_done..], finer, edit origins)
}

fn match_notes(before: [Item], after: [Item], edit origins: List<Size?>) {
  pairs = pairing.pair_up(before.map(item => item.pitch), after.map(item => item.pitch))
  for (was, now) in pairs {
    if after[now].note is some(at) { origins[at] = before[was].note }
  }
}

// Where each line or bar starts, and then where the last one ends.
fn cuts(all: [Item], level: Level) -> List<Int> {
  places = all.map(item => if level == :lines { item.line } else { item.bar })
  var found = List<Int>()
  for at, place in places {
    if at == 0 or places[at - 1] != place { found.push(at) }
  }

  found + [all.size]
}

fn groups(all: [Item], edges: [Int]) -> List<List<(Pitch?, Length)>> {
  List.filled_by(
    edges.size - 1,
    at => all[edges[at]..edges[at + 1]].map(item => (item.pitch, item.length)),
  )
}
