// Where triplets begin and end, which the typing doesn't show.
import ./part { Part }
import ./rhythm { whole_note_ticks }

// These are indexes into a bar's entries.
pub data Triplet { first: Size, last: Size }

pub fn in_bar(part: Part, index: Size) -> List<Triplet> {
  require index < part.bars.size

  // Each note or rest of a triplet length is in just one triplet, and no plain one is in any.
  claim every at, entry in part.bars[index].entries {
    result.count(one => one.first <= at <= one.last)
      == (if entry.length.is_triplet { 1 } else { 0 })
  }

  entries = part.bars[index].entries
  beat = whole_note_ticks / max(4, part.bars[index].meter?.unit.number else 4)
  var found = List<Triplet>(), first = 0, tick = part.first_tick(index)
  for at, entry in entries {
    // The entries before `first` are done, and the rest so far belong to a triplet that goes on.
    invariant 0 <= first <= at and (first == at or at < entries.size)
    invariant first == at or every open in first..=at { entries[open].length.is_triplet }
    invariant every place, other in entries {
      found.count(one => one.first <= place <= one.last)
        == (if place < first and other.length.is_triplet { 1 } else { 0 })
    }

    tick += entry.length.ticks()
    if entry.length.is_triplet {
      is_third_alike = at == first + 2 and entries[first..at].all(one => one.length == entry.length)
      ends_on_beat = at > first and tick % beat == 0
      is_last = entries.get(at + 1)?.length.is_triplet != true
      if not (is_third_alike or ends_on_beat or is_last) { continue }
      found.push(Triplet { first, last: at })
    }

    first = at + 1
  }

  found
}
