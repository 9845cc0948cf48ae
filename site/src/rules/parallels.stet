// Finds the same spot in repeated passages, and the verdicts that disagree there.
import ./part { Bar, Part }
import ./pitch { Pitch }
import ./review { Decision, Review }
import ./risks { risks_at }
import ./signs { needs_sign }

// A bar of one or two notes would match too much, so its passage takes in the bars before it.
const least_notes_in_passage = 3
const most_bars_in_passage = 3

// Each family is two or more notes that play the same part in passages of the same shape.
pub fn families(part: Part) -> List<List<Size>> {
  var by_role = Map<(Text, Int, Pitch?), List<Size>>()
  for index, bar in part.bars {
    passage = shape(part, part.bars[passage_start(part, index)..=index])
    for place, entry in bar.entries {
      at = entry.note else continue
      if needs_sign(part.notes, at) { continue }

      // A risk can come back at another pitch, but a safe note only matches an exact repeat.
      pitch: Pitch? = if risks_at(part.notes, at).is_empty() { part.notes[at].pitch } else { none }
      by_role.get_or_insert((passage, place, pitch), []).push(at)
    }
  }

  by_role.values().filter(family => family.size > 1)
}

// The first bar of the passage that ends with `last`.
fn passage_start(part: Part, last: Size) -> Size {
  earliest = max(0, last + 1 - most_bars_in_passage)
  var notes = 0
  for index in reverse earliest..=last {
    notes += part.bars[index].entries.count(entry => entry.note is not none)
    if notes >= least_notes_in_passage { return index }
  }

  earliest
}

// A passage's bar lines, rhythm and intervals, which stay the same when it's transposed.
fn shape(part: Part, bars: [Bar]) -> Text {
  var text = "", previous: Pitch? = none
  for bar in bars {
    text.add("|")
    for entry in bar.entries {
      text.add(" {entry.length.ticks()}")
      pitch = part.notes[entry.note else continue].pitch
      from = previous else pitch
      text.add(":{pitch.step - from.step}:{pitch.midi_number() - from.midi_number()}")
      previous = pitch
    }
  }

  text
}

pub fn parallels_of(all: [List<Size>], at: Size) -> List<Size> {
  family = all.first_where(members => members.has(at)) else return []
  family.filter(other => other != at)
}

pub fn is_inconsistent(family: [Size], decisions: [Decision]) -> Bool {
  require every at in family { at < decisions.size }

  // Two verdicts have to differ. A spot that has none yet disagrees with nothing.
  claim result == any one in family {
    any other in family {
      decisions[one] is :settled(first) and decisions[other] is :settled(second) and first != second
    }
  }

  lead = family.first_where(at => decisions[at] is :settled(_)) else return false
  family.any(at => decisions[at] is :settled(_) and decisions[at] != decisions[lead])
}

// Each family whose choices differ, without any notes that are still waiting for a verdict.
pub fn clashes(all: [List<Size>], review: Review) -> List<List<Size>> {
  require every family in all {
    every at in family { at < review.notes.size }
  }

  // Parallel notes that are printed differently are listed together, unless one is still waiting in
  // the queue.
  claim every family in all {
    every one in family {
      every other in family {
        if are_left_different(review, one, other) {
          any clash in result { clash.has(one) and clash.has(other) }
        }
      }
    }
  }

  // Nothing is listed without such a pair.
  claim every clash in result {
    any one in clash {
      any other in clash { are_left_different(review, one, other) }
    }
  }

  differing(all, List.filled_by(review.notes.size, at => review.standing(at)))
}

spec fn are_left_different(review: Review, one: Size, other: Size) -> Bool {
  if one >= review.notes.size or other >= review.notes.size { return false }
  (first, second) = (review.decisions[one], review.decisions[other])
  (first is :settled(_) or not review.queue().has(one))
    and (second is :settled(_) or not review.queue().has(other))
    and (first.verdict() else :omit) != (second.verdict() else :omit)
}

fn differing(all: [List<Size>], decisions: [Decision]) -> List<List<Size>> {
  require every family in all {
    every at in family { at < decisions.size }
  }

  // Each inconsistent family is listed, with just its notes that have verdicts, and nothing else
  // is.
  claim result.size == all.count(family => is_inconsistent(family, decisions))
  claim every family in all {
    if is_inconsistent(family, decisions) {
      any clash in result { clash == family.filter(at => decisions[at] is :settled(_)) }
    }
  }

  claim every clash in result {
    any one in clash {
      any other in clash { decisions.get(one) != decisions.get(other) }
    }
  }

  inconsistent = all.filter(family => is_inconsistent(family, decisions))
  inconsistent.map(family => family.filter(at => decisions[at] is :settled(_)))
}
