// Gathers parallel notes into sets. roles.stet says when the music round two notes is alike.
import ./music { Music }
import ./note { is_never_struck }
import ./part { Part }
import ./partition { Partition }
import ./pitch { Pitch }
import ./risks { risks_at }
import ./roles { Role }
import ./signs { needs_sign }

// Each set is two or more notes that a chain of parallels connects. Notes are parallel if they
// are of one kind, and have a role in common.
pub fn sets(part: Part, music: Music) -> List<List<Size>> {
  // Each note of a set is offered just the rest of it, so it doesn't matter which comes first.
  claim every set in result {
    every one in set {
      every other: Size {
        parallels_of(result, one).has(other) == (set.has(other) and other != one)
      }
    }
  }

  // However long the chain, a set never mixes notes that call for different treatment.
  claim every set in result {
    every one in set {
      every other in set { may_share_verdict(music, one, other) }
    }
  }

  var partition = Partition(music.notes.size), first_with = Map<(Kind, Role), Size>()
  for at, own_roles in roles.of_notes(part, music.notes, music.route) {
    invariant keeps_kinds_apart(music, partition, first_with)

    kind = kind_of(music, at) else continue
    for role in own_roles {
      partition.join(first_with.get_or_insert((kind, role), at), at)
    }
  }

  found = partition.shared_sets()
  proof sets_give_the_rest(partition, found)

  // The invariant is about two different notes, which every set has.
  prove every set in found {
    set[0] != set[1] and every one in set { kind_of(music, one) is not none }
  }

  found
}

// A note is in just one set, so the first that has it is its own.
proof fn sets_give_the_rest(partition: Partition, all: [List<Size>]) {
  require every set in all {
    every one in set {
      every other: Size { set.has(other) == partition.are_together(one, other) }
    }
  }

  claim every set in all {
    every one in set {
      every other: Size {
        parallels_of(all, one).has(other) == (set.has(other) and other != one)
      }
    }
  }
}

spec fn may_share_verdict(music: Music, one: Size, other: Size) -> Bool {
  notes = music.notes
  if one >= notes.size or other >= notes.size { return false }
  is_safe = risks_at(music, one).is_empty()
  not needs_sign(notes, one)
    and is_never_struck(notes, one) == is_never_struck(notes, other)
    and is_safe == risks_at(music, other).is_empty()
    and (not is_safe or notes[one].pitch == notes[other].pitch)
}

spec fn keeps_kinds_apart(
  music: Music,
  partition: Partition,
  first_with: Map<(Kind, Role), Size>,
) -> Bool {
  partition.size() == music.notes.size
    and every key, first in first_with {
      first < music.notes.size and kind_of(music, first) == key.0
    }
    and every one in 0..music.notes.size {
      every other in 0..music.notes.size {
        if one != other and partition.are_together(one, other) {
          kind_of(music, one) is not none and kind_of(music, one) == kind_of(music, other)
        }
      }
    }
}

// A risk can come back at another pitch, but a safe note is only matched at its own pitch.
data Kind { is_never_struck: Bool, safe_pitch: Pitch? }

// It's none for a note that needs its sign.
fn kind_of(music: Music, at: Size) -> Kind? {
  notes = music.notes
  if needs_sign(notes, at) { return none }
  safe_pitch: Pitch? = if risks_at(music, at).is_empty() { notes[at].pitch } else { none }
  Kind { is_never_struck: is_never_struck(notes, at), safe_pitch }
}

pub fn parallels_of(all: [List<Size>], at: Size) -> List<Size> {
  set = all.first_where(members => members.has(at)) else return []
  set.filter(other => other != at)
}
