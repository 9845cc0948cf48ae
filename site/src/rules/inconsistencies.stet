// Lists the inconsistent choices, which are parallel notes that are marked differently.
import ./review { Decision, Review }

// Each set whose choices differ, without any notes that are still waiting for a verdict. These
// claims are the whole promise.
pub fn find(sets: [List<Size>], review: Review) -> List<List<Size>> {
  require every set in sets {
    every at in set { at < review.music.notes.size }
  }

  // Each such set is listed once, with just its notes that aren't waiting, and nothing else is.
  claim result.size == sets.count(set => has_different_pair(review, set))
  claim every set in sets {
    if has_different_pair(review, set) {
      any listed in result { listed == set.filter(at => has_choice(review, at)) }
    }
  }

  // So the engraver misses no disagreement, and is sent to none that isn't there.
  claim every set in sets {
    every one in set {
      every other in set {
        if are_left_different(review, one, other) {
          any listed in result { listed.has(one) and listed.has(other) }
        }
      }
    }
  }

  claim every listed in result { has_different_pair(review, listed) }

  decisions = List.filled_by(review.music.notes.size, at => review.standing(at))

  // These steps tie the promise to the code. `standing` settles just the notes that aren't waiting.
  prove every at, decision in decisions { (decision is :settled(_)) == has_choice(review, at) }
  prove every set in sets {
    is_inconsistent(set, decisions) == has_different_pair(review, set)
  }

  prove every set in sets {
    set.filter(at => decisions[at] is :settled(_)) == set.filter(at => has_choice(review, at))
  }

  inconsistent = sets.filter(set => is_inconsistent(set, decisions))
  inconsistent.map(set => set.filter(at => decisions[at] is :settled(_)))
}

fn is_inconsistent(set: [Size], decisions: [Decision]) -> Bool {
  require every at in set { at < decisions.size }

  // This is only a step toward the promise.
  claim result == any one in set {
    any other in set {
      decisions[one] is :settled(first) and decisions[other] is :settled(second) and first != second
    }
  }

  lead = set.first_where(at => decisions[at] is :settled(_)) else return false
  set.any(at => decisions[at] is :settled(_) and decisions[at] != decisions[lead])
}

expect not is_inconsistent([0, 1, 2], [:settled(:add), :open, :reopened(:omit)])
expect is_inconsistent([0, 1, 2], [:open, :settled(:add), :settled(:bracket)])

spec fn has_different_pair(review: Review, notes: [Size]) -> Bool {
  any one in notes {
    any other in notes { are_left_different(review, one, other) }
  }
}

// A note that was never queued counts as left out.
spec fn are_left_different(review: Review, one: Size, other: Size) -> Bool {
  has_choice(review, one)
    and has_choice(review, other)
    and (review.decisions[one].verdict() else :omit)
      != (review.decisions[other].verdict() else :omit)
}

// The note isn't waiting in the queue.
spec fn has_choice(review: Review, at: Size) -> Bool {
  at < review.music.notes.size
    and (review.decisions[at] is :settled(_) or not review.queue().has(at))
}
