// What an edit does to the decisions. This is the third rule of the brief.
import ./dependence { is_moot, is_same_note, is_same_risk, is_undisturbed, is_untouched }
import ./music { Music }
import ./review { Decision, Review }
import ./risks { Risk, risks_at }
import ./signs { needs_sign }

// `origins` gives the index that each note of `after` had in `before`, or none for a new note.
pub data Edit { before: Music, after: Music, origins: List<Size?> }

fn Edit.origin(self, at: Size) -> Size? {
  if at < @after.notes.size
      and at < @origins.size
      and @origins[at] is some(was)
      and was < @before.notes.size {
    return was
  }

  none
}

// Whether a note has come through with the same pitch and length.
fn Edit.spares(self, was: Size, at: Size) -> Bool {
  @origin(at) == was
    and @before.notes[was].pitch == @after.notes[at].pitch
    and @before.notes[was].length == @after.notes[at].length
}

fn Edit.spares_risk(self, before: Risk, after: Risk) -> Bool {
  claim result == is_same_risk(self, before, after)

  if before.kind != after.kind or before.misread != after.misread { return false }
  match (before.source, after.source) {
    (some(was), some(at)) => @spares(was, at)
    (none, none) => true
    else => false
  }
}

// A decision depends on its note, on that note's risks, and on the notes that cause them.
fn Edit.spares_decision(self, was: Size, at: Size) -> Bool {
  claim result == (is_undisturbed(self, was, at) and not needs_sign(@after.notes, at))

  if not @spares(was, at) or needs_sign(@after.notes, at) { return false }
  old_risks = risks_at(@before, was)
  new_risks = risks_at(@after, at)

  // A risk may have moved to the other pass, so their order doesn't count.
  old_risks.all(before => new_risks.any(after => @spares_risk(before, after)))
    and new_risks.all(after => old_risks.any(before => @spares_risk(before, after)))
}

// There's nothing left to ask if the sign is now needed, or the note has become another, safe one.
fn Edit.ends_question(self, was: Size, at: Size) -> Bool {
  needs_sign(@after.notes, at)
    or (@before.notes[was].pitch != @after.notes[at].pitch and risks_at(@after, at).is_empty())
}

fn Edit.carry(self, decisions: [Decision], at: Size) -> Decision {
  was = @origin(at) else return :open
  if @spares_decision(was, at) { return decisions[was] }
  if @ends_question(was, at) { return :open }
  match decisions[was] {
    :open => :open
    :reopened(verdict) | :settled(verdict) => :reopened(verdict)
  }
}

pub fn Edit.apply(self, decisions: [Decision]) -> Review {
  require decisions.size == @before.notes.size
  claim identical(result.music, @after)

  // A decision is dropped if it's moot, left alone if all that it depends on was, and else
  // reopened.
  claim every at in 0..@after.notes.size {
    every was in 0..@before.notes.size {
      if is_same_note(self, was, at) {
        result.decisions[at] == match decisions[was] {
          _ if is_moot(self, was, at) => Decision.open
          _ if is_undisturbed(self, was, at) => decisions[was]
          :settled(verdict) | :reopened(verdict) => Decision.reopened(verdict)
          :open => Decision.open
        }
      }
    }
  }

  // A new note starts with no decision.
  claim every at in 0..@after.notes.size {
    result.decisions[at] == :open
      or any was in 0..@before.notes.size { is_same_note(self, was, at) }
  }

  // An edit never makes up a verdict, or keeps one whose note, or a cause of its risk, was touched.
  claim every at in 0..@after.notes.size {
    if result.decisions[at] is :settled(_) {
      at < @origins.size
        and @origins[at] is some(was)
        and is_untouched(self, was, at)
        and decisions[was] == result.decisions[at]
        and every risk in risks_at(@before, was) {
          if risk.source is some(source) {
            any now in 0..@after.notes.size { is_untouched(self, source, now) }
          }
        }
    }
  }

  Review.restore(@after, List.filled_by(@after.notes.size, at => @carry(decisions, at)))
}

// What an edit would do to the verdicts. `reopened` has the notes' new indexes.
pub data Impact { kept: Int, reopened: List<Size>, dropped: Int }

pub fn Edit.impact(self, decisions: [Decision]) -> Impact {
  require decisions.size == @before.notes.size

  // The engraver is warned of just the verdicts that applying the edit would reopen.
  claim every at in 0..@after.notes.size {
    result.reopened.has(at) == any was in 0..@before.notes.size {
      is_same_note(self, was, at)
        and decisions[was] is :settled(_)
        and not is_moot(self, was, at)
        and not is_undisturbed(self, was, at)
    }
  }

  var kept = 0, reopened = List<Size>()
  for at, decision in @apply(decisions).decisions {
    was = @origin(at) else continue
    if decision is :settled(_) { kept += 1 }
    if decision is :reopened(_) and decisions[was] is :settled(_) { reopened.push(at) }
  }

  dropped = decisions.count(decision => decision is :settled(_)) - kept - reopened.size
  Impact { kept, reopened, dropped }
}
